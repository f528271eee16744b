// What goes in each kind of room.
import ../art/hangings
import ../art/living
import ../art/pastimes
import ../art/piece { Piece }
import ../art/secrets
import ../art/service
import ../art/sleeping
import ../rules/plan { Room }

// The first piece shows the room's purpose. The others go in if there's space.
pub fn furniture_for(room: Room) -> List<Piece> {
  bed = if room.decor.wealth >= 3 { sleeping.four_poster } else { sleeping.iron_bed }
  match room.kind {
    :kitchen => [
      service.kitchen_table,
      service.dresser,
      service.sink,
      service.sacks,
      service.barrel,
    ]
    :dining_room => [living.dining_table, living.sideboard, living.clock, living.chair, living.palm]
    :parlor => [living.sofa, living.tea_table, living.armchair, living.standard_lamp, living.palm]
    :library => [living.bookcase, living.bookcase, living.armchair, living.bookcase, living.globe]
    :study => [living.desk, living.bookcase, living.globe, living.chair, living.armchair]
    :music_room => [living.grand_piano, living.harp, living.cello, living.gramophone, living.chair]
    :ballroom => [living.punch_table, living.column, living.column, living.harp, living.gramophone]
    :billiard_room => [living.billiard_table, living.armchair, living.tea_table, living.sideboard]
    :gallery => [living.bust, living.urn, living.bust, living.chair, living.urn]
    :bedroom => [bed, sleeping.dressing_table, sleeping.nightstand, sleeping.wardrobe, living.chair]
    :nursery => [sleeping.bunks, sleeping.rocking_horse, sleeping.dollhouse, sleeping.nightstand]
    :bathroom => [sleeping.bathtub, sleeping.lavatory, sleeping.washstand, living.palm]
    :servants_room => [sleeping.bunks, sleeping.washstand, living.chair, service.trunks]
    :spare_room => [sleeping.iron_bed, sleeping.washstand, sleeping.nightstand, sleeping.wardrobe]
    :sewing_room => [sleeping.sewing_machine, sleeping.dress_form, living.chair, sleeping.wardrobe]
    :pantry => [service.preserves, service.sacks, service.barrel, service.preserves]
    :laundry => [service.mangle, service.washtub, service.broom, service.sink]
    :wine_cellar => [service.wine_rack, service.cask, service.barrel, service.wine_rack]
    :coal_hole => [service.coal, service.broom, service.barrel]
    :box_room => [service.trunks, service.dust_sheet, sleeping.rocking_horse, service.trunks]
    :hall => [living.clock, living.hat_stand]
    :landing => [living.tea_table, living.palm, living.armchair]
    :passage => [living.sideboard, living.chair, living.palm, living.hat_stand]
    :cellar_stairs => [service.barrel, service.broom]
    :nook => [service.broom, service.trunks]
    :conservatory => [
      pastimes.lemon_tree,
      pastimes.flower_bench,
      living.palm,
      secrets.flytrap,
      living.palm,
    ]
    :armory => [secrets.armor, secrets.cannon, secrets.armor, service.barrel]
    :studio => [pastimes.easel, pastimes.canvases, living.bust, living.tea_table]
    :observatory => [pastimes.telescope, pastimes.orrery, living.chair, living.globe]
    :laboratory => [pastimes.apparatus, pastimes.lightning_coil, pastimes.specimens, service.sink]
    :seance_room => [pastimes.crystal_ball, pastimes.floating_chair, secrets.candles, living.chair]
    :museum => [pastimes.skeleton, pastimes.specimens, secrets.mummy_case, living.urn]
    :aquarium => [pastimes.fish_tank, pastimes.diving_suit, living.armchair, living.palm]
    :workshop => [service.workbench, pastimes.bicycle, living.clock, service.barrel]
    :treasury => [secrets.gold, secrets.safe, living.urn, secrets.armor]
    :crypt => [secrets.tomb, secrets.coffin, secrets.candles, secrets.candles]
  }
}

pub fn hangings_for(room: Room) -> List<Piece> {
  match room.kind {
    :kitchen => [hangings.pans, hangings.hams, hangings.shelf]
    :pantry | :wine_cellar => [hangings.hams, hangings.shelf]
    :laundry => [hangings.washing]
    :servants_room | :sewing_room => [hangings.washing, hangings.cameos]
    :workshop | :coal_hole | :cellar_stairs | :box_room | :nook => [hangings.tools, hangings.shelf]
    :armory | :crypt | :treasury => [hangings.shield, hangings.portrait]
    :observatory | :laboratory => [hangings.moon_chart, hangings.shelf]
    :nursery => [hangings.bunting, hangings.seascape]
    :bathroom | :ballroom => [hangings.mirror]
    :billiard_room | :museum | :study => [hangings.antlers, hangings.seascape]
    :gallery => [hangings.portrait, hangings.seascape, hangings.portrait, hangings.cameos]
    _ if room.decor.wealth <= 1 => [hangings.cameos, hangings.shelf]
    else => [hangings.portrait, hangings.seascape, hangings.cameos, hangings.mirror]
  }
}

// An eccentric house may have one of these in any room.
pub const oddities: List<Piece> = [
  secrets.giraffe,
  secrets.flytrap,
  secrets.mummy_case,
  secrets.armor,
  secrets.cannon,
  pastimes.diving_suit,
  pastimes.bicycle,
  pastimes.floating_chair,
]

// A rich house puts these wherever there's space left.
pub const luxuries: List<Piece> = [
  living.palm,
  living.urn,
  living.bust,
  living.standard_lamp,
  living.tea_table,
]
