// The purposes that a room can have.

// Whether every house has such a room, the storyteller may list it, or the builder adds it to carry
// the stairs or to fill a gap.
pub type Use = essential | optional | stairwell | filler

// `width` is in grid cells. `loft` is how high the room likes to be, from 0 for the cellar to 15
// for a turret. `fire_from` is the least wealth at which it gets a fireplace.
pub table Kind  | title: Str       | use: Use   | width: Int | loft: Int | fire_from: Int? {
  kitchen       | "Kitchen"        | :essential | 5          | 0         | 0
  dining_room   | "Dining room"    | :essential | 5          | 2         | 2
  parlor        | "Parlor"         | :optional  | 4          | 2         | 0
  library       | "Library"        | :optional  | 4          | 4         | 1
  study         | "Study"          | :optional  | 3          | 5         | 3
  music_room    | "Music room"     | :optional  | 4          | 3         | 4
  ballroom      | "Ballroom"       | :optional  | 6          | 2         | 4
  billiard_room | "Billiard room"  | :optional  | 4          | 3         | 4
  conservatory  | "Conservatory"   | :optional  | 4          | 1         | none
  gallery       | "Gallery"        | :optional  | 4          | 4         | none
  armory        | "Armory"         | :optional  | 3          | 3         | none
  bedroom       | "Bedroom"        | :optional  | 4          | 6         | 2
  nursery       | "Nursery"        | :optional  | 4          | 7         | 3
  bathroom      | "Bathroom"       | :optional  | 3          | 6         | none
  servants_room | "Servants’ room" | :optional  | 4          | 8         | 5
  studio        | "Studio"         | :optional  | 3          | 8         | none
  observatory   | "Observatory"    | :optional  | 3          | 15        | none
  laboratory    | "Laboratory"     | :optional  | 4          | 8         | 4
  seance_room   | "Séance room"    | :optional  | 3          | 7         | none
  museum        | "Museum"         | :optional  | 4          | 5         | none
  aquarium      | "Aquarium"       | :optional  | 4          | 4         | none
  workshop      | "Workshop"       | :optional  | 3          | 1         | none
  pantry        | "Pantry"         | :optional  | 3          | 0         | none
  laundry       | "Laundry"        | :optional  | 3          | 0         | none
  wine_cellar   | "Wine cellar"    | :optional  | 3          | 0         | none
  treasury      | "Treasury"       | :optional  | 3          | 0         | none
  crypt         | "Crypt"          | :optional  | 4          | 0         | none
  hall          | "Front hall"     | :stairwell | 4          | 1         | none
  landing       | "Landing"        | :stairwell | 4          | 5         | none
  cellar_stairs | "Cellar stairs"  | :stairwell | 4          | 0         | none
  box_room      | "Box room"       | :filler    | 3          | 5         | none
  spare_room    | "Spare room"     | :filler    | 3          | 5         | none
  sewing_room   | "Sewing room"    | :filler    | 3          | 5         | none
  passage       | "Passage"        | :filler    | 3          | 5         | none
  coal_hole     | "Coal hole"      | :filler    | 3          | 0         | none
  nook          | "Nook"           | :filler    | 1          | 5         | none
}

// These have to be built in the cellar. The others with no loft go there only if it has space.
pub fn Kind.is_underground(self) -> Bool { self is :crypt | :wine_cellar }
