import random
import ../brief { Brief, Dials }
import ../choices/fires { Fire }
import ../helpers { lock_at_random }
import ../rules/kinds { Kind }
import ../rules/plan { Room, Shaft }
import ./builder {
  any_dials, build, expect_as_asked, expect_well_built, grown_around, rebuild, spirals,
}

// Chooses afresh for every room but the kitchen and those that are locked.
fn ask_for_any_fires(edit brief: Brief, rooms: [Room], edit rng: random.Rng) {
  for edit wish in brief.wishes {
    if wish.kind == :kitchen or rooms.any(it => it.wish == wish.id and it.is_locked) { continue }
    wish.fireplace = if rng.chance(0.6) { :yes } else if rng.chance(0.5) { :no } else { none }
  }
}

test "any fireplaces are given, whatever the dials and the locks" (seed: u32, kinds: List<Kind>) {
  var rng = random.stream(seed, kinds.size)
  var brief = Brief(seed, any_dials(edit rng), kinds)
  var house = build(brief)
  for _ in 0..8 {
    lock_at_random(edit house, edit rng)
    ask_for_any_fires(edit brief, house.rooms, edit rng)
    brief = Brief { ..brief, seed: u32.wrap(rng.next()), dials: any_dials(edit rng) }
    house = rebuild(house, brief)
    expect_well_built(house, brief)
    expect_as_asked(house, brief)
  }
}

test "a room of any kind has a fireplace or none as it's asked, and the others are as they were" {
  kind = each(Kind.all.filter(it => it.use == :optional))
  var brief = Brief(1, Dials { wealth: each(0, 5), eccentricity: 3, height: 1 }, [kind, :parlor])
  others = build(brief).rooms.filter(it => it.wish != 2)
  brief.wishes[2].fireplace = each(Fire.all)
  house = build(brief)
  expect_as_asked(house, brief)
  expect house.rooms.filter(it => it.wish != 2) == others
}

// The study has the shaft's column, and is under two nooks that would each like a stair.
test "the stairs leave a room a place for the fireplace that it was asked to have" {
  var brief = Brief(1, Dials {}, [:study])
  brief.wishes[2].fireplace = each(none, some(Fire.yes))
  shaft = Shaft { column: 2, kitchen_floor: -1, dining_floor: 0 }
  nooks = [3, 4].map(left => Room { kind: :nook, floor: 2, left, width: 1, is_locked: true })
  locked =
    nooks + [Room { kind: :dining_room, floor: 0, left: 2, width: 5, wish: 1, is_locked: true }]
  staying = [Room { kind: :study, floor: 1, left: 2, width: 3, wish: 2 }]
  house = grown_around(brief, locked, shaft, staying: staying)
  expect_well_built(house, brief)
  expect_as_asked(house, brief)
  expect spirals(house).count(it => it.0 == 1)
    == if brief.wishes[2].fireplace is none { 2 } else { 1 }
}
