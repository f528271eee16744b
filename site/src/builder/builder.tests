import random
import ../brief { Dials }
import ../choices/fires { Fire }
import ../helpers { lock_at_random, position_of }
import ../rules/kinds { Kind }
import ../rules/plan { Shaft, is_indoors, room_at }

// What a house owes its brief, beyond the rules that every House keeps.
pub fn expect_well_built(house: House, brief: Brief) {
  rooms = house.rooms
  for wish in brief.wishes {
    expect rooms.filter(room => room.wish == wish.id).map(room => room.kind) == [wish.kind]
  }

  expect rooms.count(room => room.kind == :landing) == brief.dials.height
  expect rooms.all(room => room.kind != :kitchen or room.fireplace is not none)
  for room in rooms.filter(it => it.kind is :crypt | :wine_cellar) {
    expect room.floor == -1 or room.is_locked
  }

  for stair in house.stairs {
    for room in rooms.filter(it => stair.touches(it)) {
      expect room.fireplace != stair.column
      expect house.shaft.column != stair.column or not house.shaft.crosses(room)
    }
  }

  // No room juts out by more than a column.
  for room in rooms.filter(it => it.floor > 0) {
    for column in room.left + 1..room.right() - 1 {
      expect is_indoors(rooms, room.floor - 1, column)
    }
  }
}

test "every brief gets a house" (seed: u32, dials: Dials, kinds: List<Kind>) {
  brief = Brief(seed, dials, kinds)
  expect_well_built(build(brief), brief)
}

pub fn any_dials(edit rng: random.Rng) -> Dials {
  Dials {
    wealth: rng.below(6),
    family: rng.below(6),
    eccentricity: rng.below(6),
    height: rng.below(6),
    grandeur: rng.below(6),
  }
}

pub fn lock_and_rebuild_at_random(seed: u32, kinds: [Kind]) {
  var rng = random.stream(seed, kinds.size)
  var house = build(Brief(seed, any_dials(edit rng), kinds))
  for _ in 0..8 {
    lock_at_random(edit house, edit rng)
    brief = Brief(u32.wrap(rng.next()), any_dials(edit rng), kinds)
    after = rebuild(house, brief)
    expect_well_built(after, brief)
    locked = house.rooms.filter(room => room.is_locked)
    expect after.rooms.filter(room => room.is_locked) == locked
    expect locked.all(room => after.shaft.crosses(room) == house.shaft.crosses(room))
    house = after
  }
}

test "a house can be rebuilt around any locks" (seed: u32, kinds: List<Kind>) {
  lock_and_rebuild_at_random(seed, kinds)
}

test "a dining room in a turret keeps clear of the stairwell, which may grow" {
  lock_and_rebuild_at_random(1417055571, [:nook])
}

test "a locked room is left on a turret when the house is lowered" {
  var house = build(Brief(5, Dials { family: 5, wealth: 3, height: 3 }, []))
  top = room_at(house.rooms, 3, 2) else room_at(house.rooms, 3, -3) else panic("no top room")
  house.toggle_lock(top)
  after = rebuild(house, Brief(5, Dials { family: 5, wealth: 3 }, []))
  expect after.rooms.filter(room => room.floor > 0).map(room => room.floor) == [3, 2, 1]
  expect after.stairs.count(stair => stair.is_spiral) == 3
}

test "the longest list of the widest rooms fits on one floor" {
  dials = Dials { wealth: 5, family: 5, eccentricity: each(0, 5), grandeur: 5 }
  house = build(Brief(7, dials, [Kind.ballroom; 30]))
  expect house.rooms.count(room => room.kind == :ballroom) == 22
}

test "each level of eccentricity puts one more room in a turret" {
  eccentricity = each(0..6)
  house =
    build(Brief(3, Dials { wealth: 5, family: 5, height: 2, eccentricity }, [:study, :studio]))
  expect house.rooms.count(room => room.floor > 2) == eccentricity
  expect house.stairs.count(stair => stair.is_spiral) == eccentricity
}

test "a small house keeps its kitchen and dining room beside the stairs" (seed: u32) {
  rooms = build(Brief(seed, Dials { height: 1 }, [:parlor])).rooms
  for room in rooms.filter(it => it.kind.use == :essential) {
    expect room.left == 2 or room.right() == -2
  }
}

// For locked rooms that no earlier house had. Those that are `staying` aren't locked.
pub fn grown_around(brief: Brief, locked: [Room], shaft: Shaft?, staying: [Room] = []) -> House {
  commission = Commission { brief, locked, previous_shaft: shaft }
  approve(propose(commission, approach: Approach { staying }), commission)
}

// A house of one floor, whose shaft is in column 2 and whose locked rooms are the only ones above.
fn built_around(turret: [Room]) -> House {
  brief = Brief(1, Dials {}, [])
  shaft = Shaft { column: 2, kitchen_floor: -1, dining_floor: 0 }
  dining_room = Room { kind: :dining_room, floor: 0, left: 2, width: 5, fireplace: 5, wish: 1 }
  locked = ([dining_room] + turret).map(room => Room { ..room, is_locked: true })
  house = grown_around(brief, locked, shaft)
  expect_well_built(house, brief)
  house
}

pub fn spirals(house: House) -> List<(Int, Int)> {
  house.stairs.filter(it => it.is_spiral).map(it => (Int(it.floor), Int(it.column))).sorted()
}

test "a stair between two locked rooms keeps out of the fire, even if one has an aisle there" {
  house = built_around([Room { kind: :study, floor: 1, left: 4, width: 3, aisles: [5] }])
  expect spirals(house) == [(0, 4)]
}

test "a nook over a fireplace is reached through the room beside it" {
  house = built_around([
    Room { kind: :study, floor: 1, left: 2, width: 3 },
    Room { kind: :nook, floor: 1, left: 5, width: 1 },
  ])
  expect spirals(house) == [(0, 3)] and house.rooms.count(room => room.floor == 1) == 2
}

test "a lone nook over a fireplace or the shaft gets another beside it, to hold the stair" {
  column = each(2, 5)
  house = built_around([Room { kind: :nook, floor: 1, left: column, width: 1 }])
  expect spirals(house) == [(0, column + 1)]
}

test "the stairs leave a kitchen a place for its range" {
  brief = Brief(1, Dials {}, [])
  nooks = List.filled_by(8, i => Room { kind: :nook, floor: 2, left: 2 + i, width: 1 })
  dining_room = Room { kind: :dining_room, floor: 0, left: 2, width: 5, wish: 1 }
  crypt = Room { kind: :crypt, floor: -1, left: 2, width: 4 }
  locked = (nooks + [dining_room, crypt]).map(room => Room { ..room, is_locked: true })
  shaft = Shaft { column: 2, kitchen_floor: 1, dining_floor: 0 }
  house = grown_around(brief, locked, shaft)
  expect house.shaft.kitchen_floor == 1
  expect_well_built(house, brief)
}

test "a plan is refused if it loses, changes or adds a locked room, or moves the shaft in one" {
  brief = Brief(1, Dials {}, [])
  var house = build(brief)
  house.toggle_lock(position_of(house, :kitchen))
  (plan, shaft) = (house.plan(), house.shaft)
  [kitchen] = plan.rooms.filter(it => it.is_locked) else panic("expected one lock")
  asked = Commission { brief, locked: [kitchen], previous_shaft: shaft }
  expect approve(plan, asked) succeeds

  moved = Shaft {
    ..shaft,
    column: if kitchen.left == shaft.column { shaft.column + 1 } else { shaft.column - 1 },
  }

  for unmet in [
    Commission { ..asked, locked: [kitchen, Room { ..kitchen, floor: 5 }] },
    Commission { ..asked, locked: [Room { ..kitchen, fireplace: none }] },
    Commission { ..asked, locked: [] },
    Commission { ..asked, previous_shaft: moved },
  ] {
    expect approve(plan, unmet) fails BrokenLock {}
  }
}

// Read off the rooms, with none of the code that the builder checks itself by.
pub fn expect_as_asked(house: House, brief: Brief) {
  top = house.rooms.count(room => room.kind == :landing)
  for wish in brief.wishes {
    [room] = house.rooms.filter(it => it.wish == wish.id) else panic("expected one room")
    match wish.place.storey {
      none => {}
      some(:turret) => expect room.floor > top
      some(:top) => expect room.floor == top
      some(storey) => expect room.floor == Int(storey) - 1 and room.floor <= top
    }

    if wish.place.wing is some(wing) { expect (room.left < 0) == (wing == :left) }
    if wish.place.next_to is some(id) {
      beyond = [room.left - 1, room.right()].filter_map(it => room_at(house.rooms, room.floor, it))
      expect beyond.any(it => house.rooms[it].wish == id)
    }

    if wish.fireplace == Fire.yes { expect room.fireplace is not none }
    if wish.fireplace == Fire.no { expect room.fireplace is none }
  }
}
