import codec
import random
import sha256
import ../brief { Dials }
import ../helpers { lock_at_random, position_of }
import ../places/clashes { change_any_place, check_locks, is_possible }
import ../places/fires { Fire }
import ../places/place { Place, Storey }
import ../rules/plan { is_indoors, room_at }

// What a house owes its brief, beyond the rules that every House keeps.
fn expect_well_built(house: House, brief: Brief) {
  rooms = house.rooms
  for wish in brief.wishes {
    expect rooms.filter(room => room.wish == wish.id).map(room => room.kind) == [wish.kind]
  }

  expect rooms.count(room => room.kind == :landing) == brief.dials.height
  expect rooms.all(room => room.kind != :kitchen or room.fireplace is not none)
  for room in rooms.filter(it => it.kind is :crypt | :wine_cellar) {
    expect room.floor == -1 or room.is_locked
  }

  for stair in house.stairs {
    for room in rooms.filter(it => stair.touches(it)) {
      expect room.fireplace != stair.column
      expect house.shaft.column != stair.column or not house.shaft.crosses(room)
    }
  }

  // No room juts out by more than a column.
  for room in rooms.filter(it => it.floor > 0) {
    for column in room.left + 1..room.right() - 1 {
      expect is_indoors(rooms, room.floor - 1, column)
    }
  }
}

test "every brief gets a house" (seed: u32, dials: Dials, kinds: List<Kind>) {
  brief = Brief(seed, dials, kinds)
  expect_well_built(build(brief), brief)
}

fn any_dials(edit rng: random.Rng) -> Dials {
  Dials {
    wealth: rng.below(6),
    family: rng.below(6),
    eccentricity: rng.below(6),
    height: rng.below(6),
    grandeur: rng.below(6),
  }
}

pub fn lock_and_rebuild_at_random(seed: u32, kinds: [Kind]) {
  var rng = random.stream(seed, kinds.size)
  var house = build(Brief(seed, any_dials(edit rng), kinds))
  for _ in 0..8 {
    lock_at_random(edit house, edit rng)
    brief = Brief(u32.wrap(rng.next()), any_dials(edit rng), kinds)
    after = rebuild(house, brief)
    expect_well_built(after, brief)
    locked = house.rooms.filter(room => room.is_locked)
    expect after.rooms.filter(room => room.is_locked) == locked
    expect locked.all(room => after.shaft.crosses(room) == house.shaft.crosses(room))
    house = after
  }
}

test "a house can be rebuilt around any locks" (seed: u32, kinds: List<Kind>) {
  lock_and_rebuild_at_random(seed, kinds)
}

test "a dining room in a turret keeps clear of the stairwell, which may grow" {
  lock_and_rebuild_at_random(1417055571, [:nook])
}

test "a locked room is left on a turret when the house is lowered" {
  var house = build(Brief(5, Dials { family: 5, wealth: 3, height: 3 }, []))
  top = room_at(house.rooms, 3, 2) else room_at(house.rooms, 3, -3) else panic("no top room")
  house.toggle_lock(top)
  after = rebuild(house, Brief(5, Dials { family: 5, wealth: 3 }, []))
  expect after.rooms.filter(room => room.floor > 0).map(room => room.floor) == [3, 2, 1]
  expect after.stairs.count(stair => stair.is_spiral) == 3
}

test "the longest list of the widest rooms fits on one floor" {
  dials = Dials { wealth: 5, family: 5, eccentricity: each(0, 5), grandeur: 5 }
  house = build(Brief(7, dials, [Kind.ballroom; 30]))
  expect house.rooms.count(room => room.kind == :ballroom) == 22
}

test "each level of eccentricity puts one more room in a turret" {
  eccentricity = each(0..6)
  house =
    build(Brief(3, Dials { wealth: 5, family: 5, height: 2, eccentricity }, [:study, :studio]))
  expect house.rooms.count(room => room.floor > 2) == eccentricity
  expect house.stairs.count(stair => stair.is_spiral) == eccentricity
}

test "a small house keeps its kitchen and dining room beside the stairs" (seed: u32) {
  rooms = build(Brief(seed, Dials { height: 1 }, [:parlor])).rooms
  for room in rooms.filter(it => it.kind.use == :essential) {
    expect room.left == 2 or room.right() == -2
  }
}

// A house of one floor, whose shaft is in column 2 and whose locked rooms are the only ones above.
fn built_around(turret: [Room]) -> House {
  brief = Brief(1, Dials {}, [])
  shaft = Shaft { column: 2, kitchen_floor: -1, dining_floor: 0 }
  dining_room = Room { kind: :dining_room, floor: 0, left: 2, width: 5, fireplace: 5, wish: 1 }
  locked = ([dining_room] + turret).map(room => Room { ..room, is_locked: true })
  house = approve(propose(brief, locked, shaft), locked, shaft)
  expect_well_built(house, brief)
  house
}

fn spirals(house: House) -> List<(Int, Int)> {
  house.stairs.filter(it => it.is_spiral).map(it => (Int(it.floor), Int(it.column))).sorted()
}

test "a stair between two locked rooms keeps out of the fire, even if one has an aisle there" {
  house = built_around([Room { kind: :study, floor: 1, left: 4, width: 3, aisles: [5] }])
  expect spirals(house) == [(0, 4)]
}

test "a nook over a fireplace is reached through the room beside it" {
  house = built_around([
    Room { kind: :study, floor: 1, left: 2, width: 3 },
    Room { kind: :nook, floor: 1, left: 5, width: 1 },
  ])
  expect spirals(house) == [(0, 3)] and house.rooms.count(room => room.floor == 1) == 2
}

test "a lone nook over a fireplace or the shaft gets another beside it, to hold the stair" {
  column = each(2, 5)
  house = built_around([Room { kind: :nook, floor: 1, left: column, width: 1 }])
  expect spirals(house) == [(0, column + 1)]
}

test "the stairs leave a kitchen a place for its range" {
  brief = Brief(1, Dials {}, [])
  nooks = List.filled_by(8, i => Room { kind: :nook, floor: 2, left: 2 + i, width: 1 })
  dining_room = Room { kind: :dining_room, floor: 0, left: 2, width: 5, wish: 1 }
  crypt = Room { kind: :crypt, floor: -1, left: 2, width: 4 }
  locked = (nooks + [dining_room, crypt]).map(room => Room { ..room, is_locked: true })
  shaft = Shaft { column: 2, kitchen_floor: 1, dining_floor: 0 }
  house = approve(propose(brief, locked, shaft), locked, shaft)
  expect house.shaft.kitchen_floor == 1
  expect_well_built(house, brief)
}

test "a plan is refused if it loses, changes or adds a locked room, or moves the shaft in one" {
  var house = build(Brief(1, Dials {}, []))
  house.toggle_lock(position_of(house, :kitchen))
  (plan, shaft) = (house.plan(), house.shaft)
  [kitchen] = plan.rooms.filter(it => it.is_locked) else panic("expected one lock")
  expect approve(plan, [kitchen], shaft) succeeds

  moved = Shaft {
    ..shaft,
    column: if kitchen.left == shaft.column { shaft.column + 1 } else { shaft.column - 1 },
  }

  expect approve(plan, [kitchen, Room { ..kitchen, floor: 5 }], shaft) fails BrokenLock {}
  expect approve(plan, [Room { ..kitchen, fireplace: none }], shaft) fails BrokenLock {}
  expect approve(plan, [], shaft) fails BrokenLock {}
  expect approve(plan, [kitchen], moved) fails BrokenLock {}
}

// The digest is of what the builder grew before there were places.
test "dials and a list with no places grow the same houses as ever, around any locks" {
  var rng = random.new(0), plans = ""
  for _ in 0..150 {
    kinds = Kind.all.filter(_ => rng.chance(0.25))
    var house = build(Brief(u32.wrap(rng.next()), any_dials(edit rng), kinds))
    for _ in 0..3 {
      for room in house.rooms {
        plans.add("{room.kind.name} {room.floor} {room.left} {room.width} {room.decor.seed} ")
        plans.add("{room.fireplace else 999} {room.wish else 999} {room.aisles.size}\n")
      }

      plans.add("{house.shaft.column} {house.stairs.map(it => "{it.column}").join(" ")}\n")
      lock_at_random(edit house, edit rng, share: 0.15)
      house = rebuild(house, Brief(u32.wrap(rng.next()), any_dials(edit rng), kinds))
    }
  }

  expect codec.hex(sha256.sha256(plans)[..8]) == "34df833ee38f51de"
}

// Read off the rooms, with none of the code that the builder checks itself by.
pub fn expect_as_asked(house: House, brief: Brief) {
  top = house.rooms.count(room => room.kind == :landing)
  for wish in brief.wishes {
    [room] = house.rooms.filter(it => it.wish == wish.id) else panic("expected one room")
    match wish.place.storey {
      none => {}
      some(:turret) => expect room.floor > top
      some(:top) => expect room.floor == top
      some(storey) => expect room.floor == Int(storey) - 1 and room.floor <= top
    }

    if wish.place.wing is some(wing) { expect (room.left < 0) == (wing == :left) }
    if wish.place.next_to is some(id) {
      beyond = [room.left - 1, room.right()].filter_map(it => room_at(house.rooms, room.floor, it))
      expect beyond.any(it => house.rooms[it].wish == id)
    }

    if wish.fireplace == Fire.yes { expect room.fireplace is not none }
    if wish.fireplace == Fire.no { expect room.fireplace is none }
  }
}

test "with no room locked, all places that are possible are given" (seed: u32, kinds: List<Kind>) {
  var rng = random.stream(seed, kinds.size)
  var brief = Brief(seed, any_dials(edit rng), kinds)
  for _ in 0..6 {
    for _ in 0..rng.between(1, 20) {
      var next = brief
      change_any_place(edit next, edit rng)
      if is_possible(next) { brief = next }
    }

    house = build(brief)
    expect_well_built(house, brief)
    expect_as_asked(house, brief)
  }
}

test "the longest list of the widest rooms fits in one row, or in two that share the shaft" {
  dials = Dials { wealth: 5, family: 5, eccentricity: each(0, 5), height: each(0, 5), grandeur: 5 }
  var brief = Brief(7, dials, [Kind.ballroom; 22])
  for id in 3..24 { brief.wishes[id].place.next_to = id - 1 }

  brief.wishes[2].place = Place { storey: :top, wing: each(Wing.all) }
  if each(true, false) {
    brief.wishes[0].place.next_to = 23
  } else {
    for (id, next_to) in [(8, 0), (0, 7), (14, 13), (13, 13), (19, 1), (1, 18)] {
      brief.wishes[id].place.next_to = if id == next_to { none } else { next_to }
    }
  }

  house = build(brief)
  expect_well_built(house, brief)
  expect_as_asked(house, brief)
}

test "four rooms may be asked into the turrets of one wing, on the tallest and oddest house" {
  dials = Dials { wealth: 5, family: 5, eccentricity: each(0, 5), height: 5 }
  var brief = Brief(u32(each(0..4)), dials, [:ballroom, :study, :pantry, :library, :observatory])
  for id in 2..6 {
    brief.wishes[id].place = Place { storey: :turret, wing: :left }
  }

  house = build(brief)
  expect_well_built(house, brief)
  expect_as_asked(house, brief)
  expect house.rooms.count(room => room.floor > 5) == max(4, dials.eccentricity)
}

test "an observatory that's asked only for a wing keeps its turret" {
  var brief = Brief(2, Dials { family: 3, eccentricity: 3, height: 2 }, [:observatory])
  brief.wishes[2].place.wing = each(Wing.all)
  house = build(brief)
  expect_as_asked(house, brief)
  expect house.rooms.any(room => room.kind == :observatory and room.floor > 2)
}

// Asks some rooms for the floor, the wing or a neighbor that they have in this house.
fn ask_as_built(edit brief: Brief, house: House, share: F64, edit rng: random.Rng) {
  for i in 0..brief.wishes.size {
    [room] = house.rooms.filter(it => it.wish == brief.wishes[i].id) else panic("expected one room")
    var next = brief
    edit place = next.wishes[i].place
    if rng.chance(share) {
      place.storey = Storey.all.first_where(it => it.has(room.floor, brief.dials.height))
    }

    if rng.chance(share) {
      place.wing = if room.left < 0 { :left } else { :right }
    }

    if rng.chance(share) {
      place.next_to = rng.choice(house.rooms.filter(it => it.is_beside(room)))?.wish
    }

    if is_possible(next) { brief = next }
  }
}

test "a house that fits its places can always be rebuilt, around any locks" (
  seed: u32,
  kinds: List<Kind>,
) {
  var rng = random.stream(seed, kinds.size)
  var house = build(Brief(seed, any_dials(edit rng), kinds))
  for _ in 0..3 {
    lock_at_random(edit house, edit rng)
    var brief = Brief(seed, any_dials(edit rng), kinds)
    house = rebuild(house, brief)
    ask_as_built(edit brief, house, rng.float(), edit rng)
    for _ in 0..3 {
      lock_at_random(edit house, edit rng)
      brief.seed = u32.wrap(rng.next())
      house = rebuild(house, brief)
      expect_well_built(house, brief)
      expect_as_asked(house, brief)
    }
  }
}

// Another house that grew around the same locks shows that there's space.
test "a few places are given around locked rooms, where there's space for them" {
  var rng = random.new(each(0..10))
  for _ in 0..300 {
    var brief = Brief(1, any_dials(edit rng), Kind.all.filter(_ => rng.chance(0.3)))
    var house = build(brief)
    lock_at_random(edit house, edit rng)
    ask_as_built(edit brief, rebuild(house, Brief { ..brief, seed: 2 }), 0.25, edit rng)
    check_locks(brief, house.rooms.filter(it => it.is_locked)) catch _ { continue }
    brief.seed = 3
    expect_as_asked(rebuild(house, brief), brief)
  }
}

test "a room that no other site would suit stays where it is" {
  // A ballroom is this narrow in a turret, and stays so if it's locked while the house grows
  // taller.
  var brief = Brief(1, Dials {}, [:study, :ballroom])
  locked = [
    Room { kind: :study, floor: 0, left: 2, width: 3, wish: 2, is_locked: true },
    Room { kind: :ballroom, floor: 0, left: 5, width: 4, wish: 3, is_locked: true },
    Room { kind: :passage, floor: 0, left: 9, width: 3, is_locked: true },
  ]
  var house = approve(propose(brief, locked, none), locked, none)
  house.toggle_lock(room_at(house.rooms, 0, 5) else panic("no ballroom"))
  brief.wishes[3].place.next_to = 2
  brief.seed = u32(each(0..8))
  expect_as_asked(rebuild(house, brief), brief)

  // With it locked there too, the study has no wall to spare.
  house.toggle_lock(room_at(house.rooms, 0, 5) else panic("no ballroom"))
  brief.wishes[3].place.next_to = none
  brief.wishes[1].place.next_to = 2
  expect rebuild(house, brief) fails Clash { reason: :no_space, .. }
}

// Chooses afresh for every room but the kitchen and those that are locked.
fn ask_for_any_fires(edit brief: Brief, rooms: [Room], edit rng: random.Rng) {
  for edit wish in brief.wishes {
    if wish.kind == :kitchen or rooms.any(it => it.wish == wish.id and it.is_locked) { continue }
    wish.fireplace = if rng.chance(0.6) { :yes } else if rng.chance(0.5) { :no } else { none }
  }
}

test "any fireplaces are given, whatever the dials and the locks" (seed: u32, kinds: List<Kind>) {
  var rng = random.stream(seed, kinds.size)
  var brief = Brief(seed, any_dials(edit rng), kinds)
  var house = build(brief)
  for _ in 0..8 {
    lock_at_random(edit house, edit rng)
    ask_for_any_fires(edit brief, house.rooms, edit rng)
    brief = Brief { ..brief, seed: u32.wrap(rng.next()), dials: any_dials(edit rng) }
    house = rebuild(house, brief)
    expect_well_built(house, brief)
    expect_as_asked(house, brief)
  }
}

test "a room of any kind has a fireplace or none as it's asked, and the others are as they were" {
  kind = each(Kind.all.filter(it => it.use == :optional))
  var brief = Brief(1, Dials { wealth: each(0, 5), eccentricity: 3, height: 1 }, [kind, :parlor])
  others = build(brief).rooms.filter(it => it.wish != 2)
  brief.wishes[2].fireplace = each(Fire.all)
  house = build(brief)
  expect_as_asked(house, brief)
  expect house.rooms.filter(it => it.wish != 2) == others
}

// The study has the shaft's column, and is under two nooks that would each like a stair.
test "the stairs leave a room a place for the fireplace that it was asked to have" {
  var brief = Brief(1, Dials {}, [:study])
  brief.wishes[2].fireplace = each(none, some(Fire.yes))
  shaft = Shaft { column: 2, kitchen_floor: -1, dining_floor: 0 }
  nooks = [3, 4].map(left => Room { kind: :nook, floor: 2, left, width: 1, is_locked: true })
  locked =
    nooks + [Room { kind: :dining_room, floor: 0, left: 2, width: 5, wish: 1, is_locked: true }]
  staying = [Room { kind: :study, floor: 1, left: 2, width: 3, wish: 2 }]
  house = approve(propose(brief, locked, shaft, approach: Approach { staying }), locked, shaft)
  expect_well_built(house, brief)
  expect_as_asked(house, brief)
  expect spirals(house).count(it => it.0 == 1)
    == if brief.wishes[2].fireplace is none { 2 } else { 1 }
}
