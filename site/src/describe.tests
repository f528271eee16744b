import random { Rng }
import ./brief { Brief, Dial, Dials }
import ./examples { Example }
import ./helpers { lock_tale_at_random }
import ./rules/house { reopen }
import ./rules/plan { Plan, Shaft, Stair, door_column, is_indoors, room_at }

const places: [Str; 12] = [
  "first", "second", "third", "fourth", "fifth", "sixth", "seventh", "eighth", "ninth", "tenth",
  "eleventh", "twelfth",
]

// The rooms that one doorway or stair leads to, for someone who has only these words to go by.
fn step(house: House, room: Room, words: Str) -> List<Size?> {
  if words == "go left" { return [room_at(house.rooms, room.floor, room.left - 1)] }
  if words == "go right" { return [room_at(house.rooms, room.floor, room.right())] }

  floor = if words.starts_with("go down") { room.floor - 1 } else { room.floor + 1 }
  var columns = List<Int>()
  for column in room.left..room.right() {
    stair = Stair { floor: min(floor, room.floor), column, is_spiral: words.contains("spiral") }
    if house.stairs.has(stair) { columns.push(column) }
  }

  if words.contains("-hand") {
    expect columns.size == 2
    columns = [columns[if words.contains("left-hand") { 0 } else { 1 }]]
  } else if places.find_where(it => words.ends_with("the {it} spiral stair from the left"))
      is some(i) {
    expect columns.size > 2
    columns = [columns[i]]
  }

  columns.map(column => room_at(house.rooms, floor, column))
}

// Every room that someone could end up in. They count the rooms that they're to pass, since a
// room's name can't be read until they're in it.
fn follow(house: House, way: Str) -> List<Size?> {
  var here: List<Size?> = [room_at(house.rooms, 0, door_column)]
  legs = way.strip_prefix("From the front door, ")?.strip_suffix(".") else return here
  for leg in legs.split_text(", then ") {
    (words, passed) = leg.cut_text(" into ").0.cut_text(" through ")
    flights = words.split(' ').list().filter_map(it => it.to_int()).first()
    for i in 0..(flights else (passed else "").split_text("the ").list().size) {
      // "The left-hand" is said of the first stair alone.
      is_onward = i > 0 and words.contains("spiral")
      now = if is_onward { "{words.cut_text(" the ").0} the spiral stair" } else { "{words}" }
      here = here.flat_map(it => step(house, house.rooms[it else panic("it led outdoors")], now))
    }
  }

  here
}

fn expect_sure_directions(tale: Tale) {
  for position in 0..tale.house.rooms.size {
    expect follow(tale.house, directions(tale, position)) == [some(position)]
  }
}

// Locked rooms that are left on turrets are what gives a room several spiral stairs.
fn lowered_around_locks(example: Example, edit rng: Rng) -> Tale {
  var tale = example.tale()
  for dial in Dial.all { tale.turn(dial, rng.below(6)) }
  lock_tale_at_random(edit tale, edit rng, 0.4)
  tale.turn(:height, rng.below(2))
  tale
}

test "a room's directions lead only to that room, around any locks" (example: Example, seed: u32) {
  var rng = random.new(seed)
  expect_sure_directions(lowered_around_locks(example, edit rng))
}

// The builder gives a room just one stair down, but a save may have more.
test "a room's directions lead only to that room, wherever spiral stairs stand" (
  example: Example,
  seed: u32,
) {
  var rng = random.new(seed)
  tale = lowered_around_locks(example, edit rng)
  var plan = tale.house.plan()
  for room in tale.house.rooms {
    for column in room.left..room.right() {
      if is_indoors(plan.rooms, room.floor + 1, column) and rng.chance(0.3) {
        plan.stairs.insert(0, Stair { floor: room.floor, column, is_spiral: true })
      }
    }
  }

  expect_sure_directions(Tale.of("", tale.brief, reopen(plan), Map()))
}

//           [parlor][study][studio]
//           [nursery              ]
//   [hall  ][dining room          ]
//           [kitchen     ][laundry]
test "a leg ends where there's a choice of stairs, and three or more are counted" {
  rooms: List<Room> = [
    Room { kind: :parlor, floor: 2, left: 2, width: 2 },
    Room { kind: :study, floor: 2, left: 4, width: 2 },
    Room { kind: :studio, floor: 2, left: 6, width: 2 },
    Room { kind: :nursery, floor: 1, left: 2, width: 6 },
    Room { kind: :hall, floor: 0, left: -2, width: 4 },
    Room { kind: :dining_room, floor: 0, left: 2, width: 6 },
    Room { kind: :kitchen, floor: -1, left: 2, width: 3 },
    Room { kind: :laundry, floor: -1, left: 5, width: 3 },
  ]
  feet = [(1, 7), (1, 2), (1, 4), (0, 5), (-1, 6), (-1, 4)]
  stairs = feet.map(((floor, column)) => Stair { floor, column, is_spiral: true })
  shaft = Shaft { column: 2, kitchen_floor: -1, dining_floor: 0 }
  tale = Tale.of("", Brief(0, Dials {}, []), reopen(Plan { rooms, stairs, shaft }), Map())
  up = "climb the spiral stair into the nursery, then climb the"
  for (position, way) in [
    (0, "{up} first spiral stair from the left"),
    (1, "{up} second spiral stair from the left"),
    (2, "{up} third spiral stair from the left"),
    (3, "climb the spiral stair"),
    (6, "go down the left-hand spiral stair"),
    (7, "go down the right-hand spiral stair"),
  ] {
    expect directions(tale, position)
      == "From the front door, go right into the dining room, then {way}."
  }
}
