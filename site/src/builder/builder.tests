import ../brief { Dials }
import ../rules/plan { is_indoors }

test "every brief gets a house, with each listed room once" (
  seed: u32,
  dials: Dials,
  kinds: List<Kind>,
) {
  brief = Brief(seed, dials, kinds)
  house = build(brief)
  for wish in brief.wishes {
    expect house.rooms.filter(room => room.wish == wish.id).map(room => room.kind) == [wish.kind]
  }

  expect house.rooms.count(room => room.kind == :landing) == dials.height
  expect house.rooms.all(room => room.kind != :kitchen or room.fireplace is not none)
}

test "no room juts out by more than a column" (seed: u32, dials: Dials, kinds: List<Kind>) {
  rooms = build(Brief(seed, dials, kinds)).rooms
  for room in rooms.filter(it => it.floor > 0) {
    for column in room.left + 1..room.right() - 1 {
      expect is_indoors(rooms, room.floor - 1, column)
    }
  }
}

test "the longest list of the widest rooms fits on one floor" {
  dials = Dials { wealth: 5, family: 5, eccentricity: each(0, 5), grandeur: 5 }
  house = build(Brief(7, dials, [Kind.ballroom; 30]))
  expect house.rooms.count(room => room.kind == :ballroom) == 22
}

test "each level of eccentricity puts one more room in a turret" {
  eccentricity = each(0..6)
  house =
    build(Brief(3, Dials { wealth: 5, family: 5, height: 2, eccentricity }, [:study, :studio]))
  expect house.rooms.count(room => room.floor > 2) == eccentricity
  expect house.stairs.count(stair => stair.is_spiral) == eccentricity
}
