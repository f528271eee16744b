import ../brief { Brief, Dials }
import ../builder/builder { build, rebuild }
import ../rules/kinds { Kind }

test "each room that was asked for has the piece that shows its purpose" (
  seed: u32,
  dials: Dials,
  kinds: List<Kind>,
) {
  house = build(Brief(seed, dials, kinds))
  for room in house.rooms.filter(it => it.kind.use is :essential | :optional) {
    names = furniture_in(room, house).map(placed => placed.piece.name)
    expect names.has(furniture_for(room)[0].name)
  }
}

fn contents(seed: u32, dials: Dials) -> List<Text> {
  house = build(Brief(seed, dials, [:parlor]))
  house.rooms.flat_map(
    room => furnish(room, house).map(it => "{it.piece.name} at {it.x} on {room.floor}")
  )
}

test "each step of clutter adds things, and moves none" {
  clutter = each(0..5)
  less = contents(9, Dials { wealth: 3, family: 3, clutter })
  more = contents(9, Dials { wealth: 3, family: 3, clutter: clutter + 1 })
  expect more.size > less.size and less.all(thing => more.has(thing))
}

test "furniture stays between its room's walls" (seed: u32, dials: Dials, kinds: List<Kind>) {
  house = build(Brief(seed, dials, kinds))
  for room in house.rooms {
    for placed in furniture_in(room, house) {
      half = placed.piece.width / 2
      expect edge_x(room.left) <= placed.x - half and placed.x + half <= edge_x(room.right())
    }
  }
}

test "a locked room keeps its furniture, its hangings and its clutter" (
  seed: u32,
  dials: Dials,
  later: [Dials; 3],
) {
  kinds = [Kind.parlor, :study, :studio]
  unlocked = build(Brief(seed, dials, kinds))
  var house = copy unlocked
  for position in 0..house.rooms.size by 3 { house.toggle_lock(position) }

  locked = copy house
  for new_dials in later {
    house = rebuild(house, Brief(seed +% 1, new_dials, kinds))
    for i, room in locked.rooms {
      if room.is_locked {
        expect furnish(room, house) == furnish(unlocked.rooms[i], unlocked)
      }
    }
  }
}
