import ../brief { Brief, Dials }
import ../builder/builder { build, rebuild }
import ../rules/kinds { Kind }
import ../tale { Tale }
import ./figure { middle_x }
import ./scene { compose }

test "each room that was asked for has the piece that shows its purpose" (
  seed: u32,
  dials: Dials,
  kinds: List<Kind>,
) {
  house = build(Brief(seed, dials, kinds))
  for room in house.rooms.filter(it => it.kind.use is :essential | :optional) {
    names = furniture_in(room, house).map(placed => placed.piece.name)
    expect names.has(furniture_for(room)[0].name)
  }
}

fn contents(seed: u32, dials: Dials) -> List<Text> {
  house = build(Brief(seed, dials, [:parlor]))
  house.rooms.flat_map(
    room => furnish(room, house).map(it => "{it.piece.name} at {it.x} on {room.floor}")
  )
}

test "each step of clutter adds things, and moves none" {
  clutter = each(0..5)
  less = contents(9, Dials { wealth: 3, family: 3, clutter })
  more = contents(9, Dials { wealth: 3, family: 3, clutter: clutter + 1 })
  expect more.size > less.size and less.all(thing => more.has(thing))
}

test "furniture stays between its room's walls" (seed: u32, dials: Dials, kinds: List<Kind>) {
  house = build(Brief(seed, dials, kinds))
  for room in house.rooms {
    for placed in furniture_in(room, house) {
      half = placed.piece.width / 2
      expect edge_x(room.left) <= placed.x - half and placed.x + half <= edge_x(room.right())
    }
  }
}

test "a locked room keeps its furniture, its hangings and its clutter" (
  seed: u32,
  dials: Dials,
  later: [Dials; 3],
) {
  kinds = [Kind.parlor, :study, :studio]
  unlocked = build(Brief(seed, dials, kinds))
  var house = copy unlocked
  for position in 0..house.rooms.size by 3 { house.toggle_lock(position) }

  locked = copy house
  for new_dials in later {
    house = rebuild(house, Brief(seed +% 1, new_dials, kinds))
    for i, room in locked.rooms {
      if room.is_locked {
        expect furnish(room, house) == furnish(unlocked.rooms[i], unlocked)
      }
    }
  }
}

// The flames reach this far to each side.
const flame_reach = 10

// Each room but the kitchen has been asked for a fireplace.
fn expect_fires_to_show(tale: Tale) {
  figures = compose(tale.house, tale.brief, :afternoon).map(it => (it.name else "", it.x, it.y))
  for room in tale.house.rooms.filter(it => it.wish is not none and it.kind != :kitchen) {
    (x, y) = (middle_x(room.fireplace else panic("it was asked for one")), floor_y(room.floor))
    expect figures.count(it => it == ("a fireplace", x, y)) == 1

    in_front = figures[(figures.find(("a fireplace", x, y)) else panic("no fire"))..]
    furniture = furniture_in(room, tale.house)
    expect furniture.any(it => it.piece.name == furniture_for(room)[0].name)
    for placed in furniture {
      half = placed.piece.width / 2
      expect edge_x(room.left) <= placed.x - half and placed.x + half <= edge_x(room.right())
      expect (placed.x - x).abs() >= half + flame_reach
        or not in_front.has((placed.piece.name, placed.x, y))
    }
  }
}

test "a room that's given a fireplace keeps its main piece, which doesn't hide the fire" (
  seed: u32,
  dials: Dials,
  kinds: List<Kind>,
) {
  var tale = Tale("", Brief(seed, dials, kinds))
  for wish in copy tale.brief.wishes[1..] { tale.ask_for_fire(wish.id, :yes) }

  expect_fires_to_show(tale)
  tale.reshuffle(seed +% 1)
  expect_fires_to_show(tale)
}

test "a fire shows in the middle of a slim turret, between the stair and the shaft's column" {
  var tale = Tale("", Brief(2, Dials { eccentricity: 1 }, [:observatory]))
  for id in [1, 2] { tale.ask_for_fire(id, :yes) }

  expect tale.house.rooms.any(it => it.width == 3 and it.fireplace == it.left + 1)
  expect_fires_to_show(tale)
}
