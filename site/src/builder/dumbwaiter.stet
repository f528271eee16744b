// Chooses the dumbwaiter's column, and puts the kitchen and the dining room on it. This comes
// before the other rooms, which can go anywhere.
import ../rules/plan { Room, Shaft, plot_reach }
import ./orders { Order }
import ./plot { Plot }
import ./stairwell

// A room needs this many columns for its hatch, its fire and its table.
const least_width = 4

// A place where the kitchen or the dining room could go. The lower its cost, the better it is.
data Seat { room: Room, cost: Int }

data Option { shaft: Shaft, kitchen: Room, dining_room: Room, cost: Int }

// `wing` is roughly how many columns the house will reach on each side of the stairs.
pub fn add_dumbwaiter(edit plot: Plot, kitchen: Order, dining_room: Order, wing: Int) -> Shaft {
  ideal = ideal_shaft(edit plot, wing)
  var options = List<Option>()
  for column in ideal.column - 8..=ideal.column + 8 {
    shaft = Shaft { ..ideal, column }
    cooking = best_seat(plot.rooms, kitchen, shaft.kitchen_floor, column) else continue
    eating = best_seat(plot.rooms, dining_room, shaft.dining_floor, column) else continue
    cost = cooking.cost + eating.cost + (column - ideal.column).abs()
    options.push(Option { shaft, kitchen: cooking.room, dining_room: eating.room, cost })
  }

  best = options.min_by(option => option.cost) else panic("there's always room beside the stairs")
  plot.rooms.extend([best.kitchen, best.dining_room])
  best.shaft
}

// The kitchen is usually in the cellar. A grand house dines upstairs, and a very odd one may cook
// in the attic.
fn ideal_shaft(edit plot: Plot, wing: Int) -> Shaft {
  top = plot.storeys() - 1
  distance = plot.rng.below(max(wing, 5))
  column = if plot.rng.chance(0.5) {
    stairwell.right + distance
  } else {
    stairwell.left - 1 - distance
  }

  if plot.brief.dials.eccentricity >= 4 and top > 0 and plot.rng.chance(0.5) {
    return Shaft { column, kitchen_floor: top, dining_floor: 0 }
  }

  dines_upstairs = plot.brief.dials.grandeur >= 3 and top >= 2
  Shaft { column, kitchen_floor: -1, dining_floor: if dines_upstairs { 1 } else { 0 } }
}

fn best_seat(rooms: [Room], order: Order, floor: Int, column: Int) -> Seat? {
  var seats = List<Seat>()
  for width in least_width..=order.width {
    for left in column - width + 1..=column {
      room = Order { ..order, width }.built_at(floor, left)
      if rooms.any(other => other.overlaps(room)) { continue }

      // A shaft looks best against a side wall, where it leaves the middle of the room free.
      from_wall = min(column - left, room.right() - 1 - column)
      slivers = rooms.count(other => leaves_sliver(room, other))
      seats.push(Seat { room, cost: 8 * from_wall + 6 * slivers + 5 * (order.width - width) })
    }
  }

  seats.min_by(seat => (seat.cost, seat.room.left.abs()))
}

// Whether the gap between the two is too narrow for a proper room.
fn leaves_sliver(a: Room, b: Room) -> Bool {
  a.floor == b.floor and 0 < max(a.left - b.right(), b.left - a.right()) < 3
}
