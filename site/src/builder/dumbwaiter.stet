// Chooses the dumbwaiter's column, and puts the kitchen and the dining room on it. This comes
// before the other rooms, which can go anywhere.
import ../rules/plan { Room, Shaft, plot_reach }
import ./orders { Order }
import ./plot { Plot }
import ./stairwell

// A room needs this many columns for its hatch, its fire and its table.
const least_width = 4

// A place where the kitchen or the dining room could go. The lower its cost, the better it is.
data Seat { room: Room, cost: Int }

// Each end of the shaft is a locked room, or one that's yet to be placed.
pub type End = locked(Room) | free(Order)

data Option { shaft: Shaft, rooms: [Room; 2], cost: Int }

// `wing` is roughly how many columns the house will reach on each side of the stairs. The previous
// shaft is always among the options, so there's one that fits however many rooms are locked.
pub fn add_dumbwaiter(
  edit plot: Plot,
  kitchen: End,
  dining_room: End,
  wing: Int,
  previous: Shaft?,
) -> Shaft? {
  ideal = ideal_shaft(edit plot, wing)
  var options = List<Option>()
  for shaft in shafts_near(ideal, previous else ideal) {
    if previous is some(before) and plot.rooms.any(room => disturbs(shaft, before, room)) {
      continue
    }

    cooking = seat_for(kitchen, plot.rooms, shaft.kitchen_floor, shaft.column) else continue
    eating = seat_for(dining_room, plot.rooms, shaft.dining_floor, shaft.column) else continue
    sprawl = overreach(cooking.room, wing) + overreach(eating.room, wing)
    cost = cooking.cost + eating.cost + distance_between(shaft, ideal) + 2 * sprawl
    options.push(Option { shaft, rooms: [cooking.room, eating.room], cost })
  }

  best = try options.min_by(option => option.cost)
  plot.rooms.extend(best.rooms.filter(room => not room.is_locked))
  best.shaft
}

fn shafts_near(ideal: Shaft, previous: Shaft) -> List<Shaft> {
  first = max(min(ideal.column, previous.column) - 8, -plot_reach)
  last = min(max(ideal.column, previous.column) + 8, plot_reach)
  var shafts = List<Shaft>()
  for kitchen_floor in Set.of([ideal.kitchen_floor, previous.kitchen_floor]) {
    for dining_floor in Set.of([ideal.dining_floor, previous.dining_floor]) {
      if kitchen_floor == dining_floor { continue }
      for column in first..=last { shafts.push(Shaft { column, kitchen_floor, dining_floor }) }
    }
  }

  shafts
}

// How far past the end of the wing a room is pushed. The builder would have to pad the house out to
// it.
fn overreach(room: Room, wing: Int) -> Int {
  reach = max(stairwell.left - room.left, room.right() - stairwell.right)
  max(0, reach - max(wing, room.width))
}

// Being on the right floors matters much more than being in the right column.
fn distance_between(a: Shaft, b: Shaft) -> Int {
  floors = (a.kitchen_floor - b.kitchen_floor).abs() + (a.dining_floor - b.dining_floor).abs()
  40 * floors + (a.column - b.column).abs()
}

// A locked room keeps the shaft if it had it, doesn't gain it otherwise, and keeps its flue clear.
fn disturbs(shaft: Shaft, previous: Shaft, room: Room) -> Bool {
  if not room.is_locked { return false }
  if previous.crosses(room) {
    return not shaft.crosses(room) or shaft.column != previous.column
  }

  shaft.crosses(room) or room.fireplace == shaft.column
}

fn seat_for(end: End, rooms: [Room], floor: Int, column: Int) -> Seat? {
  match end {
    :locked(room) => if room.has_cell(floor, column) { Seat { room, cost: 0 } } else { none }
    :free(order) => best_seat(rooms, order, floor, column)
  }
}

// The kitchen is usually in the cellar. A grand house dines upstairs, and a very odd one may cook
// in the attic.
fn ideal_shaft(edit plot: Plot, wing: Int) -> Shaft {
  top = plot.storeys() - 1
  distance = plot.rng.below(wing.clamp(5, plot_reach - stairwell.right))
  column = if plot.rng.chance(0.5) {
    stairwell.right + distance
  } else {
    stairwell.left - 1 - distance
  }

  if plot.brief.dials.eccentricity >= 4 and top > 0 and plot.rng.chance(0.5) {
    return Shaft { column, kitchen_floor: top, dining_floor: 0 }
  }

  dines_upstairs = plot.brief.dials.grandeur >= 3 and top >= 2
  Shaft { column, kitchen_floor: -1, dining_floor: if dines_upstairs { 1 } else { 0 } }
}

fn best_seat(rooms: [Room], order: Order, floor: Int, column: Int) -> Seat? {
  var seats = List<Seat>()
  for width in least_width..=order.width {
    for left in column - width + 1..=column {
      room = Order { ..order, width }.built_at(floor, left) catch _ { continue }
      if stairwell.is_in_the_way(room) or rooms.any(other => other.overlaps(room)) { continue }

      // A shaft looks best against a side wall, where it leaves the middle of the room free.
      from_wall = min(column - left, room.right() - 1 - column)
      slivers = rooms.count(other => leaves_sliver(room, other))
      seats.push(Seat { room, cost: 8 * from_wall + 6 * slivers + 5 * (order.width - width) })
    }
  }

  seats.min_by(seat => (seat.cost, seat.room.left.abs()))
}

// Whether the gap between the two is too narrow for a proper room.
fn leaves_sliver(a: Room, b: Room) -> Bool {
  a.floor == b.floor and 0 < max(a.left - b.right(), b.left - a.right()) < 3
}
