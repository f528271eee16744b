// Chooses the dumbwaiter's column, and puts the kitchen and the dining room on it. This comes
// before the other rooms, which can go anywhere.
import ../rules/house { Fault }
import ../rules/kinds { Kind }
import ../rules/plan { Room, Shaft, plot_reach }
import ./commission { Commission }
import ./orders { Order }
import ./plot { Plot }
import ./stairwell
import ./suites { Suite, awkwardness, lay_around, no_space }

// The kitchen and the dining room each need this many columns, for a hatch, a fire and a table.
const narrowest_end = 4

// A place where the kitchen or the dining room could go, with any neighbors that it has to have.
// The lower its cost, the better it is.
data Seat { rooms: List<Room>, cost: Int }

// Each end of the shaft is a room that's already built, or is in a suite that's yet to be.
pub type End = built(Room) | free(Suite)

pub data Ends { kitchen: End, dining_room: End }

data Option { shaft: Shaft, rooms: List<Room>, cost: Int }

// What a shaft is judged by.
data Search { ends: Ends, wing_length: Int, ideal: Shaft, previous: Shaft? }

fn Search.new(edit plot: Plot, ends: Ends, wing_length: Int, previous: Shaft?) -> Search {
  Search { ends, wing_length, ideal: ideal_shaft(edit plot, wing_length), previous }
}

// For a house with no places. The previous shaft is always among the options, so there's one that
// fits however many rooms are locked.
pub fn add_dumbwaiter(
  edit plot: Plot,
  ends: Ends,
  wing_length: Int,
  commission: Commission,
) -> Shaft {
  search = Search(edit plot, ends, wing_length, commission.previous_shaft)
  shafts = shafts_near(search.ideal, search.previous else search.ideal)
  add_best(edit plot, shafts, search) else fail Fault.bad_shaft
}

// Places may rule out the previous shaft, so this one goes as far as it has to.
pub fn add_dumbwaiter_for_places(
  edit plot: Plot,
  ends: Ends,
  wing_length: Int,
  commission: Commission,
) -> Shaft {
  search = Search(edit plot, ends, wing_length, commission.previous_shaft)
  found =
    every_shaft(plot, search).first_where(it => option_for(it, plot.rooms, search) is not none)
  shafts = if found is some(nearest) { shafts_near(nearest, nearest) } else { [] }
  add_best(edit plot, shafts, search) else fail no_space(ids_concerned(ends, commission))
}

// The entries at the shaft's ends, and the locked ones that it has to stay in.
fn ids_concerned(ends: Ends, commission: Commission) -> List<Int> {
  holding = commission.locked.filter(room => commission.previous_shaft?.column_in(room) is not none)
  ends.ids() + holding.filter_map(it => it.wish).filter(it => not ends.ids().has(it))
}

// Builds the ends of the best of these shafts, or gives none if there's no space for any.
fn add_best(edit plot: Plot, shafts: [Shaft], search: Search) -> Shaft? {
  options = shafts.filter_map(shaft => option_for(shaft, plot.rooms, search))
  best = try options.min_by(option => option.cost + distance_between(option.shaft, search.ideal))
  plot.rooms.extend(best.rooms)
  best.shaft
}

fn option_for(shaft: Shaft, rooms: [Room], search: Search) -> Option? {
  Search { ends, wing_length, previous, .. } = search
  if previous is some(before) and rooms.any(room => disturbs(shaft, before, room)) { return none }

  cooking = try seat_for(ends.kitchen, :kitchen, rooms, shaft.kitchen_floor, shaft.column)
  eating = try seat_for(ends.dining_room, :dining_room, rooms, shaft.dining_floor, shaft.column)
  laid = cooking.rooms + eating.rooms
  sprawl = laid.sum(room => overreach(room, wing_length))
  Option { shaft, rooms: laid, cost: cooking.cost + eating.cost + 2 * sprawl }
}

// Those nearest to the ideal come first. They go out far enough for both ends to clear all that's
// built, and go up into a turret only as a last resort.
fn every_shaft(plot: Plot, search: Search) -> List<Shaft> {
  Search { ends, ideal, .. } = search
  previous = search.previous else ideal
  built = plot.rooms.map(room => max(-room.left, room.right())).max() else 0
  reach = min(built + ends.kitchen.width() + ends.dining_room.width(), plot_reach)
  floors = List.filled_by(max(plot.storeys(), previous.top() + 1) + 1, i => i - 1)
  var shafts = List<Shaft>()
  for kitchen_floor in floors.filter(it => ends.kitchen.may_be_on(it)) {
    for dining_floor in floors.filter(
      it => ends.dining_room.may_be_on(it) and it != kitchen_floor
    ) {
      for column in -reach..=reach { shafts.push(Shaft { column, kitchen_floor, dining_floor }) }
    }
  }

  shafts.sorted_by(shaft => (shaft.top() >= plot.storeys(), distance_between(shaft, ideal)))
}

// The entries of the list that the shaft has to find a place for.
fn Ends.ids(self) -> List<Int> {
  [@kitchen, @dining_room].flat_map(end => match end {
    :built(room) => [room.wish].filter_map(id => id)
    :free(suite) => suite.ids()
  })
}

fn End.width(self) -> Int {
  if self is :free(suite) { suite.width() } else { 0 }
}

fn End.may_be_on(self, floor: Int) -> Bool {
  match self {
    :built(room) => room.floor == floor
    :free(suite) => suite.floors.has(floor)
  }
}

fn shafts_near(ideal: Shaft, previous: Shaft) -> List<Shaft> {
  first = max(min(ideal.column, previous.column) - 8, -plot_reach)
  last = min(max(ideal.column, previous.column) + 8, plot_reach)
  var shafts = List<Shaft>()
  for kitchen_floor in Set.of([ideal.kitchen_floor, previous.kitchen_floor]) {
    for dining_floor in Set.of([ideal.dining_floor, previous.dining_floor]) {
      if kitchen_floor == dining_floor { continue }
      for column in first..=last { shafts.push(Shaft { column, kitchen_floor, dining_floor }) }
    }
  }

  shafts
}

// How far past the end of the wing a room is pushed. The builder would have to pad the house out to
// it.
fn overreach(room: Room, wing_length: Int) -> Int {
  reach = max(stairwell.left - room.left, room.right() - stairwell.right)
  max(0, reach - max(wing_length, room.width))
}

// Being on the right floors matters much more than being in the right column.
fn distance_between(a: Shaft, b: Shaft) -> Int {
  floors = (a.kitchen_floor - b.kitchen_floor).abs() + (a.dining_floor - b.dining_floor).abs()
  40 * floors + (a.column - b.column).abs()
}

// A locked room keeps the shaft if it had it, doesn't gain it otherwise, and keeps its flue clear.
fn disturbs(shaft: Shaft, previous: Shaft, room: Room) -> Bool {
  if not room.is_locked { return false }
  if previous.crosses(room) {
    return not shaft.crosses(room) or shaft.column != previous.column
  }

  shaft.crosses(room) or room.fireplace == shaft.column
}

fn seat_for(end: End, kind: Kind, rooms: [Room], floor: Int, column: Int) -> Seat? {
  match end {
    :built(room) => if room.has_cell(floor, column) { Seat { rooms: [], cost: 0 } } else { none }
    :free(suite) => best_seat(rooms, suite, kind, floor, column)
  }
}

// The kitchen is usually in the cellar. A grand house dines upstairs, and a very odd one may cook
// in the attic.
fn ideal_shaft(edit plot: Plot, wing_length: Int) -> Shaft {
  top = plot.storeys() - 1
  distance = plot.rng.below(wing_length.clamp(5, plot_reach - stairwell.right))
  column = if plot.rng.chance(0.5) {
    stairwell.right + distance
  } else {
    stairwell.left - 1 - distance
  }

  if plot.brief.dials.eccentricity >= 4 and top > 0 and plot.rng.chance(0.5) {
    return Shaft { column, kitchen_floor: top, dining_floor: 0 }
  }

  dines_upstairs = plot.brief.dials.grandeur >= 3 and top >= 2
  Shaft { column, kitchen_floor: -1, dining_floor: if dines_upstairs { 1 } else { 0 } }
}

// The suite has the room of this kind on the shaft, and its neighbors on each side of that.
fn best_seat(rooms: [Room], suite: Suite, kind: Kind, floor: Int, column: Int) -> Seat? {
  (position, order) = try suite.find(kind)
  var seats = List<Seat>()
  for width in narrowest_end..=suite.most_width(order) {
    for left in column - width + 1..=column {
      room = Order { ..order, width }.built_at(floor, left) catch _ { continue }
      if stairwell.is_in_the_way(room) or rooms.any(other => other.overlaps(room)) { continue }
      if not suite.wings.any(wing => wing.has(room)) { continue }

      // A shaft looks best against a side wall, where it leaves the middle of the room free.
      from_wall = min(column - left, room.right() - 1 - column)
      for is_mirrored in [false, true][..min(suite.members.size, 2)] {
        laid = [room] + (lay_around(suite, position, room, is_mirrored, rooms) else continue)
        seats.push(Seat { rooms: laid, cost: 8 * from_wall + awkwardness(suite, laid, rooms) })
      }
    }
  }

  seats.min_by(seat => (seat.cost, seat.rooms.sum(room => room.left.abs())))
}
