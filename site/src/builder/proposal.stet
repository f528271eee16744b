// Lays out a plan, from the rooms that have the least choice of site to those that have the most.
// It may break a rule or miss a place, and builder.stet decides whether it will do.
import random
import ../choices/place { Wing }
import ../choices/rows { Row }
import ../rules/house { Fault }
import ../rules/kinds { Kind }
import ../rules/plan { Plan, Room, Shaft }
import ./commission { Commission }
import ./dumbwaiter { End, Ends, add_dumbwaiter, add_dumbwaiter_for_places }
import ./fireplaces { add_fireplaces }
import ./orders { Order, orders_for }
import ./plot { Plot }
import ./stairwell { add_stairwell, is_in_the_way, main_stairs }
import ./storeys { add_storeys }
import ./suites { Suite, add_suite, complete_suite, take_suite }
import ./turrets { add_spiral_stairs, add_turrets, beside_stranded_row, prop_up }

// One way to go about giving the places.
pub data Approach {
  rows: List<Row> = [],      // Those that ask for a place.
  guide: List<Room> = [],    // The house that would grow if none did.
  staying: List<Room> = [],  // Rooms that aren't locked, but are to be built where they were.
  is_tight: Bool = false,
}

// The first row has the pick of the sites, and a row may run either way.
pub fn Approach.shuffle(edit self, edit rng: random.Rng) {
  rng.shuffle(edit @rows)
  for edit row in @rows {
    if rng.chance(0.5) { row.wishes.reverse() }
  }
}

pub fn propose(commission: Commission, approach: Approach = Approach {}) -> Plan {
  Commission { brief, locked, .. } = commission
  var plot = Plot(brief, locked), orders = orders_for(brief, locked)
  if locked.any(room => room.floor < plot.storeys() and is_in_the_way(room)) {
    fail Fault.shared_cell
  }

  // Roughly how many columns the house will reach on each side of the stairs.
  total_width = orders.sum(order => order.width) + locked.sum(room => room.width)
  wing_length = total_width / (plot.storeys() + 1) / 2

  add_stairwell(edit plot)
  add_staying_rooms(edit plot, edit orders, approach.staying)
  var suites = begin_suites(edit plot, edit orders, approach)
  ends = take_ends(edit orders, edit suites, plot.rooms)
  shaft = if approach.rows.is_empty() {
    add_dumbwaiter(edit plot, ends, wing_length, commission)
  } else {
    add_dumbwaiter_for_places(edit plot, ends, wing_length, commission)
  }

  prop_up(edit plot, edit orders, shaft)
  aloft = add_suites(edit plot, suites, approach.guide)
  add_turrets(edit plot, edit orders, aloft, wing_length * 3 / 4)
  finish_with_nooks(plot, orders, shaft)
}

fn add_staying_rooms(edit plot: Plot, edit orders: List<Order>, staying: [Room]) {
  for room in staying {
    order = orders.remove(orders.find_where(it => it.wish == room.wish) else continue)
    plot.rooms.push(Order { ..order, width: room.width }.built_at(room.floor, room.left))
  }
}

// Makes a suite of each row, and builds those that a built room holds in place. Returns the rest,
// along with any that has to wait for the shaft.
fn begin_suites(edit plot: Plot, edit orders: List<Order>, approach: Approach) -> List<Suite> {
  var waiting = List<Suite>()
  for row in approach.rows {
    suite = take_suite(edit orders, row, plot.rooms, approach.is_tight)
    if suite.is_anchored() and not suite.orders().any(it => it.kind.use == :essential) {
      complete_suite(edit plot, suite)
    } else {
      waiting.push(suite)
    }
  }

  waiting
}

fn take_ends(edit orders: List<Order>, edit suites: List<Suite>, built: [Room]) -> Ends {
  Ends {
    kitchen: take_end(edit orders, edit suites, built, :kitchen),
    dining_room: take_end(edit orders, edit suites, built, :dining_room),
  }
}

fn take_end(edit orders: List<Order>, edit suites: List<Suite>, built: [Room], kind: Kind) -> End {
  if built.first_where(it => it.kind == kind) is some(room) { return :built(room) }
  if suites.find_where(it => it.find(kind) is not none) is some(i) {
    return :free(suites.remove(i))
  }

  position = orders.find_where(order => order.kind == kind) else fail Fault.bad_shaft
  :free(Suite.of(orders.remove(position)))
}

// Builds the suites that go in the cellar or on a main floor. Any other is one room, which this
// returns with its wing, to go in a turret.
fn add_suites(edit plot: Plot, suites: [Suite], guide: [Room]) -> List<(Order, Wing)> {
  var aloft = List<(Order, Wing)>()
  for suite in suites {
    (floor, wing) = suite.leaning(guide)
    if floor < plot.storeys() {
      add_suite(edit plot, suite, floor, wing)
    } else {
      aloft.push((suite.orders()[0], wing))
    }
  }

  aloft
}

// A turret that stands on nothing but a fireplace or the shaft has no place for a stair. It's
// widened by a nook, and the house is finished again.
fn finish_with_nooks(take plot: Plot, take orders: List<Order>, shaft: Shaft) -> Plan {
  loop {
    plan = finish(plot, orders, shaft)
    cell = beside_stranded_row(plan, plot.storeys()) else return plan
    nook = plot.filler(cell.floor, 1)
    plot.rooms.push(nook.built_at(cell.floor, cell.column))
    prop_up(edit plot, edit orders, shaft)
  }
}

// Builds the main floors under the turrets, and then puts in the stairs and the fireplaces.
fn finish(take plot: Plot, orders: [Order], shaft: Shaft) -> Plan {
  add_storeys(edit plot, orders, shaft)

  var plan = Plan { rooms: plot.rooms, stairs: main_stairs(plot), shaft }
  add_spiral_stairs(edit plan, plot.storeys(), plot.brief.wishes)
  add_fireplaces(edit plan, plot.brief.wishes)

  // The page lists the rooms in reading order, from the top left.
  plan.rooms.sort_by(room => (-room.floor, room.left))
  plan
}
