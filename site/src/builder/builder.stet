// Grows a house from a brief. The same brief always gives the same house.
import random
import ../brief { Brief }
import ../places/clashes { check_places, clash }
import ../places/fires { check_fires, is_heated_as_asked }
import ../places/fit { fits, is_as_asked }
import ../places/place { Wing }
import ../places/rows { Row, rows_of }
import ../rules/house { Fault, House, has_clear_ends, inspect }
import ../rules/kinds { Kind }
import ../rules/plan { Plan, Room, Shaft, door_column, is_indoors }
import ./commission { Commission }
import ./dumbwaiter { End, Ends, add_dumbwaiter }
import ./fireplaces { add_fireplaces }
import ./orders { Order, orders_for }
import ./plot { Plot }
import ./stairwell { add_stairwell, is_in_the_way, main_stairs }
import ./storeys { add_storeys }
import ./suites { Suite, add_suite, complete_suite, no_space, take_suite }
import ./turrets { add_spiral_stairs, add_turrets, beside_stranded_row, prop_up }

pub data BrokenLock {}
pub data CellarUpstairs {}

// Around locked rooms, one row may take the only site that another could have had.
const tries = 8

// One way to go about giving the places.
data Approach {
  rows: List<Row> = [],      // Those that ask for a place.
  guide: List<Room> = [],    // The house that would grow if none did.
  staying: List<Room> = [],  // Rooms that aren't locked, but are to be built where they were.
  is_tight: Bool = false,
}

// These aren't rules of every House, since one that was saved before they were made has to open.
pub spec fn is_up_to_date(house: House) -> Bool {
  (every room in house.rooms {
    if room.kind is :crypt | :wine_cellar { room.floor == -1 or room.is_locked }
  }) and (every stair in house.stairs { has_clear_ends(stair, house.rooms, house.shaft) })
}

// The room is just as it was, and the dumbwaiter has neither come into it, left it nor moved in it.
pub spec fn is_kept(room: Room, before: House, after: House) -> Bool {
  after.rooms.has(room)
    and after.shaft.crosses(room) == before.shaft.crosses(room)
    and (if before.shaft.crosses(room) { after.shaft.column == before.shaft.column })
}

// Every locked room is kept, and no other has become locked.
pub spec fn keeps_locks(before: House, after: House) -> Bool {
  (every room in before.rooms {
    if room.is_locked { is_kept(room, before, after) }
  })
    and (every room in after.rooms {
      if room.is_locked { before.rooms.has(room) }
    })
}

pub fn build(brief: Brief) -> House {
  claim if succeeds { is_as_asked(brief.wishes, brief.dials.height, result.rooms) }
  claim if succeeds { is_heated_as_asked(brief.wishes, result.rooms) }
  claim if succeeds { is_up_to_date(result) }
  claim if succeeds {
    every room in result.rooms { not room.is_locked }
  }

  grow(Commission { brief }, [])
}

// Builds a new house around the locked rooms of this one.
pub fn rebuild(before: House, brief: Brief) -> House {
  claim if succeeds { is_as_asked(brief.wishes, brief.dials.height, result.rooms) }
  claim if succeeds { is_heated_as_asked(brief.wishes, result.rooms) }
  claim if succeeds { is_up_to_date(result) and keeps_locks(before, result) }

  locked = before.rooms.filter(room => room.is_locked)
  if locked.is_empty() { return build(brief) }

  grow(Commission { brief, locked, previous_shaft: before.shaft }, before.rooms)
}

// The places come into it only if the house that would grow without them doesn't fit.
fn grow(commission: Commission, previous_rooms: [Room]) -> House {
  claim if succeeds { fulfills(result, commission) }

  brief = commission.brief
  check_places(brief)
  plain = propose(commission)
  if accept(plain, commission) is some(house) { return house }

  rows = rows_of(brief, commission.locked).filter(row => row.is_asked())
  var approach = Approach { rows, guide: plain.rooms }, rng = random.new(brief.seed)
  for attempt in 0..tries {
    approach.shuffle(edit rng)
    approach.is_tight = 2 * attempt >= tries
    found = accept(propose(commission, approach: approach), commission) catch _ { continue }
    if found is some(house) { return house }
  }

  // There's always space for a row where it already is, so Rebuild isn't refused for its sake.
  approach.staying = rows.flat_map(row => able_to_stay(row, brief, previous_rooms))
  accept(propose(commission, approach: approach), commission)
    else fail clash(:no_space, approach.rows.flat_map(row => row.wishes))
}

// The row's unlocked rooms, if they're in their place. A crypt doesn't stay upstairs, and no room
// stays on a main floor that the house has just lost.
fn able_to_stay(row: Row, brief: Brief, previous_rooms: [Room]) -> List<Room> {
  rooms = previous_rooms.filter(room => row.has(room) and not room.is_locked)
  must_move = rooms.any(
    room => (room.kind.is_underground() and room.floor >= 0)
      or (room.floor > brief.dials.height and is_indoors(previous_rooms, room.floor, door_column))
  )
  if must_move or not fits(row.wishes, brief.dials.height, previous_rooms) { [] } else { rooms }
}

// The first row has the pick of the sites, and a row may run either way.
fn Approach.shuffle(edit self, edit rng: random.Rng) {
  rng.shuffle(edit @rows)
  for edit row in @rows {
    if rng.chance(0.5) { row.wishes.reverse() }
  }
}

spec fn fulfills(house: House, commission: Commission) -> Bool {
  is_approved(house, commission)
    and is_as_asked(commission.brief.wishes, commission.brief.dials.height, house.rooms)
    and is_heated_as_asked(commission.brief.wishes, house.rooms)
}

// Gives none if a room isn't in its place, and fails if the plan has any other fault.
fn accept(take plan: Plan, commission: Commission) -> House? {
  claim if succeeds and result is some(house) { fulfills(house, commission) }

  Brief { wishes, dials, .. } = commission.brief
  if not fits(wishes, dials.height, plan.rooms) { return none }

  check_fires(wishes, plan.rooms)
  approve(plan, commission)
}

// The house has just the commission's locked rooms, and the dumbwaiter is where it was in each of
// them.
spec fn is_approved(house: House, commission: Commission) -> Bool {
  Commission { locked, previous_shaft, .. } = commission
  is_up_to_date(house)
    and (every room in house.rooms {
      if room.is_locked { locked.has(room) }
    })
    and (every room in locked {
      house.rooms.has(room)
        and (if previous_shaft is some(shaft) {
          shaft.column_in(room) == house.shaft.column_in(room)
        })
    })
}

fn approve(take plan: Plan, commission: Commission) -> House {
  claim if succeeds {
    result.rooms == plan.rooms and is_approved(result, commission)
  }

  Commission { locked, previous_shaft, .. } = commission
  if plan.rooms.any(room => room.kind.is_underground() and room.floor >= 0 and not room.is_locked) {
    fail CellarUpstairs {}
  }

  if plan.rooms.any(room => room.is_locked and not locked.has(room)) { fail BrokenLock {} }
  for room in locked {
    if not plan.rooms.has(room) { fail BrokenLock {} }
    if previous_shaft is some(shaft) and shaft.column_in(room) != plan.shaft.column_in(room) {
      fail BrokenLock {}
    }
  }

  inspect(plan)
}

fn propose(commission: Commission, approach: Approach = Approach {}) -> Plan {
  Commission { brief, locked, previous_shaft } = commission
  var plot = Plot(brief, locked)
  var orders = orders_for(brief, locked)
  if locked.any(room => room.floor < plot.storeys() and is_in_the_way(room)) {
    fail Fault.shared_cell
  }

  add_stairwell(edit plot)

  total_width = orders.sum(order => order.width) + locked.sum(room => room.width)
  wing_length = total_width / (plot.storeys() + 1) / 2
  for room in approach.staying {
    order = orders.remove(orders.find_where(it => it.wish == room.wish) else continue)
    plot.rooms.push(Order { ..order, width: room.width }.built_at(room.floor, room.left))
  }

  // The rows that a built room holds in place have the least choice, so they go first.
  var suites = List<Suite>()
  for row in approach.rows {
    suite = take_suite(edit orders, row, plot.rooms, approach.is_tight)
    if suite.is_anchored() and not suite.orders().any(it => it.kind.use == :essential) {
      complete_suite(edit plot, suite)
    } else {
      suites.push(suite)
    }
  }

  ends = Ends {
    kitchen: take_end(edit orders, edit suites, plot.rooms, :kitchen),
    dining_room: take_end(edit orders, edit suites, plot.rooms, :dining_room),
  }

  has_places = not approach.rows.is_empty()
  shaft = add_dumbwaiter(edit plot, ends, wing_length, previous_shaft, has_places) else {
    if not has_places { fail Fault.bad_shaft }

    // The shaft has to stay in each locked room that it passes through.
    holding = locked.filter(room => previous_shaft?.column_in(room) is not none)
    fail no_space(
      ends.ids() + holding.filter_map(it => it.wish).filter(it => not ends.ids().has(it))
    )
  }

  prop_up(edit plot, edit orders, shaft)

  var aloft = List<(Order, Wing)>()
  for suite in suites {
    (floor, wing) = suite.leaning(approach.guide)
    if floor < plot.storeys() {
      add_suite(edit plot, suite, floor, wing)
    } else {
      aloft.push((suite.orders()[0], wing))
    }
  }

  add_turrets(edit plot, edit orders, aloft, wing_length * 3 / 4)
  loop {
    plan = finish(plot, orders, shaft)

    // A turret that stands on nothing but a fireplace or the shaft is widened, to hold a stair.
    cell = beside_stranded_row(plan, plot.storeys()) else return plan
    nook = plot.filler(cell.floor, 1)
    plot.rooms.push(nook.built_at(cell.floor, cell.column))
    prop_up(edit plot, edit orders, shaft)
  }
}

// Builds the main floors under the turrets, and then puts in the stairs and the fireplaces.
fn finish(take plot: Plot, orders: [Order], shaft: Shaft) -> Plan {
  add_storeys(edit plot, orders, shaft)

  var plan = Plan { rooms: plot.rooms, stairs: main_stairs(plot), shaft }
  add_spiral_stairs(edit plan, plot.storeys(), plot.brief.wishes)
  add_fireplaces(edit plan, plot.brief.wishes)

  // The page lists the rooms in reading order, from the top left.
  plan.rooms.sort_by(room => (-room.floor, room.left))
  plan
}

fn take_end(edit orders: List<Order>, edit suites: List<Suite>, built: [Room], kind: Kind) -> End {
  if built.first_where(it => it.kind == kind) is some(room) { return :built(room) }
  if suites.find_where(it => it.find(kind) is not none) is some(i) {
    return :free(suites.remove(i))
  }

  position = orders.find_where(order => order.kind == kind) else fail Fault.bad_shaft
  :free(Suite.of(orders.remove(position)))
}
