// Grows a house from a brief. The same brief always gives the same house.
import ../brief { Brief }
import ../places/fit { fits, is_as_asked }
import ../rules/house { Fault, House, has_clear_ends, inspect }
import ../rules/kinds { Kind }
import ../rules/plan { Plan, Room, Shaft }
import ./dumbwaiter { End, add_dumbwaiter }
import ./fireplaces { add_fireplaces }
import ./orders { Order, orders_for }
import ./plot { Plot }
import ./stairwell { add_stairwell, is_in_the_way, main_stairs }
import ./storeys { add_storeys }
import ./turrets { add_spiral_stairs, add_turrets, beside_stranded_row, prop_up }

pub data BrokenLock {}
pub data CellarUpstairs {}
pub data Misplaced {}

// These aren't rules of every House, since one that was saved before they were made has to open.
pub spec fn is_up_to_date(house: House) -> Bool {
  (every room in house.rooms {
    if room.kind is :crypt | :wine_cellar { room.floor == -1 or room.is_locked }
  }) and (every stair in house.stairs { has_clear_ends(stair, house.rooms, house.shaft) })
}

// The room is just as it was, and the dumbwaiter has neither come into it, left it nor moved in it.
pub spec fn is_kept(room: Room, before: House, after: House) -> Bool {
  after.rooms.has(room)
    and after.shaft.crosses(room) == before.shaft.crosses(room)
    and (if before.shaft.crosses(room) { after.shaft.column == before.shaft.column })
}

// Every locked room is kept, and no other has become locked.
pub spec fn keeps_locks(before: House, after: House) -> Bool {
  (every room in before.rooms {
    if room.is_locked { is_kept(room, before, after) }
  })
    and (every room in after.rooms {
      if room.is_locked { before.rooms.has(room) }
    })
}

pub fn build(brief: Brief) -> House fails Fault | CellarUpstairs | BrokenLock | Misplaced {
  claim if succeeds { is_as_asked(brief.wishes, brief.dials.height, result.rooms) }
  claim if succeeds { is_up_to_date(result) }
  claim if succeeds {
    every room in result.rooms { not room.is_locked }
  }

  grow(brief, [], none)
}

// Builds a new house around the locked rooms of this one.
pub fn rebuild(before: House, brief: Brief) -> House
    fails Fault | CellarUpstairs | BrokenLock | Misplaced {
  claim if succeeds { is_as_asked(brief.wishes, brief.dials.height, result.rooms) }
  claim if succeeds { is_up_to_date(result) and keeps_locks(before, result) }

  locked = before.rooms.filter(room => room.is_locked)
  if locked.is_empty() { return build(brief) }

  grow(brief, locked, before.shaft)
}

fn grow(brief: Brief, locked: [Room], previous_shaft: Shaft?) -> House {
  plan = propose(brief, locked, previous_shaft)
  if not fits(brief.wishes, brief.dials.height, plan.rooms) { fail Misplaced {} }

  approve(plan, locked, previous_shaft)
}

fn approve(take plan: Plan, locked: [Room], previous_shaft: Shaft?) -> House {
  if plan.rooms.any(room => room.kind.is_underground() and room.floor >= 0 and not room.is_locked) {
    fail CellarUpstairs {}
  }

  if plan.rooms.any(room => room.is_locked and not locked.has(room)) { fail BrokenLock {} }
  for room in locked {
    if not plan.rooms.has(room) { fail BrokenLock {} }
    if previous_shaft is some(shaft) and shaft.column_in(room) != plan.shaft.column_in(room) {
      fail BrokenLock {}
    }
  }

  inspect(plan)
}

fn propose(brief: Brief, locked: [Room], previous_shaft: Shaft?) -> Plan {
  var plot = Plot(brief, locked)
  var orders = orders_for(brief, locked)
  if locked.any(room => room.floor < plot.storeys() and is_in_the_way(room)) {
    fail Fault.shared_cell
  }

  add_stairwell(edit plot)

  total_width = orders.sum(order => order.width) + locked.sum(room => room.width)
  wing = total_width / (plot.storeys() + 1) / 2
  kitchen = take_end(edit orders, locked, :kitchen)
  dining_room = take_end(edit orders, locked, :dining_room)
  shaft =
    add_dumbwaiter(edit plot, kitchen, dining_room, wing, previous_shaft) else fail Fault.bad_shaft
  prop_up(edit plot, edit orders, shaft)
  add_turrets(edit plot, edit orders, wing * 3 / 4)
  loop {
    plan = finish(plot, orders, shaft)

    // A turret that stands on nothing but a fireplace or the shaft is widened, to hold a stair.
    cell = beside_stranded_row(plan, plot.storeys()) else return plan
    nook = plot.filler(cell.floor, 1)
    plot.rooms.push(nook.built_at(cell.floor, cell.column))
    prop_up(edit plot, edit orders, shaft)
  }
}

// Builds the main floors under the turrets, and then puts in the stairs and the fireplaces.
fn finish(take plot: Plot, orders: [Order], shaft: Shaft) -> Plan {
  add_storeys(edit plot, orders, shaft)

  var plan = Plan { rooms: plot.rooms, stairs: main_stairs(plot), shaft }
  add_spiral_stairs(edit plan, plot.storeys())
  add_fireplaces(edit plan)

  // The page lists the rooms in reading order, from the top left.
  plan.rooms.sort_by(room => (-room.floor, room.left))
  plan
}

fn take_end(edit orders: List<Order>, locked: [Room], kind: Kind) -> End {
  if locked.first_where(it => it.kind == kind) is some(room) { return :locked(room) }

  position = orders.find_where(order => order.kind == kind) else fail Fault.bad_shaft
  :free(orders.remove(position))
}
