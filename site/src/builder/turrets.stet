// Turrets stand on the top floor, away from the main stairs, so they have spiral stairs of their
// own.
import ../brief { Wish }
import ../choices/place { Wing }
import ../rules/kinds { Kind }
import ../rules/plan { Column, Plan, Room, Shaft, Stair, is_indoors, room_at, top_floor }
import ./clearance { admits_stair, leaves_space }
import ./orders { Order }
import ./plot { Plot }
import ./stairwell

const widest_turret = 4
const most_rooms_in_one = 2
const tallest_turret = 3

// Moves the loftiest orders into one or two turrets, near the ends of wings of this length. There's
// a room for each level of eccentricity, if the house can spare that many. Those that
// were `asked` for go up whatever the level, and count toward it.
pub fn add_turrets(
  edit plot: Plot,
  edit orders: List<Order>,
  asked: [(Order, Wing)],
  wing_length: Int,
) {
  standing = plot.rooms.count(room => room.floor >= plot.storeys()) + asked.size
  wanted = min(plot.brief.dials.eccentricity - standing, (orders.size + 1) / 3)
  var chosen = List<Order>()
  while chosen.size < wanted {
    next = find_loftiest(orders, kind => kind.width <= widest_turret) else break
    chosen.insert(0, orders.remove(next))
  }

  first_wing: Wing = if plot.rng.chance(0.5) { :left } else { :right }
  split = if chosen.size > most_rooms_in_one { chosen.size / 2 } else { 0 }
  for wing in Wing.all.sorted_by(it => it != first_wing) {
    share = if wing == first_wing { chosen[split..] } else { chosen[..split] }
    stack = asked.filter(it => it.1 == wing).map(it => it.0) + share
    for turret in stack.sorted_by(order => order.loft).chunks(tallest_turret) {
      add_turret(edit plot, turret, wing, wing_length)
    }
  }
}

// The position of the loftiest order that fits, of those that may go in a turret.
fn find_loftiest(orders: [Order], fits: fn(Kind) -> Bool) -> Size? {
  orders.find_last_where(order => not order.kind.is_underground() and fits(order.kind))
}

// A turret that leans needs its full width, since its stairs can't keep to one wall.
fn add_turret(edit plot: Plot, orders: [Order], wing: Wing, wing_length: Int) {
  is_slim = plot.overhang() == 0 and orders.all(order => order.kind.width < widest_turret)
  width = if is_slim { widest_turret - 1 } else { widest_turret }
  var distance = max(0, wing_length - width)
  while not is_clear(plot, left_at(distance, width, wing), width) { distance += 1 }
  for i, order in orders {
    left = left_at(distance + i % 2 * plot.overhang(), width, wing)
    plot.rooms.push(Order { ..order, width }.built_at(plot.storeys() + i, left))
  }
}

// The first column of a room that's this far from the stairwell.
fn left_at(distance: Int, width: Int, wing: Wing) -> Int {
  if wing == :left { stairwell.left - distance - width } else { stairwell.right + distance }
}

// A turret needs two columns on each side, to lean into and for its eaves.
fn is_clear(plot: Plot, left: Int, width: Int) -> Bool {
  plot.rooms.all(
    room => room.floor < plot.storeys() or room.right() <= left - 2 or left + width + 2 <= room.left
  )
}

// A locked room may be higher than the main floors now go. This builds a turret up to it.
pub fn prop_up(edit plot: Plot, edit orders: List<Order>, shaft: Shaft) {
  for floor in reverse plot.storeys()..top_floor {
    for above in plot.rooms_on(floor + 1) {
      for (left, width) in gaps_under(above, plot.rooms) {
        may_jut = width == 1
          and above.width >= 3
          and left != shaft.column
          and (left == above.left or left == above.right() - 1)
        if may_jut { continue }

        suitable = find_loftiest(orders, kind => width >= 3 and (kind.width - width).abs() <= 1)
        prop = if suitable is some(i) { orders.remove(i) } else { plot.filler(floor, width) }
        plot.rooms.push(Order { ..prop, width }.built_at(floor, left))
      }
    }
  }
}

// The first column and the width of each stretch of thin air under a room.
fn gaps_under(room: Room, rooms: [Room]) -> List<(Int, Int)> {
  var gaps = List<(Int, Int)>(), start: Int = room.left
  for column in room.left..=room.right() {
    if column == room.right() or is_indoors(rooms, room.floor - 1, column) {
      if column > start { gaps.push((start, column - start)) }
      start = column + 1
    }
  }

  gaps
}

// Joins each room above the main floors to the one below it, if they have a place for a stair.
pub fn add_spiral_stairs(edit plan: Plan, storeys: Int, wishes: [Wish]) {
  for room in plan.rooms.filter(it => it.floor >= storeys) {
    var options = List<(Int, Stair)>()
    for column in room.left..room.right() {
      below = plan.rooms[room_at(plan.rooms, room.floor - 1, column) else continue]
      if not [room, below].all(it => admits_stair(column, it, plan, wishes)) { continue }

      cost = nuisance(column, room, plan) + nuisance(column, below, plan)
      options.push((cost, Stair { floor: below.floor, column, is_spiral: true }))
    }

    if options.min_by(option => option.0) is some((_, stair)) { add_stair(edit plan, stair) }
  }
}

// A locked room's furniture doesn't make way, so a new stair there has to go behind it.
fn add_stair(edit plan: Plan, stair: Stair) {
  plan.stairs.push(stair)
  for edit room in plan.rooms {
    if stair.touches(room) and not room.is_locked { room.aisles.push(stair.column) }
  }
}

// How much a stair in this column would be in the room's way.
fn nuisance(column: Column, room: Room, plan: Plan) -> Int {
  if room.aisles.has(column) { return 0 }
  if plan.stairs.any(stair => stair.column == column and stair.touches(room)) { return 1 }
  if room.is_locked { return 60 }
  if not leaves_space(column, room, plan) { return 30 }

  if column == room.left or column == room.right() - 1 { 2 } else { 4 }
}

// A cell of the grid.
pub data Cell { floor: Int, column: Int }

// Finds a row of turret rooms that has no stair down, and gives the cell past its outer end.
pub fn beside_stranded_row(plan: Plan, storeys: Int) -> Cell? {
  for room in plan.rooms.filter(it => it.floor >= storeys) {
    var left: Int = room.left, right = room.right()
    while is_indoors(plan.rooms, room.floor, left - 1) { left -= 1 }
    while is_indoors(plan.rooms, room.floor, right) { right += 1 }
    if not plan.stairs.any(it => it.floor == room.floor - 1 and left <= it.column < right) {
      return Cell { floor: room.floor, column: if left < 0 { left - 1 } else { right } }
    }
  }

  none
}
