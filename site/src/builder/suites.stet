// A suite is a row of rooms that has to go up in one piece, in the place that was asked for.
import ../choices/clashes { Clash }
import ../choices/place { Wing }
import ../choices/rows { Row }
import ../rules/kinds { Kind }
import ../rules/plan { Room, all_floors, plot_reach }
import ./floors { least_width }
import ./orders { Order }
import ./plot { Plot }
import ./stairwell

const widest_room = 12

// A room that's already built is locked, or is being left where it was.
pub type Member = built(Room) | free(Order)

pub data Suite { members: List<Member>, floors: List<Int>, wings: List<Wing> }

// For a room that may go anywhere.
pub fn Suite.of(order: Order) -> Suite {
  Suite { members: [:free(order)], floors: all_floors, wings: Wing.all }
}

// If it `is_tight`, its rooms are as narrow as they can be, to leave space for others.
pub fn take_suite(edit orders: List<Order>, row: Row, built: [Room], is_tight: Bool) -> Suite {
  var members = List<Member>()
  for wish in row.wishes {
    if built.first_where(it => it.wish == wish.id) is some(room) {
      members.push(:built(room))
    } else if orders.find_where(it => it.wish == wish.id) is some(i) {
      order = orders.remove(i)
      members.push(
        :free(if is_tight { Order { ..order, width: least_width(order) } } else { order })
      )
    }
  }

  Suite { members, floors: row.floors, wings: row.wings }
}

fn orders_of(members: [Member]) -> List<Order> {
  members.filter_map(member => if member is :free(order) { some(order) } else { none })
}

pub fn Suite.orders(self) -> List<Order> { orders_of(@members) }

// The position and the order of the room of this kind, if that's yet to be built.
pub fn Suite.find(self, kind: Kind) -> (Size, Order)? {
  for i, member in @members {
    if member is :free(order) and order.kind == kind { return (i, order) }
  }

  none
}

pub fn Suite.is_anchored(self) -> Bool { @members.any(member => member is :built(_)) }

// A room that has to reach a built neighbor may be stretched.
pub fn Suite.most_width(self, order: Order) -> Int {
  if @is_anchored() { widest_room } else { order.width }
}

pub fn Suite.width(self) -> Int { @orders().sum(order => order.width) }

pub fn Suite.ids(self) -> List<Int> {
  @members.filter_map(member => match member {
    :built(room) => room.wish
    :free(order) => order.wish
  })
}

// The floor and the wing that the suite would like best, of those that it may have. It goes by the
// middle one of its rooms in `guide`, which is the house that would have grown with no places.
pub fn Suite.leaning(self, guide: [Room]) -> (Int, Wing) {
  rooms = guide.filter(room => room.wish is some(id) and @ids().has(id)).sorted_by(it => it.floor)
  middle = rooms[rooms.size / 2]
  floor = @floors.min_by(it => (it - middle.floor).abs()) else fail no_space(@ids())
  wing = @wings.min_by(it => not it.has(middle)) else fail no_space(@ids())
  (floor, wing)
}

pub fn no_space(ids: [Int]) -> Clash { Clash { reason: :no_space, ids } }

// Builds the suite on a main floor or in the cellar, against the stairs or another room. There's
// always space past the last of those, unless the plot is full.
pub fn add_suite(edit plot: Plot, suite: Suite, floor: Int, favored: Wing) {
  var options = List<(Int, List<Room>)>()
  for wing in suite.wings {
    for room in plot.rooms_on(floor).filter(it => wing.has(it) or it.kind.use == :stairwell) {
      wall = if wing == :left { Int(room.left) } else { room.right() }
      laid = lay_out(suite.members, floor, wall, wing, plot.rooms) else continue
      cost = wall.abs() + awkwardness(suite, laid, plot.rooms) + if wing == favored { 0 } else { 4 }
      options.push((cost, laid))
    }
  }

  (_, best) = options.min_by(option => option.0) else fail no_space(suite.ids())
  plot.rooms.extend(best)
}

// Builds the rest of a suite beside those of its rooms that are already built.
pub fn complete_suite(edit plot: Plot, suite: Suite) {
  for position, member in suite.members {
    :built(anchor) = member else continue
    laid = lay_around(suite, position, anchor, false, plot.rooms)
      else lay_around(suite, position, anchor, true, plot.rooms)
      else fail no_space(suite.ids())
    return plot.rooms.extend(laid)
  }
}

// How much the suite's rooms were squeezed or stretched, and how many slivers they leave beside the
// others.
pub fn awkwardness(suite: Suite, laid: [Room], others: [Room]) -> Int {
  slivers = laid.sum(room => others.count(other => leaves_sliver(room, other)))
  6 * slivers + 5 * (suite.width() - laid.sum(room => room.width)).abs()
}

// Whether the gap between the two is too narrow for a proper room.
fn leaves_sliver(a: Room, b: Room) -> Bool {
  a.floor == b.floor and 0 < max(a.left - b.right(), b.left - a.right()) < 3
}

// The rest of the suite, on each side of `pivot`, which is the room at this position in it.
pub fn lay_around(
  suite: Suite,
  position: Size,
  pivot: Room,
  is_mirrored: Bool,
  rooms: [Room],
) -> List<Room>? {
  before = suite.members[..position].reversed()
  after: List<Member> = suite.members[position + 1..]
  (on_left, on_right) = if is_mirrored { (after, before) } else { (before, after) }
  left = try lay_out(on_left, pivot.floor, pivot.left, :left, rooms)
  left + try lay_out(on_right, pivot.floor, pivot.right(), :right, rooms)
}

// Lines the rooms up from a wall, toward the far end of one wing, and squeezes them if something is
// in the way. Those that come before a built member have to fill the gap up to it.
fn lay_out(members: [Member], floor: Int, wall: Int, toward: Wing, rooms: [Room]) -> List<Room>? {
  count = members.find_where(member => member is :built(_)) else members.size
  space = space_from(wall, floor, toward, rooms)
  var laid = List<Room>(), edge = wall
  for order in try fitted(orders_of(members[..count]), space, count < members.size) {
    left = if toward == :left { edge - order.width } else { edge }
    laid.push(order.built_at(floor, left) catch _ { return none })
    edge = if toward == :left { left } else { left + order.width }
  }

  some(:built(next)) = members.get(count) else return laid
  (near, far) = if toward == :left {
    (next.right(), Int(next.left))
  } else {
    (Int(next.left), next.right())
  }

  if next.floor != floor or near != edge { return none }

  laid + try lay_out(members[count + 1..], floor, far, toward, rooms)
}

// How many columns there are before the next room, the main stairs or the edge of the plot.
fn space_from(wall: Int, floor: Int, toward: Wing, rooms: [Room]) -> Int {
  var obstacles = rooms.filter(it => it.floor == floor).map(it => (Int(it.left), it.right()))
  obstacles.push((stairwell.left, stairwell.right))
  if toward == :left {
    wall - (obstacles.filter(it => it.0 < wall).map(it => it.1).max() else -plot_reach)
  } else {
    (obstacles.filter(it => it.1 > wall).map(it => it.0).min() else plot_reach + 1) - wall
  }
}

fn fitted(take orders: List<Order>, space: Int, has_to_fill: Bool) -> List<Order>? {
  while orders.sum(order => order.width) > space {
    orders[try orders.find_where(order => order.width > least_width(order))].width -= 1
  }

  while has_to_fill and orders.sum(order => order.width) < space {
    narrowest = try orders.map(order => order.width).min()
    if narrowest == widest_room { return none }

    orders[try orders.find_where(order => order.width == narrowest)].width += 1
  }

  orders
}
