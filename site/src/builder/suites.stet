// A suite is a row of rooms that has to go up in one piece, in the place that was asked for.
import ../places/clashes { Clash }
import ../places/place { Wing }
import ../places/rows { Row }
import ../rules/kinds { Kind }
import ../rules/plan { Room, plot_reach, top_floor }
import ./floors { least_width }
import ./orders { Order }
import ./plot { Plot }
import ./stairwell

pub data Suite { orders: List<Order>, floors: List<Int>, wings: List<Wing> }

// For a room that may go anywhere.
pub fn Suite.of(order: Order) -> Suite {
  Suite { orders: [order], floors: List.filled_by(top_floor + 2, i => i - 1), wings: Wing.all }
}

pub fn take_suite(edit orders: List<Order>, row: Row) -> Suite {
  taken = row.wishes.filter_map(
    wish => orders.find_where(order => order.wish == wish.id).map(i => orders.remove(i))
  )
  Suite { orders: taken, floors: row.floors, wings: row.wings }
}

pub fn Suite.find(self, kind: Kind) -> Size? { @orders.find_where(order => order.kind == kind) }

pub fn Suite.width(self) -> Int { @orders.sum(order => order.width) }

pub fn Suite.ids(self) -> List<Int> { @orders.filter_map(order => order.wish) }

// The floor and the wing that the suite would like best, of those that it may have. It goes by the
// middle one of its rooms in `guide`, which is the house that would have grown with no places.
pub fn Suite.leaning(self, guide: [Room]) -> (Int, Wing) {
  rooms = guide.filter(room => room.wish is some(id) and @ids().has(id)).sorted_by(it => it.floor)
  middle = rooms[rooms.size / 2]
  floor = @floors.min_by(it => (it - middle.floor).abs()) else fail no_space(@ids())
  wing = @wings.min_by(it => not it.has(middle)) else fail no_space(@ids())
  (floor, wing)
}

pub fn no_space(ids: [Int]) -> Clash { Clash { reason: :no_space, ids } }

// Builds the suite on a main floor or in the cellar, against the stairs or another room. There's
// always space past the last of those, unless the plot is full.
pub fn add_suite(edit plot: Plot, suite: Suite, floor: Int, wing: Wing) {
  var options = List<(Int, List<Room>)>()
  for side in suite.wings {
    is_leftward = side == :left
    for room in plot.rooms_on(floor).filter(it => side.has(it) or it.kind.use == :stairwell) {
      wall = if is_leftward { Int(room.left) } else { room.right() }
      laid = lay_out(suite.orders, floor, wall, is_leftward, plot.rooms) else continue
      cost = wall.abs() + awkwardness(suite, laid, plot.rooms) + if side == wing { 0 } else { 4 }
      options.push((cost, laid))
    }
  }

  (_, best) = options.min_by(option => option.0) else fail no_space(suite.ids())
  plot.rooms.extend(best)
}

// How much the suite's rooms were squeezed, and how many slivers they leave beside the others.
pub fn awkwardness(suite: Suite, laid: [Room], others: [Room]) -> Int {
  slivers = laid.sum(room => others.count(other => leaves_sliver(room, other)))
  6 * slivers + 5 * (suite.width() - laid.sum(room => room.width))
}

// Whether the gap between the two is too narrow for a proper room.
fn leaves_sliver(a: Room, b: Room) -> Bool {
  a.floor == b.floor and 0 < max(a.left - b.right(), b.left - a.right()) < 3
}

// The rest of the suite, on each side of `pivot`, which is the room at this position in it.
pub fn lay_around(
  suite: Suite,
  position: Size,
  pivot: Room,
  is_mirrored: Bool,
  rooms: [Room],
) -> List<Room>? {
  before = suite.orders[..position].reversed()
  after: List<Order> = suite.orders[position + 1..]
  (on_left, on_right) = if is_mirrored { (after, before) } else { (before, after) }
  left = try lay_out(on_left, pivot.floor, pivot.left, true, rooms)
  left + try lay_out(on_right, pivot.floor, pivot.right(), false, rooms)
}

// Lines the rooms up, going away from a wall, and squeezes them if something is in the way.
fn lay_out(orders: [Order], floor: Int, wall: Int, is_leftward: Bool, rooms: [Room]) -> List<Room>? {
  var laid = List<Room>(), edge = wall
  for order in try fitted(orders, space_from(wall, floor, is_leftward, rooms)) {
    left = if is_leftward { edge - order.width } else { edge }
    laid.push(order.built_at(floor, left) catch _ { return none })
    edge = if is_leftward { left } else { left + order.width }
  }

  laid
}

// How many columns there are before the next room, the main stairs or the edge of the plot.
fn space_from(wall: Int, floor: Int, is_leftward: Bool, rooms: [Room]) -> Int {
  var obstacles = rooms.filter(it => it.floor == floor).map(it => (Int(it.left), it.right()))
  obstacles.push((stairwell.left, stairwell.right))
  if is_leftward {
    wall - (obstacles.filter(it => it.0 < wall).map(it => it.1).max() else -plot_reach)
  } else {
    (obstacles.filter(it => it.1 > wall).map(it => it.0).min() else plot_reach + 1) - wall
  }
}

fn fitted(orders: [Order], space: Int) -> List<Order>? {
  if orders.sum(least_width) > space { return none }

  var fitting: List<Order> = orders
  while fitting.sum(order => order.width) > space {
    i = try fitting.find_last_where(order => order.width > least_width(order))
    fitting[i].width -= 1
  }

  fitting
}
