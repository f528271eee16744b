// Shares the rooms out among the cellar and the main floors, and gives each floor its outline.
import ../rules/plan { Shaft }
import ./floors { fill_floor }
import ./orders { Order }
import ./plot { Plot }
import ./stairwell

// The columns from `left` up to `right`.
data Reach { left: Int, right: Int }

fn Reach.include(edit self, left: Int, right: Int) {
  @left = min(@left, left)
  @right = max(@right, right)
}

// The orders have to be sorted, lowest first.
pub fn add_storeys(edit plot: Plot, take orders: List<Order>, shaft: Shaft) {
  var waiting = orders
  cellar = take_cellar(plot, edit waiting)
  upstairs = share_out(plot, waiting)

  // Each floor has to hold up the one above, and the ground floor has to cover the cellar too. So
  // the house is built from both ends toward the ground.
  add_storey(edit plot, -1, cellar, shaft)
  for floor in reverse 0..upstairs.size { add_storey(edit plot, floor, upstairs[floor], shaft) }
}

fn total_width(orders: [Order]) -> Int { orders.sum(order => order.width) }

// The columns of this floor that are already built on, apart from the stairwell's.
fn built_width(plot: Plot, floor: Int) -> Int {
  plot.rooms_on(floor).filter(room => room.kind.use != :stairwell).sum(room => room.width)
}

fn take_cellar(plot: Plot, edit waiting: List<Order>) -> List<Order> {
  share = (total_width(waiting) + 10) / (plot.storeys() + 1) - built_width(plot, -1)
  var cellar = List<Order>()
  loop {
    has_space = total_width(cellar) < share
    next = waiting.find_where(it => it.kind.is_underground() or (has_space and it.kind.loft == 0))
      else break
    cellar.push(waiting.remove(next))
  }

  cellar
}

// A sensible house has floors of one size, and an eccentric one narrows as it goes up.
fn weight(plot: Plot, floor: Int) -> Int { 40 - floor * plot.brief.dials.eccentricity }

fn share_out(plot: Plot, orders: [Order]) -> List<List<Order>> {
  var floors = List<List<Order>>(), next = 0
  for floor in 0..plot.storeys() {
    var width_left = total_width(orders[next..]), weight_left = 0
    for higher in floor..plot.storeys() {
      width_left += built_width(plot, higher)
      weight_left += weight(plot, higher)
    }

    share = width_left * weight(plot, floor) / weight_left - built_width(plot, floor)
    first = next
    while next < orders.size
        and total_width(orders[first..next]) + orders[next].width / 2 <= share {
      next += 1
    }

    floors.push(orders[first..next])
  }

  floors
}

fn add_storey(edit plot: Plot, floor: Int, orders: [Order], shaft: Shaft) {
  var reach = needed_reach(plot, floor, shaft)
  wanted = stairwell.right - stairwell.left + max(3, built_width(plot, floor) + total_width(orders))

  // The rooms can be squeezed by a column or two, which keeps the outside walls in line.
  while wanted - (reach.right - reach.left) >= 3 {
    missing = wanted - (reach.right - reach.left)
    step = if missing < 6 { missing } else { min(4, missing / 2) }
    whim = plot.brief.dials.eccentricity * 2
    if reach.left + reach.right + plot.rng.between(-whim, whim) + shaft_pull(shaft) > 0 {
      reach.left -= step
    } else {
      reach.right += step
    }
  }

  fill_floor(edit plot, floor, reach.left, reach.right, orders)
}

// When the wings are even, the house grows on the dumbwaiter's side first.
fn shaft_pull(shaft: Shaft) -> Int {
  if shaft.column < 0 { 1 } else { 0 }
}

fn needed_reach(plot: Plot, floor: Int, shaft: Shaft) -> Reach {
  var reach = Reach { left: stairwell.left, right: stairwell.right }
  if shaft.bottom() <= floor <= shaft.top() { reach.include(shaft.column, shaft.column + 1) }
  for room in plot.rooms {
    if room.floor == floor or (floor == 0 and room.floor == -1) {
      reach.include(room.left, room.right())
    } else if floor >= 0 and room.floor == floor + 1 {
      jut = if room.width >= 3 { plot.overhang() } else { 0 }
      reach.include(room.left + jut, room.right() - jut)
    }
  }

  reach
}
