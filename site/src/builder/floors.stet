// Fills one floor with an unbroken row of rooms, around those that are already there.
import ./orders { Order }
import ./plot { Plot }

// A gap at either end of the floor can grow outward, but one between two rooms can't.
type Position = left_end | between | right_end

data Gap { left: Int, right: Int, position: Position, orders: List<Order> = [] }

fn Gap.spare(self) -> Int { @right - @left - @orders.sum(order => order.width) }

fn Gap.can_take(self, order: Order) -> Bool {
  @position != :between or @orders.sum(least_width) + least_width(order) <= @right - @left
}

pub fn least_width(order: Order) -> Int { max(3, order.kind.width - 1) }

fn most_width(order: Order) -> Int { order.kind.width + 2 }

// Afterward the floor has all of the orders, and reaches at least from `left` to `right`. It has to
// have a room on it to begin with.
pub fn fill_floor(edit plot: Plot, floor: Int, left: Int, right: Int, orders: [Order]) {
  var gaps = gaps_on(plot, floor, left, right)
  plot.rng.shuffle(edit gaps)
  for order in orders.sorted_by(order => -order.width) {
    gaps.sort_by(gap => (not gap.can_take(order), -gap.spare()))
    gaps[0].orders.push(order)
  }

  for edit gap in gaps {
    squeeze(edit gap)
    pad(edit plot, floor, edit gap)
    plot.rng.shuffle(edit gap.orders)
    var column = if gap.position == :left_end { gap.left + gap.spare() } else { gap.left }
    for order in gap.orders {
      plot.rooms.push(order.built_at(floor, column))
      column += order.width
    }
  }
}

fn gaps_on(plot: Plot, floor: Int, left: Int, right: Int) -> List<Gap> {
  rooms = plot.rooms_on(floor)
  start = rooms[0].left
  end = rooms[rooms.size - 1].right()
  var gaps: List<Gap> = [
    Gap { left: min(left, start), right: start, position: :left_end },
    Gap { left: end, right: max(right, end), position: :right_end },
  ]
  for i in 1..rooms.size {
    gaps.push(Gap { left: rooms[i - 1].right(), right: rooms[i].left, position: :between })
  }

  gaps
}

// Narrows the rooms until they fit, or can get no narrower.
fn squeeze(edit gap: Gap) {
  while gap.spare() < 0 {
    gap.orders.sort_by(order => least_width(order) - order.width)
    edit roomiest = gap.orders[0]
    if roomiest.width <= least_width(roomiest) { return }
    roomiest.width -= 1
  }
}

// Widens the rooms to take up a column or two, and adds fillers for any more than that.
fn pad(edit plot: Plot, floor: Int, edit gap: Gap) {
  while gap.spare() > 0 {
    spare = gap.spare()
    gap.orders.sort_by(order => order.width - most_width(order))
    if spare < 3 and gap.orders.any(order => order.width < most_width(order)) {
      gap.orders[0].width += 1
    } else {
      gap.orders.push(plot.filler(floor, if spare <= 5 { spare } else { min(spare - 3, 5) }))
    }
  }
}
