// Grows a house from a brief. The same brief always gives the same house.
import ../brief { Brief }
import ../rules/house { Fault, House, inspect }
import ../rules/kinds { Kind }
import ../rules/plan { Plan }
import ./dumbwaiter { add_dumbwaiter }
import ./fireplaces { add_fireplaces }
import ./orders { Order, orders_for }
import ./plot { Plot }
import ./stairwell { add_stairwell, main_stairs }
import ./storeys { add_storeys }
import ./turrets { add_spiral_stairs, add_turrets }

pub fn build(brief: Brief) -> House fails Fault {
  var plot = Plot(brief, [])
  var orders = orders_for(brief, [])
  add_stairwell(edit plot)

  wing = orders.sum(order => order.width) / (plot.storeys() + 1) / 2
  kitchen = take_order(edit orders, :kitchen)
  dining_room = take_order(edit orders, :dining_room)
  shaft = add_dumbwaiter(edit plot, kitchen, dining_room, wing)
  add_turrets(edit plot, edit orders, wing * 3 / 4)
  add_storeys(edit plot, orders, shaft)

  var plan = Plan { rooms: plot.rooms, stairs: main_stairs(plot), shaft }
  add_spiral_stairs(edit plan, plot.storeys())
  add_fireplaces(edit plan)

  // The page lists the rooms in reading order, from the top left.
  plan.rooms.sort_by(room => (-room.floor, room.left))
  inspect(plan)
}

fn take_order(edit orders: List<Order>, kind: Kind) -> Order {
  orders.remove(orders.find_where(order => order.kind == kind) else panic("every brief lists one"))
}
