// The main stairs, which climb the middle of the house from the cellar to the top floor.
import ../rules/kinds { Kind }
import ../rules/plan { Room, Stair, door_column }
import ./orders { Order, order_for }
import ./plot { Plot }

pub const left = door_column
pub const right = left + Kind.hall.width

// Nothing may stand over the stairwell even above the roof, since it could be locked there when the
// house grows taller.
pub fn is_in_the_way(room: Room) -> Bool { room.left < right and left < room.right() }

pub fn add_stairwell(edit plot: Plot) {
  for floor in -1..plot.storeys() {
    kind: Kind = if floor < 0 { :cellar_stairs } else if floor == 0 { :hall } else { :landing }
    order = Order { ..order_for(kind, floor, plot.brief), width: right - left }
    plot.rooms.push(order.built_at(floor, left))
  }
}

pub fn main_stairs(plot: Plot) -> List<Stair> {
  List.filled_by(plot.storeys(), i => Stair { floor: i - 1, column: 0 })
}
