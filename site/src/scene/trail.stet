// The trail of footsteps from the front door to a room.
import ../rules/house { House }
import ../rules/plan { Stair, door_column }
import ./figure { edge_x, floor_y, middle_x }
import ./stairs { climbs_leftward }

const half_flight = 60
const knee_height = 14

// Returns the trail's corners as the `points` of a polyline, in which y goes down.
pub fn trail_to(house: House, position: Size) -> Text {
  rooms = house.routes[position].map(step => house.rooms[step])
  var corners: List<(Int, Int)> = [(middle_x(door_column), 0)]
  for i in 1..rooms.size {
    (from, to) = (rooms[i - 1], rooms[i])
    stair = house.stair_between(from, to) else continue
    for floor in [from.floor, to.floor] { corners.push((end_x(stair, floor), floor)) }
  }

  goal = house.rooms[position]
  corners.push((edge_x(goal.left + goal.right()) / 2, goal.floor))
  corners.map(((x, floor)) => "{x},{-floor_y(floor) - knee_height}").join(" ")
}

// Where the stair meets this floor.
fn end_x(stair: Stair, floor: Int) -> Int {
  middle = middle_x(stair.column)
  if stair.is_spiral { return middle }

  is_foot = floor == stair.floor
  if is_foot == climbs_leftward(stair.floor) { middle + half_flight } else { middle - half_flight }
}
