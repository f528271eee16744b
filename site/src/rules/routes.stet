// Finds the way from the front door to each room.
import ./plan { Room, Stair, door_column, room_at }

// The positions of the rooms that someone walks through, in order.
pub type Route = List<Size>

pub fn are_joined(a: Room, b: Room, stairs: [Stair]) -> Bool {
  // Nobody jumps a gap or skips a floor. Two rooms that are joined share a wall, or else a ceiling
  // with a stair through it.
  claim if result and a.floor == b.floor {
    a.left + a.width == b.left or b.left + b.width == a.left
  }

  claim if result and a.floor != b.floor {
    (a.floor - b.floor).abs() == 1
      and (any stair in stairs {
        stair.floor == min(a.floor, b.floor)
          and max(a.left, b.left) <= stair.column < min(a.left + a.width, b.left + b.width)
      })
  }

  a.is_beside(b) or stairs.any(stair => stair.climbs(a, b) or stair.climbs(b, a))
}

// The route starts at the front door, ends in the goal, and takes only doorways and stairs.
pub spec fn leads_to(route: [Size], goal: Int, rooms: [Room], stairs: [Stair]) -> Bool {
  route.size > 0
    and (every step in route { step < rooms.size })
    and rooms[route[0]].has_cell(0, door_column)
    and route[route.size - 1] == goal
    and (every i in 1..route.size { are_joined(rooms[route[i - 1]], rooms[route[i]], stairs) })
}

// Searches breadth first. A room that can't be reached gets an empty route.
pub fn find_routes(rooms: [Room], stairs: [Stair]) -> List<Route> {
  claim result.size == rooms.size
  claim every i in 0..rooms.size {
    result[i].is_empty() or leads_to(result[i], i, rooms, stairs)
  }

  var routes = List.filled(rooms.size, List<Size>())
  entrance = room_at(rooms, 0, door_column) else return routes
  routes[entrance] = [entrance]
  var queue = Deque<Size>()
  queue.push_back(entrance)
  while queue.pop_front() is some(here) {
    for next in 0..rooms.size {
      if routes[next].is_empty()
          and not routes[here].is_empty()
          and are_joined(rooms[here], rooms[next], stairs) {
        routes[next] = routes[here] + [next]
        queue.push_back(next)
      }
    }
  }

  routes
}
