// The floors and side walls that the cut goes through.
import ../art/marks { Mark, box, disc, line, shape }
import ../rules/plan { Room, is_indoors }
import ./figure { Figure, edge_x, floor_y, in_room, room_height, slab_height }

const door_height = 84

pub fn walls(rooms: [Room]) -> List<Figure> {
  var figures = List<Figure>()
  for room in rooms {
    if not is_indoors(rooms, room.floor, room.left - 1) {
      figures.push(outside_wall(room, true, rooms))
    }

    has_neighbor = is_indoors(rooms, room.floor, room.right())
    figures.push(if has_neighbor { doorway(room) } else { outside_wall(room, false, rooms) })
  }

  figures + rooms.map(floor_and_ceiling)
}

fn floor_and_ceiling(room: Room) -> Figure {
  in_room(
    room,
    [-slab_height, room_height].map(
      y => box(:walnut, -4, y, edge_x(room.width) + 8, slab_height).flat()
    ),
  )
}

// The wall on the room's right, with its door standing open.
fn doorway(room: Room) -> Figure {
  marks: List<Mark> = [
    shape(:oak, "M2 0l13 3v76l-13 3z"),
    line(:walnut, 0.7, "M6 9l6 1v24h-6zM6 47h6v25l-6 1z"),
    disc(:brass, 12, 41, 2),
    box(:cream, -3, 0, 6, door_height),
    box(:walnut, -4, door_height, 8, room_height - door_height).flat(),
    box(:cream, -6, door_height - 2, 12, 4),
  ]
  Figure { marks, x: edge_x(room.right()), y: floor_y(room.floor), name: "a doorway" }
}

// It's drawn as a right wall, and flipped to make a left one.
fn outside_wall(room: Room, is_left: Bool, rooms: [Room]) -> Figure {
  height = room_height + 2 * slab_height
  var marks: List<Mark> = [
    box(
      if room.floor < 0 or room.decor.wealth >= 3 { :stone } else { :brick },
      3,
      -slab_height,
      9,
      height,
    ),
    box(:bricks, 3, -slab_height, 9, height).flat(),
    box(:walnut, -4, 0, 8, room_height).flat(),
  ]

  // A room that juts out rests on a bracket.
  if room.floor > 0
      and not is_indoors(
        rooms,
        room.floor - 1,
        if is_left { room.left } else { room.right() - 1 },
      ) {
    marks.push(shape(:oak, "M8-16Q-30-22-38-66v12Q-34-26-16-16z"))
    marks.push(line(:oak, 3.0, "M-37-17l13-13"))
  }

  x = edge_x(if is_left { room.left } else { room.right() })
  Figure { marks, x, y: floor_y(room.floor), is_flipped: is_left }
}
