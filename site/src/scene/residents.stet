// Stands the residents in their rooms, or puts them to bed.
import ../art/people { colors_of, likeness, sleeper }
import ../household { Resident }
import ../rules/plan { Room }
import ../whereabouts { Hour, is_asleep }
import ./figure { Figure, edge_x, floor_y, middle_x }
import ./floor_space { Placed }

// At this distance, a family of ten just fits into the smallest dining room.
const elbow_room = 18

pub fn residents_in(
  room: Room,
  residents: [Resident],
  things: [Placed],
  hour: Hour,
) -> List<Figure> {
  pillows = things.flat_map(pillows_of)
  middle = edge_x(room.left + room.right()) / 2
  var figures = List<Figure>(), standing = List<Int>(), sleepers = 0
  for resident in residents {
    figure = Figure {
      marks: likeness(resident),
      y: floor_y(room.floor),
      palette: colors_of(resident),
      name: resident.role,
    }

    if is_asleep(resident, hour) and pillows.get(sleepers) is some((x, y)) {
      figures.push(Figure { ..figure, marks: sleeper, x, y: figure.y + y })
      sleepers += 1
    } else {
      x = place_to_stand(room, things, standing)
      figures.push(Figure { ..figure, x, is_flipped: x > middle, scale: stature(resident) })
      standing.push(x)
    }
  }

  figures
}

table stature(resident: Resident) -> F64 {
  :daughter or :son           => 0.78
  :little_girl or :little_boy => 0.64
  :grandmother                => 0.92
  else                        => 1.0
}

fn pillows_of(bed: Placed) -> List<(Int, Int)> {
  bed.piece.pillows.map(((x, y)) => (if bed.is_flipped { bed.x - x } else { bed.x + x }, y))
}

fn place_to_stand(room: Room, things: [Placed], others: [Int]) -> Int {
  count = edge_x(room.width) / elbow_room - 1
  spots = List.filled_by(count, i => edge_x(room.left) + elbow_room * (i + 1))
  spots.sorted_by(x => (others.has(x), awkwardness(x, room, things, others)))[0]
}

// People gather behind a dining table. Elsewhere they try not to hide the furniture or each other.
fn awkwardness(x: Int, room: Room, things: [Placed], others: [Int]) -> Int {
  if things.first_where(it => it.piece.is_table) is some(dining_table) {
    return (dining_table.x - x).abs()
  }

  fire = if room.fireplace is some(column) { overlap(x, middle_x(column), 36) } else { 0 }
  walls = overlap(x, edge_x(room.left), 40) + overlap(x, edge_x(room.right()), 40)
  furniture =
    things.filter(it => it.piece.width > 20).sum(it => overlap(x, it.x, it.piece.width / 2 + 8))
  fire + walls + furniture + 4 * others.sum(other => overlap(x, other, 44))
}

fn overlap(x: Int, center: Int, reach: Int) -> Int { max(0, reach - (x - center).abs()) }
