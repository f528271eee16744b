// Stands the residents in their rooms, or puts them to bed.
import ../art/people { colors_of, likeness, sleeper }
import ../household { Resident }
import ../rules/house { House }
import ../rules/plan { Room }
import ../whereabouts { Hour, is_asleep }
import ./diners { Diner, line_up }
import ./figure { Figure, cell_width, edge_x, floor_y }
import ./floor_space { Placed, free_columns }

const elbow_room = 18

// The room's tables and its residents, from the back to the front. People stand behind a table, but
// the children come to dinner in front of it, or its dishes would hide them.
pub fn company_in(
  room: Room,
  house: House,
  residents: [Resident],
  things: [Placed],
  tables: [Figure],
  hour: Hour,
) -> List<Figure> {
  diners = if hour == :dinner and tables.first() is some(dining_table) {
    line_up(residents, room, dining_table.x)
  } else {
    List<Diner>()
  }

  others = residents.filter(resident => not diners.any(it => it.resident == resident))
  (children, adults) = (
    diners.filter(it => it.resident.station == :child),
    diners.filter(it => it.resident.station != :child),
  )
  residents_in(room, house, others, things, hour)
    + adults.map(it => standing_at(it.x, it.resident, room, it.faces_left))
    + tables
    + children.map(it => standing_at(it.x, it.resident, room, it.faces_left))
}

fn standing_at(x: Int, resident: Resident, room: Room, faces_left: Bool) -> Figure {
  Figure {
    marks: likeness(resident),
    x,
    y: floor_y(room.floor),
    palette: colors_of(resident),
    is_flipped: faces_left,
    scale: stature(resident),
    name: resident.role,
  }
}

fn residents_in(
  room: Room,
  house: House,
  residents: [Resident],
  things: [Placed],
  hour: Hour,
) -> List<Figure> {
  free = free_columns(room, house)
  pillows = things.flat_map(pillows_of)
  middle = edge_x(room.left + room.right()) / 2
  var figures = List<Figure>(), standing = List<Int>(), sleepers = 0
  for resident in residents {
    if is_asleep(resident, hour) and pillows.get(sleepers) is some((x, y)) {
      figure = standing_at(x, resident, room, false)
      figures.push(Figure { ..figure, marks: sleeper, y: figure.y + y, scale: 1.0 })
      sleepers += 1
    } else {
      var spots = spots_in(room)
      spots.sort_by(it => (standing.has(it), awkwardness(it, resident, things, standing, free)))
      x = spots[0]
      figures.push(standing_at(x, resident, room, x > middle))
      standing.push(x)
    }
  }

  figures
}

table stature(resident: Resident) -> F64 {
  :daughter or :son           => 0.78
  :little_girl or :little_boy => 0.64
  :grandmother                => 0.92
  else                        => 1.0
}

fn pillows_of(bed: Placed) -> List<(Int, Int)> {
  bed.piece.pillows.map(((x, y)) => (if bed.is_flipped { bed.x - x } else { bed.x + x }, y))
}

// Every spot where someone could stand.
fn spots_in(room: Room) -> List<Int> {
  List.filled_by(edge_x(room.width) / elbow_room - 1, i => edge_x(room.left) + elbow_room * (i + 1))
}

// People gather behind a dining table. Elsewhere they try not to hide the furniture or each other.
fn awkwardness(x: Int, resident: Resident, things: [Placed], others: [Int], free: [Int]) -> Int {
  if resident.station != :creature
      and things.first_where(it => it.piece.is_table) is some(dining_table) {
    return (dining_table.x - x).abs()
  }

  fixtures = [x - 20, x, x + 20].count(side => not free.has(side.floor_div(cell_width)))
  furniture =
    things.filter(it => it.piece.width > 20).sum(it => overlap(x, it.x, it.piece.width / 2 + 8))
  14 * fixtures + furniture + 4 * others.sum(other => overlap(x, other, 44))
}

fn overlap(x: Int, center: Int, reach: Int) -> Int { max(0, reach - (x - center).abs()) }
