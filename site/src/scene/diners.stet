// Lines the family up for dinner, so that every face shows.
import ../household { Resident }
import ../rules/plan { Room }
import ./figure { edge_x }
import ./floor_space { wall_margin }

pub data Diner { resident: Resident, x: Int, faces_left: Bool }

// From left to right, with the space that each one needs behind them and ahead of them. The
// girl's balloon floats over her brother, where it hides nobody.
const places_at_table: [(Resident, Int, Int); 10] = [
  (:little_girl, 9, 16),
  (:little_boy, 7, 13),
  (:grandfather, 10, 19),
  (:daughter, 11, 16),
  (:husband, 10, 26),
  (:lady, 14, 23),
  (:son, 10, 18),
  (:grandmother, 13, 17),
  (:uncle, 10, 19),
  (:aunt, 15, 21),
]

// They face the middle of their line, which is as near to the table as the walls allow. If the room
// is too narrow they close ranks, so the result has the outermost first, to be drawn behind.
pub fn line_up(residents: [Resident], room: Room, table_x: Int) -> List<Diner> {
  line = places_at_table.filter(it => residents.has(it.0))
  (left, right) = (edge_x(room.left) + wall_margin, edge_x(room.right()) - wall_margin)
  breadth = line.sum(((_, behind, ahead)) => behind + ahead)
  length = min(breadth * 5 / 4, right - left)
  start = (table_x - length / 2).clamp(left, right - length)
  var diners = List<Diner>(), passed = 0
  for i, (resident, behind, ahead) in line {
    faces_left = 2 * i >= line.size
    along = passed + if faces_left { ahead } else { behind }
    diners.push(Diner { resident, x: start + along * length / breadth, faces_left })
    passed += behind + ahead
  }

  diners.sorted_by(diner => -(diner.x - start - length / 2).abs())
}
