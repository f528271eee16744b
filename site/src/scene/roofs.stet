// Puts a roof over every stretch of ceiling that has no room on it.
import ../art/marks { Mark, box, disc, line, row, shape, slab }
import ../art/paint { Palette }
import ../brief { Dials }
import ../rules/plan { Room, is_indoors }
import ./figure { Figure, edge_x, floor_y }

// Thatch, then tiles, then slate and then copper, as wealth goes up.
const roofing: [Literal; 6] = ["#cfa95f", "#bf7f55", "#b4604a", "#66708c", "#505c7e", "#5a9c8c"]

// The columns from `left` up to `right`, the first of which is over `room`.
data Stretch { room: Room, left: Int, right: Int }

fn open_stretches(rooms: [Room]) -> List<Stretch> {
  var stretches = List<Stretch>()
  for room in rooms.sorted_by(it => (it.floor, it.left)) {
    for column in room.left..room.right() {
      if is_indoors(rooms, room.floor + 1, column) { continue }
      if stretches.find_where(it => it.room.floor == room.floor and it.right == column) is some(i) {
        stretches[i].right += 1
      } else {
        stretches.push(Stretch { room, left: column, right: column + 1 })
      }
    }
  }

  stretches
}

pub fn roofs(rooms: [Room], dials: Dials) -> List<Figure> {
  palette = Palette { main: roofing[dials.wealth] }
  var figures = List<Figure>()
  for stretch in open_stretches(rooms) {
    Stretch { room, left, right } = stretch
    half = edge_x(right - left) / 2
    slopes_left = not is_indoors(rooms, room.floor + 1, left - 1)
    slopes_right = not is_indoors(rooms, room.floor + 1, right)
    marks = if room.floor > dials.height and slopes_left and slopes_right and half <= 100 {
      turret_cap(room, half + 18)
    } else {
      hipped_roof(half, slopes_left, slopes_right, dials.grandeur)
    }

    figures.push(Figure { marks, x: edge_x(left) + half, y: floor_y(room.floor + 1), palette })
  }

  figures + [Figure { marks: centerpiece(dials.grandeur), y: floor_y(dials.height + 1), palette }]
}

// A side that doesn't slope runs into the wall of a higher room.
fn hipped_roof(half: Int, slopes_left: Bool, slopes_right: Bool, grandeur: Int) -> List<Mark> {
  is_lean_to = half < 50
  height = if is_lean_to { 46 } else { 74 }
  inset = if is_lean_to { 2 * half } else if grandeur >= 3 { 22 } else { 50 }
  (left_eave, left_ridge) = if slopes_left { (-half - 22, inset - half) } else { (-half, -half) }
  (right_eave, right_ridge) = if slopes_right { (half + 22, half - inset) } else { (half, half) }
  outline = "M{left_eave} 0L{left_ridge} {height}H{right_ridge}L{right_eave} 0z"

  var marks: List<Mark> = [shape(:main, outline), shape(:shingles, outline).flat()]
  if grandeur >= 3 and not is_lean_to {
    marks.push(line(:iron, 1.2, row(left_ridge + 4, right_ridge - 4, 10, height, "v11m-3-4h6")))
  }

  if grandeur >= 1 and half >= 75 {
    outermost = (half - 75) / 50 * 50
    marks.push(shape(:white, row(-outermost, outermost, 100, 16, "h14v26h4l-18 15l-18-15h4v-26z")))
    marks.push(shape(:navy, row(-outermost, outermost, 100, 20, "m1 0h8v20h-8zm-2 0h-8v20h8z")))
  }

  marks + [box(if grandeur >= 2 { :white } else { :oak }, left_eave, -1, right_eave - left_eave, 6)]
}

fn turret_cap(room: Room, half: Int) -> List<Mark> {
  if room.kind == :observatory { return star_dome(half - 8) }

  spire = "M{-half} 0Q-22 40 0 128Q22 40 {half} 0z"
  onion = "M{16 - half} 0C{-half - 24} 76-12 72 0 128C12 72 {half + 24} 76 {half - 16} 0z"
  outline = if room.decor.eccentricity >= 3 and room.decor.seed % 2 == 0 { onion } else { spire }
  [
    line(:ink, 1.5, "M0 126v30"),
    shape(:red, "M0 156q14 2 30-7q-16-1-30-7z"),
    shape(:main, outline),
    shape(:shingles, outline).flat(),
    disc(:brass, 0, 128, 4),
    disc(:white, 0, 38, 12),
    disc(:navy, 0, 38, 8),
    slab(:white, 2 * half, -1, 5),
  ]
}

fn star_dome(half: Int) -> List<Mark> {
  [
    shape(:brass, "M10 66l44 54l14-12l-48-52z"),
    shape(:copper, "M49 117l8 9l17-14l-8-9z"),
    shape(:water, "M{-half} 0a{half} 84 0 0 0 {2 * half} 0z"),
    line(:ink, 0.7, "M0 84Q-56 66-56 0M0 84Q-22 66-22 0M0 84Q56 66 56 0"),
    shape(:navy, "M0 84Q12 60 12 0h20Q32 64 0 84z"),
    slab(:white, 2 * half + 12, -1, 6),
  ]
}

// A grand house has a clock over its stairs, and a grander one has a dome behind that.
fn centerpiece(grandeur: Int) -> List<Mark> {
  if grandeur >= 4 { dome + pediment } else if grandeur == 3 { pediment } else { [] }
}

const pediment: List<Mark> = [
  shape(:white, "M-104 0L0 84L104 0z"),
  shape(:cream, "M-82 8L0 73L82 8z"),
  disc(:brass, 0, 35, 20),
  disc(:white, 0, 35, 16),
  line(:ink, 1.6, "M0 47V35l8-4"),
  line(:brass, 2.0, "M-26 28q-12-18-30-12M26 28q12-18 30-12"),
]

const dome: List<Mark> = [
  slab(:white, 92, 0, 96),
  shape(:navy, row(-38, 30, 17, 66, "v18a4 4 0 0 0 8 0v-18z")),
  line(:ink, 1.5, "M0 140v20m-9-6h18"),
  shape(:brass, "M-46 98a46 44 0 0 0 92 0z"),
  line(:ink, 0.6, "M0 142Q-28 130-28 98M0 142V98M0 142Q28 130 28 98"),
  disc(:brass, 0, 145, 4),
  slab(:white, 102, 94, 100),
]
