// A scene is a list of figures, from the back to the front. This has their measurements too.
import ../art/marks { Mark }
import ../art/paint { Palette }
import ../rules/plan { Room }

pub const cell_width = 50
pub const storey_height = 134
pub const slab_height = 16
pub const room_height = storey_height - slab_height

// A drawing in its place. One that has a `name` is listed in the description of its room.
pub data Figure {
  marks: List<Mark>,
  x: Int = 0,
  y: Int = 0,
  palette: Palette = Palette {},
  is_flipped: Bool = false,
  scale: F64 = 1.0,
  name: Text? = none,
  travel: Int? = none,  // How far its marks rise when they're hoisted.
}

pub fn edge_x(column: Int) -> Int { column * cell_width }

pub fn middle_x(column: Int) -> Int { edge_x(column) + cell_width / 2 }

pub fn floor_y(floor: Int) -> Int { floor * storey_height }

// A figure whose origin is the room's bottom left corner.
pub fn in_room(room: Room, take marks: List<Mark>, palette: Palette = Palette {}) -> Figure {
  Figure { marks, x: edge_x(room.left), y: floor_y(room.floor), palette }
}

// A figure whose origin is the middle of a cell's floor.
pub fn in_cell(floor: Int, column: Int, take marks: List<Mark>, name: Text? = none) -> Figure {
  Figure { marks, x: middle_x(column), y: floor_y(floor), name }
}
