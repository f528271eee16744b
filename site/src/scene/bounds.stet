import ../rules/plan { Room }
import ./figure { edge_x, floor_y }

pub data Bounds { left: Int, right: Int, bottom: Int, top: Int }

// The smallest box that holds these rooms and the foot of the main stairs.
pub fn Bounds.of(rooms: [Room]) -> Bounds {
  var bounds = Bounds { left: 0, right: 0, bottom: 0, top: 0 }
  for room in rooms {
    bounds.left = min(bounds.left, edge_x(room.left))
    bounds.right = max(bounds.right, edge_x(room.right()))
    bounds.bottom = min(bounds.bottom, floor_y(room.floor))
    bounds.top = max(bounds.top, floor_y(room.floor + 1))
  }

  bounds
}

// What the picture shows, which is the house with its roofs and some garden.
pub fn frame_around(rooms: [Room]) -> Bounds {
  Bounds { left, right, bottom, top } = Bounds.of(rooms)
  Bounds { left: left - 100, right: right + 100, bottom: bottom - 50, top: top + 175 }
}

pub fn Bounds.width(self) -> Int { @right - @left }

pub fn Bounds.height(self) -> Int { @top - @bottom }

pub fn Bounds.view_box(self) -> Text { "{@left} {-@top} {@width()} {@height()}" }
