// How each hour lights the scene.
import random
import ../art/marks { Mark, box, disc, line, shape, slab }
import ../art/paint { Palette }
import ../rules/plan { Room }
import ../whereabouts { Hour }
import ./bounds { Bounds }
import ./figure { Figure, edge_x, in_room, middle_x, room_height }
import ./grounds { horizon }

// `outdoors` and `indoors` are translucent colors to lay over what has been drawn there.
pub data Lighting { sky: Literal, outdoors: Literal, indoors: Literal }

pub table lighting_at(hour: Hour) -> Lighting {
  :afternoon => Lighting { sky: "#c5e2e6", outdoors: "none", indoors: "none" }
  :dinner    => Lighting { sky: "#ffd09a", outdoors: "#6a2a5538", indoors: "#ffb03014" }
  :midnight  => Lighting { sky: "#27376e", outdoors: "#0e163c85", indoors: "#101c7838" }
}

pub fn shade_outdoors(lighting: Lighting) -> Figure {
  Figure {
    marks: [slab(:main, 2 * horizon, -horizon, horizon).flat()],
    palette: Palette { main: lighting.outdoors },
  }
}

// At night, a fire shines through the shade.
pub fn shade_room(room: Room, hour: Hour) -> Figure {
  var marks: List<Mark> = [box(:main, 0, 0, edge_x(room.width), room_height).flat()]
  if hour == :midnight and room.fireplace is some(column) {
    marks.push(disc(:glow, middle_x(column - room.left), 16, 34).flat())
  }

  in_room(room, marks, Palette { main: lighting_at(hour).indoors })
}

pub fn stars(frame: Bounds) -> Figure {
  var rng = random.new(1), points = ""
  for _ in 0..260 {
    points.add(
      "M{rng.between(frame.left - 700, frame.right + 700)} {rng.between(140, frame.top + 700)}h0"
    )
  }

  Figure { marks: [line(:white, 3.5, points)] }
}

// It hangs in a corner of the frame, where no roof reaches.
pub fn moon(frame: Bounds) -> Figure {
  crescent = shape(:light, "M6 24a25 25 0 1 1 14-40a21 21 0 0 0-14 40z").flat()
  Figure { marks: [disc(:glow, 0, 0, 50).flat(), crescent], x: frame.left + 52, y: frame.top - 52 }
}
