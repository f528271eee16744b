// How each hour lights the scene.
import random
import ../art/marks { box, disc, line, shape, slab }
import ../art/paint { Palette }
import ../rules/plan { Room }
import ../whereabouts { Hour }
import ./bounds { Bounds }
import ./figure { Figure, edge_x, in_room, room_height }
import ./grounds { horizon }

// `outdoors` and `indoors` are translucent colors to lay over what has been drawn there.
pub data Lighting { sky: Literal, outdoors: Literal, indoors: Literal }

pub table lighting_at(hour: Hour) -> Lighting {
  :afternoon => Lighting { sky: "#c5e2e6", outdoors: "none", indoors: "none" }
  :dinner    => Lighting { sky: "#ffc08f", outdoors: "#6a2a5538", indoors: "#ffb03014" }
  :midnight  => Lighting { sky: "#27376e", outdoors: "#0e163c85", indoors: "#16205a52" }
}

pub fn shade_outdoors(lighting: Lighting) -> Figure {
  Figure {
    marks: [slab(:main, 2 * horizon, -horizon, horizon).flat()],
    palette: Palette { main: lighting.outdoors },
  }
}

pub fn shade_room(room: Room, lighting: Lighting) -> Figure {
  in_room(room, [box(:main, 0, 0, edge_x(room.width), room_height).flat()], Palette {
    main: lighting.indoors,
  })
}

pub fn stars(frame: Bounds) -> Figure {
  var rng = random.new(1), points = ""
  for _ in 0..260 {
    points.add(
      "M{rng.between(frame.left - 700, frame.right + 700)} {rng.between(140, frame.top + 700)}h0"
    )
  }

  Figure { marks: [line(:white, 3.5, points)] }
}

// It hangs in a corner of the frame, where no roof reaches.
pub fn moon(frame: Bounds) -> Figure {
  crescent = shape(:light, "M6 24a25 25 0 1 1 14-40a21 21 0 0 0-14 40z").flat()
  Figure { marks: [disc(:glow, 0, 0, 50).flat(), crescent], x: frame.left + 52, y: frame.top - 52 }
}
