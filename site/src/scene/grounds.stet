// The sky, the garden, and what's buried under it.
import random
import ../art/marks { Mark, box, disc, line, oval, row, shape, slab }
import ../art/paint { Palette }
import ../rules/plan { Room }
import ./bounds { Bounds, frame_around }
import ./figure { Figure }

// The landscape runs this far from the house, to fill a window of any shape.
pub const horizon = 24_000
const lawn = -8

pub fn landscape(rooms: [Room], sky: Literal) -> List<Figure> {
  frame = frame_around(rooms)
  backdrop: List<Mark> = [
    slab(:sky, 2 * horizon, lawn, horizon),
    shape(:hills, row(frame.left - 1800, frame.right + 1200, 620, lawn, "q420 250 900 0z")),
    slab(:earth, 2 * horizon, -horizon, lawn),
    slab(:grass, 2 * horizon, lawn - 9, lawn + 2),
    slab(:shadow, 2 * horizon, -horizon, -96),
  ]
  var figures: List<Figure> = [
    Figure { marks: backdrop.map(mark => mark.flat()), palette: Palette { sky } },
  ]
  var rng = random.new(4)
  for x in frame.left - 700..frame.right + 700 by 290 {
    altitude = frame.top - rng.between(70, frame.top / 2)
    figures.push(Figure { marks: cloud, x, y: altitude, scale: 0.8 + rng.float() })
    figures.push(Figure { marks: pebbles, x, y: -rng.between(50, 130) })
  }

  figures
}

pub fn garden(rooms: [Room], grandeur: Int) -> List<Figure> {
  ground_floor = Bounds.of(rooms.filter(room => room.floor == 0))
  cellar = Bounds.of(rooms.filter(room => room.floor < 0))
  ornament = if grandeur >= 3 { fountain } else { fence }
  [
    Figure { marks: tree, x: ground_floor.left - 84, y: lawn },
    Figure { marks: tree, x: ground_floor.right + 200, y: lawn, scale: 0.75, is_flipped: true },
    Figure { marks: ornament, x: ground_floor.right + 56, y: lawn },
    Figure { marks: burrow, x: cellar.left - 76, y: -84 },
    Figure { marks: fossil, x: cellar.right + 56, y: -120, scale: 0.8 },
  ]
}

const cloud: List<Mark> = [
  shape(:haze, "M-50 0a13 13 0 0 0 12 18a20 20 0 0 0 36 8a17 17 0 0 0 30-9a12 12 0 0 0 18-17z")
    .flat(),
]

const pebbles: List<Mark> = [
  oval(:shadow, 0, 0, 11, 6).flat(),
  oval(:shadow, 20, -9, 6, 4).flat(),
  oval(:shadow, 130, 16, 8, 5).flat(),
]

const tree: List<Mark> = [
  shape(:oak, "M-14 0q9 30 5 84l-20 30l7 3l22-22l17 26l7-4l-16-34q-3-54 8-83z"),
  line(:ink, 1.0, "M-44 112V26M-26 112V26"),
  box(:pine, -48, 23, 26, 4),
  shape(
    :leaf,
    "M-46 104a24 24 0 0 0-10 44a30 30 0 0 0 36 36a30 30 0 0 0 50-6a28 28 0 0 0 26-40"
      + "a22 22 0 0 0-24-32a34 20 0 0 0-40-2a30 20 0 0 0-38 0z",
  ),
  line(:forest, 1.5, "M-38 140q8-10 18-4M4 164q10-9 20-2M14 126q10-8 20 0"),
  line(:red, 6.0, "M-30 122h0M-14 160h0M0 134h0M36 148h0M12 182h0"),
]

const fountain: List<Mark> = [
  line(:white, 2.0, "M0 48C0 84-28 80-30 16M0 48C0 84 28 80 30 16").moving(:rise),
  shape(:stone, "M-7 14l4 22q-14 2-15 11h36q-1-9-15-11l4-22z"),
  shape(:stone, "M-30 0l-4 16h68l-4-16z"),
]

const fence: List<Mark> = [
  slab(:white, 100, 16, 20),
  shape(:white, row(-46, 44, 12, 0, "v28l3 5l3-5v-28z")),
  line(:forest, 1.5, "M-26 0v40M-2 0v48M22 0v38"),
  line(:pink, 8.0, "M-26 40h0M-2 48h0M-2 38h0M22 38h0"),
]

const burrow: List<Mark> = [
  line(:walnut, 15.0, "M-10 12Q-46 22-52 58"),
  oval(:walnut, 0, 12, 30, 17).flat(),
  disc(:white, -12, 5, 3),
  oval(:stone, -1, 6, 11, 8),
  shape(:stone, "M7 14q-8 12-3 13q4-2 6-12q0 12 4 11q2-4-1-12z"),
  oval(:stone, 11, 11, 7, 5),
  line(:ink, 1.6, "M13 12h0"),
]

const fossil: List<Mark> = [
  line(:stone, 2.5, "M-48 14Q-22 8-8 26T26 38M-14 20l-5-12l6-9h6M8 34l4-10h5"),
  line(:stone, 1.8, "M-8 26l6-12M-3 30l6-13M3 33l4-12M-24 14v5M-32 13v5M-40 13v4"),
  shape(:stone, "M22 34q-2 14 10 13l16-5v-5l-14-1l12-5l-2-3z").flat(),
  disc(:earth, 30, 42, 2).flat(),
]
