// Furniture for the rooms where people pursue their hobbies.
import ./marks { box, disc, line, oval, row, shape, slab }
import ./piece { Piece }

pub const lemon_tree = Piece {
  name: "a lemon tree",
  width: 44,
  is_tall: true,
  marks: [
    line(:oak, 3.5, "M0 18v34"),
    shape(
      :leaf,
      "M-14 48a12 12 0 0 0-6 22a13 13 0 0 0 20 13a13 13 0 0 0 20-13a12 12 0 0 0-6-22q-14-9-28 0z",
    ),
    line(:light, 5.0, "M-13 58v1M-8 73v1M3 54v1M9 72v1M15 60v1"),
    slab(:white, 24, 0, 20),
    line(:stone, 1.2, "M-9 3L9 17M9 3L-9 17"),
  ],
}

pub const flower_bench = Piece {
  name: "pots of geraniums",
  width: 50,
  marks: [
    line(:forest, 2.4, "M-22 1v18h44V1"),
    shape(:leaf, row(-16, 16, 16, 30, "q-12 4-8 12q6-1 8-7v12v-12q2 6 8 7q4-8-8-12")),
    line(:red, 9.0, "M-16 48h0M16 47h0"),
    line(:pink, 10.0, "M0 50h0"),
    shape(:copper, row(-20, 12, 16, 20, "l-2 11h12l-2-11z")),
  ],
}

pub const telescope = Piece {
  name: "a brass telescope",
  width: 62,
  is_tall: true,
  marks: [
    line(:pine, 3.0, "M-16 1L0 46L16 1M0 46V1"),
    shape(:copper, "M-29 30l-3 4l12 10l4-5z"),
    shape(:brass, "M-18 35l-6 7l42 43l11-12z"),
    shape(:copper, "M25 67L12 81l7 7l13-14z"),
    disc(:iron, 0, 54, 4),
  ],
}

pub const orrery = Piece {
  name: "an orrery",
  width: 32,
  marks: [
    shape(:wood, "M-10 0l7 5v16l-8 4h22l-8-4V5l7-5z"),
    line(:brass, 1.3, "M0 25v18M0 29h-13v14M0 33h12v14"),
    disc(:light, 0, 47, 6),
    disc(:water, -13, 45, 3),
    disc(:red, 12, 49, 3),
  ],
}

pub const easel = Piece {
  name: "a painting on an easel",
  width: 44,
  is_tall: true,
  marks: [
    line(:walnut, 2.5, "M-15 1L0 78L15 1M-21 29h42"),
    slab(:white, 40, 31, 66),
    shape(:water, "M-18 64h28l-6-9l8-12h-30z").flat(),
    shape(:leaf, "M-18 33v12q12 8 28-3L4 33z").flat(),
    disc(:flame, -8, 56, 4).flat(),
  ],
}

pub const canvases = Piece {
  name: "stacked canvases",
  width: 34,
  marks: [
    box(:blue, -16, 0, 26, 42),
    box(:pink, -8, 0, 25, 32),
    box(:cream, -13, 0, 22, 22),
    line(:oak, 2.0, "M-11 2H7v18h-18zM-2 2v18"),
  ],
}

pub const apparatus = Piece {
  name: "bubbling flasks",
  width: 72,
  is_tall: true,
  marks: [
    shape(:wood, "M-32 0v25h-4v4h72v-4h-4V0h-4v22h-56V0z"),
    line(:iron, 1.4, "M-22 56v10q12 8 16-2c2-8-8-8-5 0s14 4 14-3s-9-5-5 2q8 8 10-14"),
    shape(:mint, "M-25 57v-9a10 10 0 1 1 6 0v9z"),
    shape(:plum, "M5 52v-9l-7-14h20l-7 14v9z"),
    shape(:flame, "M23 29h4v17h-4zM29 29h4v13h-4z"),
    disc(:mint, 26, 54, 3).moving(:bob),
  ],
}

pub const lightning_coil = Piece {
  name: "a lightning machine",
  width: 32,
  is_tall: true,
  marks: [
    slab(:iron, 28, 0, 14),
    slab(:copper, 12, 14, 58),
    line(:ink, 0.7, "M-6 17" + "l12 2m-12 2".repeat(10)),
    line(:blue, 1.6, "M-6 72l-9 6l5 3l-9 10M6 72l8 8l-5 2l9 12").moving(:flicker),
    disc(:steel, 0, 66, 10),
  ],
}

pub const crystal_ball = Piece {
  name: "a crystal ball",
  width: 52,
  marks: [
    disc(:glow, 0, 44, 38).flat(),
    shape(:red, "M-26 2l4 27h44l4-27z"),
    line(:brass, 1.4, row(-25, 25, 3, 0, "v5") + "M-21 27q21-20 42 0"),
    shape(:brass, "M-8 29l3 6H5l3-6z"),
    disc(:water, 0, 44, 10),
    line(:white, 1.6, "M-6 45q1 5 6 5"),
  ],
}

pub const floating_chair = Piece {
  name: "a chair that floats",
  width: 24,
  marks: [
    line(:pine, 2.8, "M-4 20l-8 38M-8 37l16 4l4-17").moving(:bob),
    oval(:shadow, 0, 1, 10, 2).flat(),
  ],
}

pub const fish_tank = Piece {
  name: "an octopus in a tank",
  width: 84,
  is_tall: true,
  marks: [
    slab(:water, 80, 14, 88),
    line(:forest, 2.5, "M-33 16q7 10 0 20t0 20M-26 16q5 8 0 16M33 16q-6 10 0 20t0 14"),
    line(:pink, 4.0, "M4 44q-4-18-16-10M8 44q0-20-9-22M13 44q0-22 9-20M16 44q6-14 12-4")
      .moving(:bob),
    oval(:pink, 10, 52, 11, 12).flat().moving(:bob),
    line(:ink, 2.4, "M6 49h0M14 49h0").moving(:bob),
    shape(:flame, "M-8 72q-8 8-16-1l-5 4v-9l5 4q8-6 16 2zM-24 56q5 6 11 0l4 3v-7l-4 3q-6-5-11 1z"),
    slab(:brass, 84, 86, 91),
    slab(:wood, 84, 0, 15),
  ],
}

pub const diving_suit = Piece {
  name: "a diving suit",
  width: 30,
  is_tall: true,
  marks: [
    shape(:straw, "M-9 4v36l-2-14h-5q0 26 9 27H7q9-1 9-27h-5L9 40V4H2L0 26L-2 4z"),
    shape(:iron, "M-13 0h12v7h-9zM13 0H1v7h9z"),
    disc(:copper, 0, 60, 11),
    disc(:navy, 0, 60, 6),
    line(:brass, 1.2, "M-6 60H6M0 54v12"),
  ],
}

pub const skeleton = Piece {
  name: "a dinosaur’s skeleton",
  width: 86,
  is_tall: true,
  marks: [
    slab(:wood, 64, 0, 6),
    line(:ink, 4.6, bones),
    line(:white, 3.0, bones),
    shape(:white, "M18 72q-3 16 10 15l16-5v-6l-16-1l14-4l-2-5z"),
    disc(:ink, 26, 81, 2),
  ],
}

const bones = "M-42 30Q-22 28-10 48T20 74M-10 48l6-18l-8-12l2-10h8M-8 46l14-14l-2-24h8"
  + "M-5 55l9-12M1 61l9-14M7 66l7-12M14 62l8-4l3 3"

pub const specimens = Piece {
  name: "a case of butterflies",
  width: 36,
  is_tall: true,
  surface: 70,
  marks: [
    shape(:wood, "M-17 0v70h34V0h-4v18h-26V0z"),
    slab(:white, 28, 23, 66),
    shape(:blue, row(-7, 7, 14, 57, "l-5 4v-8l10 8v-8z") + row(-7, 7, 14, 31, "l-5 4v-8l10 8v-8z")),
    shape(:flame, row(-7, 7, 14, 44, "l-5 4v-8l10 8v-8z")),
  ],
}

pub const bicycle = Piece {
  name: "a penny-farthing",
  width: 52,
  marks: [
    line(:iron, 0.6, "M6 1v38M-13 20h38M-7 7l26 26M19 7L-7 33"),
    line(:ink, 2.0, "M6 1a19 19 0 1 0 0.1 0M-19 1a6 6 0 1 0 0.1 0M-6 44h7"),
    line(:red, 2.2, "M-19 7Q-18 40 5 42M6 20L5 48h6"),
  ],
}
