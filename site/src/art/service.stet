// Furniture for the kitchen, the cellars and the store rooms.
import ./marks { box, disc, line, row, shape, slab }
import ./piece { Piece }

pub const kitchen_table = Piece {
  name: "a table with a pie on it",
  width: 62,
  marks: [
    shape(:pine, "M-27 0v26h54V0h-4v20h-46V0z"),
    slab(:pine, 62, 26, 30),
    line(:oak, 1.8, "M-18 38l-6 12"),
    shape(:blue, "M-27 41q1-11 10-11t10 11z"),
    shape(:straw, "M2 30l-2 5q12 10 24 0l-2-5z"),
    line(:oak, 1.0, "M1 35h22M9 38h1M14 38h1"),
  ],
}

pub const dresser = Piece {
  name: "a dresser full of plates",
  width: 46,
  is_tall: true,
  surface: 84,
  marks: [
    slab(:accent, 42, 0, 82),
    slab(:shadow, 36, 34, 78),
    line(:white, 11.0, row(-12, 12, 12, 69, "h0") + row(-12, 12, 12, 52, "h0")),
    line(:blue, 5.0, row(-12, 12, 12, 69, "h0") + row(-12, 12, 12, 52, "h0")),
    line(:ink, 0.8, "M-18 62h36M-18 45h36M-17 5h15v21h-15zM2 5h15v21H2z"),
    slab(:pine, 46, 30, 34),
    slab(:pine, 46, 81, 84),
  ],
}

pub const sink = Piece {
  name: "a sink with a pump",
  width: 34,
  marks: [
    shape(:brick, "M-15 0h7v20h-7zM8 0h7v20H8z"),
    line(:iron, 3.5, "M-8 32v18M-8 45H2v-3"),
    line(:iron, 1.6, "M-8 52q-8 0-9-12"),
    slab(:white, 34, 19, 33),
  ],
}

pub const preserves = Piece {
  name: "shelves of jam and cheese",
  width: 48,
  is_tall: true,
  surface: 84,
  marks: [
    shape(:red, row(-19, 12, 10, 64, "h8v10h-8z")),
    shape(:leaf, row(-18, 12, 13, 24, "h10v13h-10z")),
    line(:white, 2.4, row(-19, 12, 10, 75, "m1 0h6") + row(-18, 12, 13, 38, "m1 0h8")),
    shape(:light, "M-18 44h20v11h-20zM6 44h14v10z"),
    shape(:copper, row(-19, 2, 20, 5, "a9 10 0 0 0 18 0z")),
    line(:oak, 3.0, "M-22 1v81h44V1M-22 4h44M-22 23h44M-22 43h44M-22 63h44"),
  ],
}

pub const sacks = Piece {
  name: "sacks of flour",
  width: 34,
  marks: [
    shape(:straw, "M-15 0q-5 16 6 26l-3 6h11l-3-6Q8 16 3 0z"),
    shape(:cream, "M-1 0q-4 12 6 19l-2 5h9l-2-5q10-7 6-19z"),
    line(:blue, 1.5, "M3 8h9M3 11h9"),
  ],
}

pub const barrel = Piece {
  name: "a barrel",
  width: 28,
  surface: 32,
  marks: [
    shape(:oak, "M-10 0q-7 16 0 32h20q7-16 0-32z"),
    line(:ink, 0.6, "M-4 0q-3 16 0 32M4 0q3 16 0 32"),
    line(:iron, 2.2, "M-12 7h24M-12 25h24"),
  ],
}

pub const cask = Piece {
  name: "a great cask",
  width: 58,
  is_tall: true,
  marks: [
    shape(:walnut, "M-24 0l6 16h36l6-16z"),
    disc(:iron, 0, 35, 28),
    disc(:pine, 0, 35, 24),
    line(:oak, 1.0, "M-14 16v38M-5 12v46M5 12v46M14 16v38"),
    line(:brass, 3.5, "M0 25v-9M-4 25h8"),
  ],
}

pub const wine_rack = Piece {
  name: "racks of wine",
  width: 44,
  is_tall: true,
  surface: 72,
  marks: [
    slab(:oak, 44, 0, 72),
    slab(:ink, 38, 3, 69),
    line(:leaf, 8.0, row(-14, 14, 9, 10, "h0m0 13".repeat(5))),
    line(:red, 3.0, row(-14, 14, 9, 10, "h0m0 13".repeat(5))),
    line(:oak, 2.0, "M-19 16h38M-19 29h38M-19 42h38M-19 55h38"),
  ],
}

pub const mangle = Piece {
  name: "a mangle",
  width: 44,
  marks: [
    line(:forest, 3.0, "M-18 1l3 20v30H9V21l3-20M-3 51v6"),
    shape(:pine, "M-14 32H8v7h-22zM-14 39H8v7h-22z"),
    shape(:white, "M-10 39H4l1-26l-8 3l-8-3z"),
    line(:iron, 2.0, "M15 26a5 12 0 1 0 1 0M9 38h13"),
  ],
}

pub const washtub = Piece {
  name: "a tub of suds",
  width: 42,
  marks: [
    shape(:steel, "M3 18l7 24l11-3l-7-24z"),
    shape(:white, row(-19, 8, 9, 20, "a6 7 0 0 0 12 0z")),
    shape(:pine, "M-16 0l-4 21h40L16 0z"),
    line(:iron, 1.6, "M-17 5h34M-19 16h38"),
    disc(:glass, -8, 38, 4).moving(:bob),
  ],
}

pub const coal = Piece {
  name: "a heap of coal",
  width: 70,
  marks: [
    line(:pine, 2.4, "M12 20l14 34m-4 2l8-3"),
    shape(:ink, "M-35 0l8 12l7 2l6 14l9 3l6 7l9-10l8-3l5-12l12-13z"),
    line(:iron, 4.0, "M-18 8h2M-6 20l2 1M6 10h3M2 29h1M18 7l1 2"),
  ],
}

pub const trunks = Piece {
  name: "a stack of trunks",
  width: 44,
  surface: 46,
  marks: [
    slab(:accent, 44, 0, 22),
    box(:copper, -18, 22, 34, 13),
    line(:straw, 2.0, "M-13 1v20M13 1v20M0 13v3M-5 29h8"),
    slab(:pink, 20, 35, 46),
    line(:white, 1.5, row(-6, 6, 4, 37, "v7")),
  ],
}

pub const dust_sheet = Piece {
  name: "something under a sheet",
  width: 44,
  marks: [
    line(:wood, 3.0, "M-14 1v8M14 1v8"),
    shape(:white, "M-21 5q3 20 3 42q8 10 16-2l4-16q16 2 17-6l3-18q-7 4-14-1q-8 4-15 0q-7 4-14 1z"),
    line(:stone, 1.0, "M-10 42q2-18-1-32M6 24l2-14"),
  ],
}

pub const broom = Piece {
  name: "a broom and a pail",
  width: 28,
  marks: [
    line(:oak, 2.0, "M-7 14l5 46"),
    shape(:straw, "M-14 0l5 16h5L-2 0z"),
    line(:iron, 1.0, "M1 13q6 12 13 0"),
    shape(:steel, "M3 0L1 13h13L12 0z"),
  ],
}

pub const workbench = Piece {
  name: "a workbench",
  width: 62,
  surface: 31,
  marks: [
    line(:oak, 4.0, "M-24 2v24M24 2v24M-24 9h48"),
    slab(:pine, 62, 25, 31),
    shape(:iron, "M-29 31v11h4v-6h5v6h4V31z"),
    box(:red, -12, 11, 22, 8),
    line(:brass, 3.0, "M20 32v18M11 41h18M14 35l12 12M26 35L14 47"),
    disc(:brass, 20, 41, 6),
  ],
}
