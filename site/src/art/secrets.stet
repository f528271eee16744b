// Armor, treasure, tombs, and the things that turn up in an eccentric house.
import ./marks { disc, line, oval, row, shape, slab }
import ./piece { Piece }

pub const armor = Piece {
  name: "a suit of armor",
  width: 34,
  is_tall: true,
  marks: [
    line(:oak, 2.0, "M13 1v84"),
    shape(:steel, "M13 92l2-10q8 4 7-10l-9 3l-5 3l3 4z"),
    shape(:red, "M-2 68q-2 14-13 6q6 0 9-8z"),
    shape(:steel, "M-13 0l4 5v40l-3-16h-4q-1 25 8 26H4q6-1 11-16l-3-3l-7 9V5l4-5H0l-2 28l-2-28z"),
    oval(:steel, -2, 62, 7, 8),
    line(:ink, 1.0, "M-7 63H3M-4 57v3M0 57v3M-9 34H5M-9 17h6M-1 17h6M-2 36v16"),
  ],
}

pub const cannon = Piece {
  name: "a small cannon",
  width: 54,
  marks: [
    shape(:iron, "M-18 12c-10 0-10 15 0 16l42 7l2-11z"),
    shape(:oak, "M-26 0L-4 20l8-8L-16 0z"),
    disc(:pine, 0, 12, 12),
    line(:ink, 1.0, "M0 1v22M-11 12h22M-8 4L8 20M8 4L-8 20"),
    line(:ink, 7.0, "M17 4h0M24 4h0M20 10h0"),
  ],
}

pub const gold = Piece {
  name: "a heap of gold",
  width: 74,
  marks: [
    disc(:glow, 0, 36, 36).flat(),
    shape(:brass, "M-37 0q14 8 22 24q14 22 28 2Q22 10 37 0z"),
    line(:light, 2.4, "M-20 6h4M-10 18h4M-2 27h4M4 14h4M-6 7h4M16 7h4"),
    line(:red, 4.0, "M-13 11h0M9 22h0"),
    shape(:light, "M-7 33l-3 13l6-6l4 8l3-8l6 5l-2-13z"),
  ],
}

pub const safe = Piece {
  name: "an iron safe",
  width: 38,
  surface: 48,
  marks: [
    slab(:forest, 38, 0, 48),
    line(:brass, 1.2, "M-14 5h28v38h-28zM8 14v7"),
    disc(:steel, 0, 28, 6),
    line(:ink, 1.0, "M0 28l3 4"),
  ],
}

pub const tomb = Piece {
  name: "a knight’s tomb",
  width: 80,
  marks: [
    shape(:cream, "M-22 32q4 12 14 9l3 7l3-8l28-3l3 8l4-13z"),
    disc(:cream, -27, 38, 6),
    slab(:steel, 72, 0, 28),
    shape(:iron, row(-31, 22, 13, 5, "v12q0 4 5 7q5-3 5-7v-12z")),
    slab(:steel, 80, 27, 32),
  ],
}

pub const coffin = Piece {
  name: "a coffin, slightly ajar",
  width: 34,
  is_tall: true,
  marks: [
    shape(:ink, "M-10 0l-7 54l8 18H3l8-18L4 0z"),
    line(:light, 2.2, "M-11 58h0M-7 58h0"),
    shape(:plum, "M-3 0l-2 55l9 17l11-1l5-19L10 0z"),
    line(:brass, 1.6, "M6 36l2 22M2 51l11-1"),
  ],
}

pub const candles = Piece {
  name: "tall candles",
  width: 22,
  marks: [
    disc(:glow, 0, 58, 26).flat(),
    line(:ink, 1.8, "M-7 1l7 7l7-7M0 8v42M-8 48q0-8 8-8t8 8"),
    line(:white, 3.0, "M-8 49v6M0 51v8M8 49v6"),
    line(:flame, 2.6, "M-8 59v2M0 63v2M8 59v2"),
  ],
}

pub const flytrap = Piece {
  name: "a man-eating plant",
  width: 34,
  is_tall: true,
  marks: [
    line(:forest, 3.5, "M0 14q-14 18-4 40"),
    shape(:leaf, "M-4 24q12 16 20 2q-10 2-20-2z"),
    shape(:red, "M-4 56l20 12l-7-9l9-7z"),
    shape(:leaf, "M-5 56q0 24 22 13zM-5 56q8-18 24-4z"),
    line(:white, 1.6, "M5 61l1-2M10 64l1-3M15 67l1-3M9 54v2M15 53v3"),
    shape(:copper, "M-8 0l-3 16h22L8 0z"),
  ],
}

pub const giraffe = Piece {
  name: "a stuffed giraffe",
  width: 38,
  is_tall: true,
  marks: [
    line(:oak, 1.8, "M-15 42l-4-16M5 100v7M9 100v7"),
    shape(:straw, "M-15 0v42l16 9l2 49q5 4 16-5l-1-4l-8 1l2-48V0H8L5 31H-8L-11 0z"),
    line(:copper, 4.0, "M-10 38h1M-1 42h1M7 38v1M6 52v1M6 64v1M6 76v1M6 87h0"),
    line(:ink, 1.8, "M9 97h0"),
  ],
}

pub const mummy_case = Piece {
  name: "a mummy case",
  width: 28,
  is_tall: true,
  marks: [
    shape(:brass, "M-10 0l3 8l-6 42q0 6 3 8c-2 22 22 22 20 0q3-2 3-8L7 8l3-8z"),
    line(:blue, 2.4, "M-6 14H6M-7 22H7M-8 30H8M-7 52v14q7 9 14 0V52M-8 38L8 46M8 38L-8 46"),
    line(:ink, 1.2, "M-4 63h2M2 63h2M-1 58h2"),
  ],
}
