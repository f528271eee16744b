// Furniture for sitting, eating and reading.
import ./marks { Mark, box, disc, line, row, shape, slab }
import ./paint { Paint }
import ./piece { Piece }

pub const sofa = Piece {
  name: "a sofa",
  width: 74,
  marks: [
    line(:wood, 3.5, "M-29 1v8M29 1v8"),
    shape(:main, "M-31 16v18q2 8 14 6q17 10 34 0q12 2 14-6V16z"),
    line(:shadow, 2.5, row(-20, 20, 10, 33, "h0")),
    shape(:main, "M-34 7v18a5 5 0 1 0 7 2v-8h54v8a5 5 0 1 0 7-2V7z"),
    shape(:accent, "M-24 19l-2 13l14 2l2-15z"),
  ],
}

pub const armchair = Piece {
  name: "an armchair",
  width: 34,
  marks: [
    line(:wood, 3.0, "M-11 1v8M11 1v8"),
    shape(:accent, "M-13 7l-4 38q6 7 13 0l1-26h18V7z"),
    shape(:accent, "M-10 12v14q10 4 20 2a4 4 0 0 0 1-7v-9z"),
  ],
}

pub const tea_table = Piece {
  name: "a tea table",
  width: 26,
  surface: 28,
  marks: [
    line(:wood, 3.0, "M0 26V8M-8 1q6 1 8 8q2-7 8-8"),
    shape(:white, "M-13 28h26v-7l-4 2l-4-3l-5 3l-5-3l-4 3l-4-2z"),
  ],
}

pub const standard_lamp = Piece {
  name: "a fringed lamp",
  width: 22,
  marks: [
    line(:walnut, 2.0, "M-6 1h12M0 1v56"),
    line(:brass, 1.0, row(-10, 10, 2, 55, "v-4")),
    shape(:light, "M-11 55l6 14h10l6-14z"),
  ],
}

pub const clock = Piece {
  name: "a grandfather clock",
  width: 24,
  is_tall: true,
  marks: [
    shape(:wood, "M-11 0v14h3v42h-3v20q11 12 22 0V56h-3V14h3V0z"),
    slab(:ink, 10, 19, 52),
    shape(:brass, "M-1 51V29a3.5 3.5 0 1 1 2 0v22z").flat().moving(:swing),
    disc(:white, 0, 68, 8),
    line(:ink, 1.0, "M0 74v-6h4"),
  ],
}

pub const dining_table = Piece {
  name: "a table laid for dinner",
  width: 88,
  is_table: true,
  marks: [
    line(:wood, 3.0, "M-42 1v46M-42 18h12V1M42 1v46M42 18H30V1M-22 1v20M22 1v20"),
    shape(:white, "M-32 31h64l1-16q-8 3-16-1q-8 3-17 0q-9 3-17 0q-8 4-16 1z"),
    line(:main, 1.5, "M-31 20h62"),
    shape(:copper, "M-26 33q0 10 11 9l9 3l-2-12z"),
    line(:steel, 2.0, "M-29 32h24"),
    line(:brass, 1.6, "M2 32v18M-4 50q0-8 6-8t6 8"),
    line(:flame, 2.4, "M-4 53v2M2 53v2M8 53v2"),
    shape(:pink, "M13 31l2 8h2l1 5h5l1-5h2l2-8z"),
  ],
}

pub const chair = Piece {
  name: "a chair",
  width: 20,
  marks: [line(:wood, 2.6, "M-7 1v38q7 7 14 0V1M-7 27H7M-7 34H7"), slab(:main, 20, 16, 21)],
}

pub const sideboard = Piece {
  name: "a sideboard",
  width: 44,
  surface: 34,
  marks: [
    shape(:wood, "M-20 0v31h40V0h-4l-2 6h-28l-2-6z"),
    line(:ink, 0.7, "M-16 10h14v17h-14zM2 10h14v17H2z"),
    line(:brass, 2.4, "M-5 19h0M5 19h0"),
    slab(:wood, 44, 31, 34),
  ],
}

pub const bookcase = Piece {
  name: "shelves of books",
  width: 46,
  is_tall: true,
  marks: shelved_books(),
}

fn shelved_books() -> List<Mark> {
  var marks: List<Mark> = [
    slab(:wood, 44, 0, 98), slab(:walnut, 38, 5, 94), slab(:wood, 48, 97, 101),
  ]
  bindings: [Paint; 5] = [:red, :straw, :blue, :leaf, :cream]
  for i, paint in bindings {
    var spines = ""
    for book in 0..35 {
      if (book * 2 + book / 3) % 5 == i {
        spines.add("M{book % 7 * 5 - 17} {book / 7 * 18 + 6}h4.4v{10 + book * book % 7 % 5}h-4.4z")
      }
    }

    marks.push(shape(paint, spines).flat())
  }

  marks + [line(:wood, 2.4, "M-19 23h38M-19 41h38M-19 59h38M-19 77h38")]
}

pub const desk = Piece {
  name: "a writing desk",
  width: 58,
  surface: 32,
  marks: [
    shape(:wood, "M-27 0v29h54V0H11v22h-22V0z"),
    line(:ink, 0.7, "M-27 10h16M-27 20h16M11 10h16M11 20h16"),
    line(:brass, 2.2, "M-19 5h0M-19 15h0M19 5h0M19 15h0M-20 33v14"),
    slab(:wood, 58, 29, 32),
    shape(:forest, "M-29 45a9 7 0 0 0 18 0z"),
    shape(:white, "M19 36q-1 12 8 17q1-11-8-17z"),
    box(:ink, 16, 32, 6, 5),
  ],
}

pub const globe = Piece {
  name: "a globe",
  width: 28,
  marks: [
    line(:wood, 2.5, "M-8 1l8 9l8-9M0 10v7"),
    disc(:water, 0, 31, 11),
    shape(:straw, "M-8 36l6 3l2-5l-3-3l1-7l-4 5zM3 38l5-2l1-7l-4-3l-2 6z").flat(),
    line(:brass, 1.6, "M-6 19a13 13 0 0 1 13 23"),
  ],
}

pub const grand_piano = Piece {
  name: "a grand piano",
  width: 86,
  marks: [
    line(:ink, 3.5, "M-16 1v22M36 1v22"),
    shape(:iron, "M-10 37L38 66l2-3L-4 37z"),
    line(:brass, 1.4, "M30 37l-4 19"),
    shape(:iron, "M-26 22v7h10v9h58V22z"),
    box(:white, -26, 28, 10, 3),
    shape(:white, "M-17 38l3 13l6-1l-3-12z"),
    line(:wood, 2.5, "M-41 1l9 15M-32 1l-9 15"),
    box(:main, -43, 15, 14, 5),
  ],
}

pub const harp = Piece {
  name: "a harp",
  width: 34,
  is_tall: true,
  marks: [
    line(:white, 0.7, "M-8 10v58M-4 18v48M0 26v35M4 34v23M8 42v14"),
    line(:ink, 5.4, "M-12 3v68c12 4 12-22 26-14L-9 3"),
    line(:brass, 3.8, "M-12 3v68c12 4 12-22 26-14L-9 3"),
    box(:brass, -17, 0, 16, 4),
  ],
}

pub const cello = Piece {
  name: "a cello",
  width: 24,
  marks: [
    shape(:copper, "M0 4c-14 0-13 14-7 18q2 3-1 6c-4 14 20 14 16 0q-3-3-1-6C13 18 14 4 0 4z"),
    line(:ink, 2.2, "M0 0v4M0 14v42q4 2 2 4M-3 17h6"),
  ],
}

pub const gramophone = Piece {
  name: "a gramophone",
  width: 28,
  marks: [
    line(:wood, 2.5, "M-9 1l2 22M9 1L7 23"),
    slab(:wood, 20, 22, 32),
    shape(:brass, "M-6 32q-8 12 4 18q4 4 4 11l13-16q-8-2-13 0q-9-2-5-13z"),
    shape(:copper, "M2 61q12-2 13-16q-10 4-13 16z"),
  ],
}

pub const billiard_table = Piece {
  name: "a billiard table",
  width: 88,
  marks: [
    shape(:wood, row(-34, 34, 34, 0, "h2q6 12 2 20h-8q-4-8 2-20z")),
    slab(:wood, 86, 19, 27),
    shape(:forest, "M-43 27l5 7h76l5-7z"),
    line(:red, 4.5, "M14 32h0M21 31h0"),
    line(:white, 4.5, "M-12 32h0"),
    line(:straw, 1.6, "M-18 33l-26 10"),
  ],
}

pub const column = Piece {
  name: "a marble column",
  width: 22,
  is_tall: true,
  marks: [
    slab(:white, 14, 0, 112),
    line(:stone, 0.9, "M-3 8v96M3 8v96"),
    slab(:white, 22, 0, 6),
    shape(:brass, "M-7 105l-4 13h22l-4-13z"),
  ],
}

pub const punch_table = Piece {
  name: "a towering cake",
  width: 48,
  marks: [
    shape(:white, "M-24 0l2 28h44l2-28z"),
    line(:main, 2.0, "M-21 26q10-14 21 0q11-14 21 0"),
    shape(:pink, "M-14 28v9h4v9h4v8H6v-8h4v-9h4v-9z"),
    line(:white, 2.0, "M-12 36h24M-8 45H8M-4 53h8"),
    disc(:red, 0, 57, 2),
  ],
}

pub const bust = Piece {
  name: "a marble bust",
  width: 22,
  marks: [
    shape(:stone, "M-10 0v4h4v26h-3v4H9v-4H6V4h4V0z"),
    shape(:white, "M-4 34l-6 9q4 4 8 4v3h5v-3q4 0 7-4l-6-9z"),
    shape(:white, "M0 48c-9 2-8 15 1 14q5-1 5-6l2-3h-2q0-5-6-5z"),
  ],
}

pub const urn = Piece {
  name: "a priceless vase",
  width: 24,
  marks: [
    shape(:white, "M-6 0C-16 22-12 28-4 34l-3 10H7L4 34C12 28 16 22 6 0z"),
    line(:blue, 1.6, "M-6 4H6M-8 28H8M-9 17q4 9 9 0t9 0M-3 38h6"),
  ],
}

pub const palm = Piece {
  name: "a potted palm",
  width: 30,
  marks: [
    line(:forest, 2.0, "M0 14v24"),
    shape(:forest, "M0 30q-12 12-19-6q10 8 19 6q9 2 19-6Q12 42 0 30z"),
    shape(:leaf, "M0 36q-8 20-19 6q10 2 19-6q-8 16 1 27q6-12-1-27q9 8 19 6Q8 56 0 36z"),
    shape(:copper, "M-6 0l-3 13h-1v4h20v-4H9L6 0z"),
  ],
}

pub const hat_stand = Piece {
  name: "a hat stand",
  width: 26,
  is_tall: true,
  marks: [
    line(:wood, 2.5, "M-8 1l8 8l8-8M0 9v62M-9 66q9-12 18 0"),
    shape(:accent, "M-6 60q-9-8-8-34h13q1 24-5 34z"),
    shape(:ink, "M2 65h14v2h-3v9H5v-9H2z"),
  ],
}
