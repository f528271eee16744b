// The small things that the clutter dial scatters about.
import ./marks { Mark, box, disc, line, oval, shape, slab }
import ./paint { Paint }
import ./piece { Piece }

// These stand on furniture.
pub const ornaments: List<Piece> = [
  Piece {
    name: "a teapot",
    marks: [line(:blue, 1.8, "M-5 8c-7 2-7-6 0-5M5 3l5 6M0 11v1"), oval(:white, 0, 5, 6, 5)],
  },
  Piece {
    name: "a vase of flowers",
    marks: [
      line(:forest, 1.2, "M0 8l-5 10M0 8v14M0 8l6 9"),
      line(:red, 5.0, "M-5 18h0M0 22h0M6 17h0"),
      shape(:blue, "M-3 0q-4 6 1 9l-1 2h6L2 9q5-3 1-9z"),
    ],
  },
  Piece {
    name: "a candlestick",
    marks: [
      shape(:brass, "M-5 0l4 3v4h2V3l4-3z"),
      slab(:white, 4, 7, 16),
      line(:flame, 2.4, "M0 19v1"),
    ],
  },
  Piece {
    name: "a stuffed owl",
    marks: [
      shape(:oak, "M-3 0q-6 8-3 19l3-3h6l3 3Q9 8 3 0z"),
      line(:white, 5.0, "M-3 12h0M3 12h0"),
      line(:ink, 2.0, "M-3 12h0M3 12h0"),
    ],
  },
  Piece {
    name: "a bowl of oranges",
    marks: [line(:flame, 6.0, "M-4 7h0M4 7h0M0 11h0"), shape(:white, "M-9 6q2-6 9-6t9 6z")],
  },
]

// These are left on the floor.
pub const litter: List<Piece> = [
  Piece {
    name: "piles of books",
    marks: [
      shape(:red, "M-8 0h16v4H-8zM-6 12H7v4H-6z"),
      shape(:straw, "M-6 4H9v4H-6zM-8 16H5v3H-8z"),
      shape(:blue, "M-9 8H6v4H-9zM-5 19H7v4H-5z"),
    ],
  },
  Piece { name: "an odd boot", marks: [shape(:walnut, "M-6 0v15h7V6q8 0 8-6z")] },
  Piece { name: "a ball", marks: [disc(:red, 0, 6, 6), line(:white, 1.8, "M-4 9Q0 5 4 3")] },
  Piece {
    name: "unopened parcels",
    marks: [
      slab(:straw, 20, 0, 12),
      box(:pink, -5, 12, 12, 9),
      line(:red, 1.0, "M0 0v21l-4 3m4-3l4 3M-10 6h20"),
    ],
  },
  Piece {
    name: "empty bottles",
    marks: [shape(:leaf, "M-8 0v10l2 2v5h2v-5l2-2V0zM0 0v5h9l2-2h4V2h-4L9 0z")],
  },
  Piece {
    name: "a mouse",
    marks: [
      line(:pink, 1.0, "M-5 1q-6 0-7 6"),
      shape(:steel, "M-6 0q2 11 14 0z"),
      disc(:pink, 2, 6, 2),
    ],
  },
  Piece {
    name: "scattered letters",
    marks: [
      shape(:white, "M-12 0l2 7l10-2l-1-5zM0 0l3 8l10-3l-2-5z"),
      line(:red, 2.0, "M-6 3h0M6 4h0"),
    ],
  },
  Piece {
    name: "a basket of wool",
    marks: [
      disc(:plum, -4, 11, 4),
      disc(:water, 4, 11, 4),
      shape(:straw, "M-7 0l-3 10h20L7 0z"),
      line(:oak, 0.7, "M-8 3H8M-9 7H9"),
    ],
  },
  Piece {
    name: "a top hat",
    marks: [shape(:ink, "M-9 0H9v2H5l1 12H-6l1-12h-4z"), line(:red, 2.0, "M-4 4h8")],
  },
  Piece {
    name: "a toy train",
    marks: [shape(:forest, "M-10 3v12h7V9h7v5h3V9h3V3z"), line(:red, 5.0, "M-6 3h0M0 3h0M6 3h0")],
  },
  Piece {
    name: "an empty birdcage",
    marks: [line(:oak, 1.0, "M-8 1v14a8 9 0 0 0 16 0V1zM-4 1v14a4 9 0 0 0 8 0V1M0 1v27M-8 13H8")],
  },
]

// These tower over the furniture in a hoarder's house.
pub const heaps: List<Piece> = [
  Piece { name: "a tower of books", marks: teetering(15, 5, [:red, :straw, :blue, :forest]) },
  Piece { name: "years of newspapers", marks: teetering(11, 5, [:white, :cream]) },
  Piece { name: "a tower of hatboxes", marks: teetering(6, 11, [:pink, :water, :cream, :plum]) },
]

fn teetering(count: Size, thickness: Int, paints: [Paint]) -> List<Mark> {
  List.filled_by(
    count,
    i => box(paints[i % paints.size], i * i % 7 - 11, i * thickness, 18 - i % 3, thickness),
  )
}
