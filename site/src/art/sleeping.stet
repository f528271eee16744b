// Furniture for bedrooms, nurseries and bathrooms.
import ./marks { Mark, box, disc, line, oval, row, shape, slab }
import ./piece { Piece }

const bedding: List<Mark> = [
  slab(:white, 72, 12, 25),
  shape(:white, "M-36 24q-3 16 8 15h14q8-2 6-15z"),
  shape(:main, "M-34 9v17h22q20 8 48 1V9z"),
  box(:trellis, -34, 9, 70, 17).flat(),
]

const side_by_side: List<(Int, Int)> = [(-27, 33), (-13, 34)]

pub const iron_bed = Piece {
  name: "an iron bed",
  width: 80,
  pillows: side_by_side,
  marks: bedding + [
    line(:iron, 2.8, "M-37 1v44M37 1v33M-37 9h74"),
    disc(:brass, -37, 47, 3),
    disc(:brass, 37, 36, 3),
  ],
}

pub const four_poster = Piece {
  name: "a four-poster bed",
  width: 84,
  is_tall: true,
  pillows: side_by_side,
  marks: [shape(:accent, "M-37 86h30Q-12 56-30 44l3-30h-10zM37 86H22q2-24 12-34l-2-26h5z")]
    + bedding
    + [
      shape(:wood, "M-40 0h4v92h-4zM36 0h4v92h-4z"),
      shape(:main, "M-40 92v-8" + "q8-9 16 0".repeat(5) + "v8z"),
      slab(:wood, 84, 91, 95),
    ],
}

pub const bunks = Piece {
  name: "bunk beds",
  width: 66,
  is_tall: true,
  pillows: [(-20, 26), (-20, 64)],
  marks: [
    shape(:white, "M-30 10v16q10 5 18-4V10zM-30 48v16q10 5 18-4V48z"),
    shape(:main, "M-28 10v10h14q16 8 44 1V10z"),
    shape(:accent, "M-28 48v10h14q16 8 44 1V48z"),
    shape(:wood, "M-30 7h60v5h-60zM-30 45h60v5h-60zM-33 0h4v76h-4zM29 0h4v70h-4z"),
    line(:pine, 2.0, "M10 1v56M22 1v56M10 14h12M10 26h12M10 38h12M10 50h12"),
  ],
}

pub const wardrobe = Piece {
  name: "a wardrobe",
  width: 40,
  is_tall: true,
  surface: 80,
  marks: [
    shape(:wood, "M-18 0v76h36V0h-4v4h-28V0z"),
    shape(:water, "M3 12v54q6 8 12 0V12z"),
    line(:ink, 0.7, "M0 4v72M-15 12v54q6 8 12 0V12z"),
    slab(:wood, 40, 76, 80),
  ],
}

pub const dressing_table = Piece {
  name: "a dressing table",
  width: 34,
  marks: [
    shape(:pink, "M-17 0l2 26h30l2-26z"),
    line(:shadow, 1.2, row(-10, 10, 5, 2, "v22")),
    oval(:wood, 0, 42, 11, 14),
    oval(:water, 0, 42, 8, 11),
    line(:white, 1.2, "M-4 42l5 6"),
    slab(:wood, 34, 25, 29),
  ],
}

pub const nightstand = Piece {
  name: "a nightstand",
  width: 20,
  surface: 25,
  marks: [
    shape(:wood, "M-9 0v25H9V0H6v8H-6V0z"),
    line(:ink, 0.7, "M-6 13H6v9H-6z"),
    line(:brass, 2.2, "M0 17h0"),
  ],
}

pub const rocking_horse = Piece {
  name: "a rocking horse",
  width: 42,
  marks: [
    line(:red, 2.6, "M-20 8Q0-5 20 8"),
    line(:oak, 3.5, "M-12 25q-7 0-7-10M4 28q1 8 6 12"),
    shape(:white, "M-14 4l3 14q-4 9 4 9H5l5 12l10-7l-2-4l-6 2l-1-12l4-14h-4L6 16H-6l-4-12z"),
    shape(:red, "M-6 27q4-14 9 0z"),
    line(:ink, 1.6, "M13 34h0"),
  ],
}

pub const dollhouse = Piece {
  name: "a dollhouse, cut open",
  width: 36,
  marks: [
    box(:brick, 7, 32, 4, 16),
    shape(:red, "M-18 32L0 47l18-15z"),
    shape(:light, "M-14 1H0v31h14V16h-28z"),
    shape(:water, "M14 1H0v31h-14V16h28z"),
    line(:walnut, 2.0, "M-14 1h28v31h-28zM0 1v31M-14 16h28M-11 21v-2h7M4 3v4h7V3"),
  ],
}

pub const bathtub = Piece {
  name: "a claw-foot bath",
  width: 68,
  marks: [
    line(:brass, 2.2, "M-22 1l3 6M22 1l-3 6M-30 28v36q6 10 14 0"),
    shape(:brass, "M-21 59l5 6l5-6z"),
    shape(:white, row(-24, 4, 9, 29, "a6 7 0 0 0 12 0z")),
    shape(:light, "M17 29q-2 6 5 5a3 3 0 1 0 5 0q2-3-1-5z"),
    shape(:water, "M-31 28Q-30 5-16 5h32Q30 5 31 28z"),
    slab(:white, 68, 26, 30),
  ],
}

pub const lavatory = Piece {
  name: "a water closet",
  width: 26,
  is_tall: true,
  marks: [
    line(:iron, 2.0, "M-7 18v56"),
    line(:iron, 0.8, "M4 82h7V52"),
    box(:wood, -13, 73, 20, 13),
    oval(:white, 11, 50, 2, 4),
    shape(:white, "M-9 0v19h21q0-9-9-12l3-7z"),
    box(:wood, -10, 18, 23, 3),
  ],
}

pub const washstand = Piece {
  name: "a washstand",
  width: 26,
  marks: [
    line(:wood, 2.5, "M-10 1v26h20V1M-10 9h20"),
    shape(:blue, "M-4 33q-4 6 1 10l-2 5h8v-5q5-4 1-10z"),
    shape(:white, "M-12 35q2-7 8-7h8q6 0 8 7z"),
    box(:pink, 3, 13, 8, 14),
  ],
}

pub const dress_form = Piece {
  name: "a half-made gown",
  width: 30,
  marks: [
    line(:wood, 2.5, "M-7 1H7M0 1v60"),
    line(:ink, 0.7, "M4 38Q14 28 15 8H0M0 18h13M0 28h10"),
    shape(:main, "M-15 8q1 20 11 30l-4 16q8 4 16 0L4 38L2 8z"),
  ],
}

pub const sewing_machine = Piece {
  name: "a sewing machine",
  width: 44,
  marks: [
    line(:iron, 2.0, "M-17 1q8 12 0 26M17 1q-8 12 0 26M-13 8h26M0 10a7 7 0 1 0 1 0"),
    slab(:wood, 44, 27, 30),
    shape(:ink, "M14 30v18h-26V36h5v6H7V30z"),
    disc(:brass, 16, 42, 4),
    shape(:main, "M-2 32h-21V14l7 3v12H-2z"),
  ],
}
