// The residents who aren't people, or aren't any longer.
import ./marks { Mark, disc, line, oval, shape }

pub const cat: List<Mark> = [
  line(:flame, 3.0, "M-6 2q-11 0-8 14"),
  shape(:flame, "M-8 0q-1 12 7 15q-3 4-2 12l4-3h5l4 3q2-9-3-12q2-8 0-15z"),
  shape(:white, "M2 1q-2 8 2 12q3-5 2-12z").flat(),
  line(:ink, 1.4, "M1 20h0M6 20h0"),
]

pub const dog: List<Mark> = [
  line(:oak, 2.6, "M-15 17q-6 2-6 9"),
  shape(:white, "M-16 0v16q0 4 6 4H6q0 12 9 8l8-4q0-6-10-5V0H9L7 9h-17l-2-9z"),
  shape(:oak, "M10 29q-7-1-5-12q6 1 5 12zM-11 20q4-11 11 0z"),
  line(:ink, 2.0, "M14 25h0M22 24h1"),
]

pub const tortoise: List<Mark> = [
  line(:straw, 5.0, "M-7 2v3M7 2v3M11 6l6 4h2"),
  shape(:forest, "M-13 4a13 13 0 0 0 26 0z"),
  line(:mint, 0.8, "M-7 5l3 6h8l3-6M-4 11l-2 4M4 11l2 4"),
  shape(:ink, "M14 13h9v1h-2v6h-5v-6h-2z"),
]

const shroud: List<Mark> = [
  shape(:haze, "M-18 18q8 14 7 42c2 16 22 16 23 0v-8l10-6l-10-4q1-14-2-22l-6 5l-5-8l-6 7z"),
  line(:white, 4.0, "M-9 51q10-5 20 0"),
  line(:ink, 2.8, "M1 62v1M7 62v1M4 56v1"),
]

pub const ghost: List<Mark> = shroud.map(mark => mark.moving(:bob))

pub const ostrich: List<Mark> = [
  line(:ink, 4.0, ostrich_limbs),
  line(:pink, 2.6, ostrich_limbs),
  shape(:white, "M-12 38q-16 0-14 16q10 0 16-8z"),
  oval(:ink, -2, 40, 15, 10),
  shape(:flame, "M16 82l9-3l-9-2z"),
  disc(:pink, 14, 80, 4),
  line(:ink, 1.6, "M15 81h0"),
  line(:white, 2.4, "M11 62h0M14 61h0M17 62h0"),
]

const ostrich_limbs = "M-5 32l-3-15l2-16h5M2 32l1-15L6 1h5M10 44q6 8 3 34"

pub const crocodile: List<Mark> = [
  shape(:forest, "M-22 11l3 6l4-3l4 6l4-4l4 5l4-5l4 4l3-6z"),
  shape(:leaf, "M-38 6q16 2 24 9h24q4 8 9 1l18 3v-4L20 9l17-2V4H10l3-4H5L3 4h-14l2-4h-8l-1 4z"),
  line(:white, 1.4, "M27 11v-1M31 13v-2M35 14v-2"),
  line(:ink, 2.0, "M15 16h0"),
  shape(:pink, "M7 16l-5 5v-8l10 8v-7z"),
]
