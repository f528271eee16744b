// The residents, who all face right. A person's hair is their palette's `wood`.
import ../household { Resident }
import ./creatures
import ./marks { Mark, box, disc, line, oval, shape }
import ./paint { Palette }

const gown: List<Mark> = [
  shape(:main, "M-14 0q1 22 10 33l-2 14q6 5 12 0L4 33Q13 22 14 0z"),
  line(:accent, 2.6, "M-12 5h24M-3 33H3"),
  shape(:white, "M-4 50L1 43l4 7z"),
]

const suit: List<Mark> = [
  shape(:accent, "M-6 2v28H6V2H2L0 22L-1 2z"),
  line(:ink, 3.0, "M-5 1h4M3 1h6"),
  shape(:main, "M-10 15l3 32q7 5 14 0V27H-1z"),
  shape(:white, "M-2 50L3 36l3 14z"),
  line(:red, 1.8, "M1 47h3"),
]

const head: List<Mark> = [
  shape(:skin, "M1 49a8 8 0 1 0 7 10l3-4H8q-1-6-7-6z"),
  shape(:wood, "M-5 51C-14 62-2 71 8 62Q2 63-1 59q-1-6-4-8z"),
  line(:ink, 1.8, "M5 58h0"),
  line(:pink, 3.0, "M2 54h0"),
]

// The hand is at (13, 36), where it can hold something.
const arm: List<Mark> = [
  line(:ink, 5.6, "M-2 45l2-9h9"),
  line(:main, 4.0, "M-2 45l2-9h9"),
  disc(:skin, 13, 36, 2),
]

const woman: List<Mark> = [disc(:wood, -6, 65, 4)] + gown + head + arm
const man: List<Mark> = suit + head + arm

const girl: List<Mark> = [line(:wood, 4.0, "M-6 58q-6-6-4-17")]
  + gown
  + head
  + arm
  + [shape(:accent, "M-5 64l-7 3v-8l12 10v-7z")]

const apron = shape(:white, "M-1 32h5q7-10 9-25H-2z")
const cap = shape(:white, "M-10 61q-2 12 9 10q8 0 8-7z")
const spectacles = line(:ink, 0.7, "M-1 58h3a3 3 0 1 0 0-0.1")
const tray = line(:steel, 2.0, "M8 39h20")

pub fn likeness(resident: Resident) -> List<Mark> {
  match resident {
    :lady => woman + [shape(:red, "M12 36l7 2l4 12l-7-2z"), line(:white, 1.4, "M12 38l3 10")]
    :husband => man + [
      line(:wood, 2.2, "M4 52q3 3 6 0"),
      box(:white, 13, 32, 13, 17),
      line(:ink, 0.9, "M16 45h7m-7-4h7m-7-3h7m-7-3h4"),
    ]
    :daughter => girl + [line(:forest, 1.2, "M13 33l4 14"), disc(:light, 17, 49, 3)]
    :son =>
      man + [shape(:white, "M-12 62L-1 77l12-14z"), line(:pine, 2.6, "M12 33l10 26M11 42l8-3")]
    :grandmother => woman + [spectacles, line(:walnut, 2.0, "M18 1v34q-2 6-6 2")]
    :grandfather => man + [shape(:white, "M-2 54q6-2 11 0q2-10-3-17q-7 7-8 17z"), spectacles]
    :little_girl => girl + [line(:ink, 0.7, "M13 36q5 20 2 40"), oval(:red, 15, 85, 9, 11)]
    :little_boy => man + [
      oval(:copper, 17, 30, 5, 7), disc(:copper, 14, 44, 2), disc(:copper, 21, 44, 2),
      disc(:copper, 17, 40, 4),
    ]
    :aunt => woman + [shape(:water, "M0 66q-2 18-16 14q8-4 12-14z"), oval(:accent, 0, 65, 14, 3)]
    :uncle =>
      man + [shape(:red, "M-6 64l2 9h8l2-9z"), spectacles, shape(:mint, "M14 38v4l-4 7h9l-4-7v-4z")]
    :cook => woman + [apron, cap, line(:oak, 1.8, "M12 33l6 16"), oval(:pine, 19, 52, 3, 4)]
    :maid => woman
      + [apron, cap, line(:oak, 1.6, "M12 34l6 14"), shape(:pink, "M18 47q-8 12 3 16q10-8-3-16z")]
    :butler => man + [tray, shape(:steel, "M10 40a8 9 0 0 0 16 0z")]
    :gardener => man + [
      shape(:straw, "M-13 62l7 3q6 11 12 0l7-3z"),
      shape(:steel, "M9 22v12h11v-6l8 7l1-2l-9-11z"),
    ]
    :footman => man + [tray, shape(:red, "M11 40q0 12 7 12t7-12z")]
    :laundress =>
      woman + [apron, oval(:white, 18, 38, 9, 6), shape(:straw, "M10 25L7 37h22l-3-12z")]
    :cat => creatures.cat
    :dog => creatures.dog
    :tortoise => creatures.tortoise
    :ghost => creatures.ghost
    :ostrich => creatures.ostrich
    :crocodile => creatures.crocodile
  }
}

// A head on a pillow, centered on the origin.
pub const sleeper: List<Mark> = [
  disc(:skin, 0, 0, 7),
  shape(:wood, "M-7-2c-4 14 16 14 14 3q-8 5-14-3z"),
  line(:ink, 0.8, "M-3 0q1-2 3 0M2 0q1-2 3 0M1-4h1"),
  line(:white, 1.3, "M5 17h5l-5-5h5").moving(:bob),
]

fn outfit(main: Literal, accent: Literal, hair: Literal, skin: Literal) -> Palette {
  Palette { main, accent, wood: hair, skin }
}

pub table colors_of(resident: Resident) -> Palette {
  :lady        => outfit("#2f7d6d", "#f0c75a", "#3a2622", "#c98f66")
  :husband     => outfit("#7d3b3f", "#4d4b57", "#a5592e", "#f3cba8")
  :daughter    => outfit("#f0c040", "#3f63a8", "#3a2622", "#dba67c")
  :son         => outfit("#3f63a8", "#f1e2bf", "#a5592e", "#e6b48c")
  :grandmother => outfit("#7a5296", "#fffaf0", "#e4e1de", "#b97f58")
  :grandfather => outfit("#6b7a3c", "#6d5240", "#fffaf0", "#b97f58")
  :little_girl => outfit("#ee8fa0", "#fffaf0", "#a5592e", "#e6b48c")
  :little_boy  => outfit("#58a6a0", "#2f3d66", "#3a2622", "#dba67c")
  :aunt        => outfit("#e0652f", "#74436e", "#d9a63e", "#f3cba8")
  :uncle       => outfit("#d9a63e", "#74436e", "#33262b", "#c98f66")
  :cook        => outfit("#6f9cc4", "#fffaf0", "#8a8585", "#f3bfa4")
  :gardener    => outfit("#5d8a4e", "#8a5c39", "#c9c4bd", "#8f5f40")
  :footman     => outfit("#c2423b", "#fffaf0", "#fffaf0", "#a06c48")
  :laundress   => outfit("#a9784a", "#fffaf0", "#33262b", "#e6b48c")
  else         => outfit("#3b3945", "#57545f", "#6d4630", "#f3cba8")
}
