// Fireplaces, and the flues that carry their smoke up through the house.
import ../art/marks { Mark, line, oval, shape, slab }
import ../rules/flues { Flue }
import ../rules/plan { Level, Room }
import ./figure { Figure, floor_y, in_cell }

const mantel_height = 46
const stack_height = 104

pub fn chimney(flue: Flue, rooms: [Room], eccentricity: Level) -> Figure {
  // A chimney that stands against a higher wall goes on up past it.
  beside = rooms.filter(room => room.spans(flue.column - 1) or room.spans(flue.column + 1))
  highest = max(flue.top, beside.map(room => room.floor).max() else flue.top)
  top = floor_y(highest + 1 - flue.bottom) + stack_height

  // An eccentric chimney is crooked, once it's clear of the rooms.
  kink = max(0, eccentricity - 1) * (if flue.column % 2 == 0 { 3 } else { -3 })
  up = "V{top - 60}l{kink} 28l{-kink} 32"
  stack = "M-10 {mantel_height}{up}h20l{kink}-32l{-kink}-28V{mantel_height}z"
  marks: List<Mark> = [
    oval(:haze, 3, top + 20, 6, 5).flat().moving(:drift),
    oval(:haze, 5, top + 22, 8, 6).flat().moving(:drift),
    oval(:haze, 1, top + 21, 7, 6).flat().moving(:drift),
    shape(:brick, stack),
    shape(:bricks, stack).flat(),
    line(:ink, 7.0, "M0 {mantel_height}{up}"),
    line(:stone, 2.5, "M0 {mantel_height}{up}").moving(:rise),
    shape(:copper, "M-6 {top}l1 14h10l1-14z"),
    slab(:stone, 28, top - 3, top + 4),
  ]
  in_cell(flue.bottom, flue.column, marks, name: "a flue")
}

pub fn fireplace(room: Room) -> Figure? {
  hearth = if room.decor.wealth >= 3 { marble_hearth } else { brick_hearth }
  surround = if room.kind == :kitchen { range } else { hearth }
  in_cell(room.floor, try room.fireplace, surround + fire, name: "a fireplace")
}

const fire: List<Mark> = [
  shape(:flame, "M-8 4q-4 8 1 14q0-4 3-5q-1 8 5 13q0-7 4-10q2 2 2 5q5-9 1-17z")
    .flat()
    .moving(:flicker),
  shape(:light, "M-4 4q-2 6 4 12q6-7 4-12z").flat(),
  line(:oak, 3.0, "M-10 2l20 3M10 2l-20 3"),
]

const brick_hearth: List<Mark> = [
  slab(:brick, 40, 0, 44),
  slab(:bricks, 40, 0, 44),
  shape(:ink, "M-13 0v22a13 11 0 0 0 26 0V0z"),
  slab(:oak, 46, 43, 48),
]

const marble_hearth: List<Mark> = [
  slab(:white, 42, 0, 45),
  slab(:ink, 26, 0, 31),
  line(:stone, 1.0, "M-17 3v28M17 3v28M-16 41q8-8 16 0q8-8 16 0"),
  slab(:white, 48, 44, 49),
  line(:brass, 2.0, "M-18 50v7M18 50v7"),
  line(:white, 2.0, "M-18 58v6M18 58v6"),
]

const range: List<Mark> = [
  slab(:brick, 46, 0, 74),
  slab(:bricks, 46, 0, 74),
  shape(:copper, "M-25 70h50v5l-15 20h-20l-15-20z"),
  slab(:iron, 44, 0, 34),
  slab(:ink, 24, 1, 27),
  line(:brass, 1.5, "M-21 31h42M-17 14v6M17 14v6"),
  shape(:steel, "M-19 34h17v15h2v2h-21v-2h2z"),
  shape(:copper, "M5 34q-3 12 6 12q5 0 6-5l5 4l-4-11z"),
  oval(:haze, -10, 56, 4, 3).flat().moving(:bob),
]
