// The dumbwaiter, whose car carries a dish from the kitchen to the dining room and back.
import ../art/marks { Mark, disc, line, shape, slab }
import ../rules/plan { Shaft }
import ./figure { Figure, floor_y, in_cell }

const hatch_height = 30

pub fn dumbwaiter(shaft: Shaft) -> Figure {
  top = floor_y(shaft.top() - shaft.bottom()) + 108
  kitchen = floor_y(shaft.kitchen_floor - shaft.bottom()) + hatch_height
  dining_room = floor_y(shaft.dining_floor - shaft.bottom()) + hatch_height
  var marks: List<Mark> = [
    slab(:pine, 38, 0, top),
    slab(:iron, 30, hatch_height, top - 4),
    line(:oak, 1.0, "M-13 5h26v17h-26z"),
    line(:straw, 1.2, "M-9 {hatch_height}V{top - 16}M9 {hatch_height}V{top - 16}"),
    disc(:brass, 0, top - 16, 10),
    line(:ink, 0.8, "M0 {top - 24}v16m-7-12l14 8m0-8l-14 8"),
  ]
  marks.extend(car(kitchen).map(mark => mark.moving(:hoist)))
  for y in [kitchen, dining_room] {
    marks.extend([line(:brass, 2.2, "M-16 {y}v33h32v-33"), slab(:oak, 42, y - 4, y)])
  }

  figure = in_cell(shaft.bottom(), shaft.column, marks, name: "the dumbwaiter")
  Figure { ..figure, travel: dining_room - kitchen }
}

fn car(y: Int) -> List<Mark> {
  [
    slab(:oak, 28, y, y + 30),
    slab(:light, 22, y + 3, y + 27),
    disc(:steel, 0, y + 17, 2),
    shape(:steel, "M-9 {y + 5}a9 10 0 0 0 18 0z"),
    slab(:white, 20, y + 3, y + 5),
  ]
}
