// The front door, the main stairs and the spiral stairs.
import ../art/marks { Mark, box, disc, line, shape, slab }
import ../art/paint { Paint }
import ../rules/plan { Level, Stair, door_column }
import ./figure { Figure, in_cell, room_height, storey_height }

pub fn front_door() -> Figure {
  marks: List<Mark> = [
    shape(:white, "M-17 0v78a23 22 0 0 0 46 0V0z"),
    shape(:light, "M-12 79a18 16 0 0 0 36 0z"),
    line(:ink, 0.8, "M6 79v16M6 79l-12 11M6 79l12 11"),
    box(:red, -12, 0, 36, 75),
    line(:ink, 0.7, "M-8 6h11v24h-11zM9 6h11v24h-11zM-8 44h11v25h-11zM9 44h11v25h-11z"),
    box(:brass, 0, 35, 12, 4),
    disc(:brass, 19, 37, 2),
  ]
  in_cell(0, door_column, marks, name: "the front door")
}

// The main stairs zigzag, so each flight starts where the one below it ends.
pub fn climbs_leftward(floor: Int) -> Bool { floor % 2 != 0 }

pub fn stair_figure(stair: Stair, grandeur: Level) -> Figure {
  if stair.is_spiral {
    return in_cell(stair.floor, stair.column, spiral(), name: "a spiral stair")
  }

  marks = flight(if stair.floor < 0 { 0 } else { grandeur })
  figure = in_cell(stair.floor, stair.column, marks, name: "a flight of stairs")
  Figure { ..figure, is_flipped: climbs_leftward(stair.floor) }
}

fn flight(grandeur: Level) -> List<Mark> {
  steps = "M-60 0" + "v13.4h12".repeat(10)
  var balusters = ""
  for i in 0..20 {
    if grandeur >= 2 or i % 4 == 0 { balusters.add("M{i * 6 - 57} {i * 67 / 10 + 8}v30") }
  }

  rail: Paint = if grandeur >= 4 { :brass } else { :walnut }
  var marks: List<Mark> = [
    box(:cream, 16, room_height, 44, storey_height - room_height),
    line(:walnut, 1.1, balusters),
    shape(if grandeur >= 3 { :white } else { :pine }, steps + "v-16L-46 0z"),
  ]
  if grandeur >= 2 { marks.push(line(:red, 2.6, steps)) }

  marks + [line(rail, 3.0, "M-62 1v33L60 169v-34"), disc(rail, -62, 38, 4), disc(rail, 60, 172, 4)]
}

fn spiral() -> List<Mark> {
  var treads = "", rail = "M18 28"
  for step in 0..17 {
    x = ((F64(step) * 0.75).cos() * 18.0).to_fixed(1)
    y = 6 + step * 8
    treads.add("M0 {y}H{x}")
    rail.add("L{x} {y + 22}v-22v22")
  }

  [
    slab(:cream, 38, room_height, storey_height),
    line(:ink, 5.0, treads),
    line(:pine, 3.2, treads),
    slab(:iron, 4, 0, storey_height + 26),
    line(:iron, 1.2, rail),
    disc(:brass, 0, storey_height + 28, 3),
  ]
}
