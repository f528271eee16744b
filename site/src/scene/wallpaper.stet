// Each room's colors, and its far wall.
import ../art/marks { Mark, box, line, row, shape }
import ../art/paint { Paint, Palette }
import ../rules/kinds { Kind }
import ../rules/plan { Room }
import ./figure { Figure, edge_x, in_room, room_height }

table Scheme | faded: Literal | rich: Literal | cloth: Literal | accent: Literal {
  rose       | "#dfc0b2"      | "#dd9a8e"     | "#3f7470"      | "#8f3a48"
  sage       | "#c9cdb0"      | "#9dba8c"     | "#b5503f"      | "#d9a63e"
  sky        | "#bfcdd0"      | "#8fb5cc"     | "#d48a3a"      | "#3c527f"
  butter     | "#e6d5a8"      | "#ecc670"     | "#4a6f9e"      | "#b0483f"
  lilac      | "#cfc0c8"      | "#b49bc0"     | "#4f8060"      | "#693f70"
  teal       | "#b9cdc2"      | "#74b0a6"     | "#c2566a"      | "#e3b552"
  apricot    | "#e3c7a4"      | "#e9a874"     | "#6b4a80"      | "#3f6f5c"
}

type Finish = papered | boarded | tiled | stone | glazed | starry

table finish_of(kind: Kind, is_underground: Bool) -> Finish {
  :kitchen or :bathroom or :laundry or :laboratory or :aquarium | _ => :tiled
  :crypt or :treasury or :wine_cellar or :armory | _                => :stone
  _                            | true                               => :stone
  :conservatory                | _                                  => :glazed
  :observatory or :seance_room | _                                  => :starry
  :box_room or :nook or :workshop or :pantry or :servants_room or :studio | _ => :boarded
  _                            | _                                  => :papered
}

const woods: [Literal; 6] = ["#b39a78", "#c09a68", "#a9784a", "#96603b", "#84492f", "#733c2c"]

fn scheme_of(room: Room) -> Scheme { Scheme.all[Int(room.decor.seed) % Scheme.all.size] }

// The colors of the room's furniture.
pub fn palette_of(room: Room) -> Palette {
  scheme = scheme_of(room)
  Palette { main: scheme.cloth, accent: scheme.accent, wood: woods[room.decor.wealth] }
}

pub fn far_wall(room: Room, sky: Literal) -> Figure {
  width = edge_x(room.width)
  var marks: List<Mark> = match finish_of(room.kind, room.floor < 0) {
    :papered => papered_wall(room)
    :boarded => [coat(:pine, width), coat(:glass, width), coat(:planks, width)]
    :stone => [coat(:stone, width), coat(:blocks, width), vaults(width)]
    :tiled => [coat(:cream, width), box(:white, 0, 0, width, 50), box(:tiles, 0, 0, width, 50)]
    :glazed => [coat(:sky, width), glazing_bars(width), box(:brick, 0, 0, width, 18)]
    :starry => [
      coat(if room.kind == :observatory { :navy } else { :plum }, width),
      coat(:sprigs, width),
    ]
  }

  // The ceiling and one wall cast a shadow, which makes the room look like a box.
  marks.push(shape(:shadow, "M0 0h11V{room_height - 9}H{width}v9H0z").flat())
  scheme = scheme_of(room)
  paper = if room.decor.wealth >= 2 { scheme.rich } else { scheme.faded }
  in_room(room, marks, Palette { ..palette_of(room), main: paper, sky })
}

fn coat(paint: Paint, width: Int) -> Mark { box(paint, 0, 0, width, room_height).flat() }

fn vaults(width: Int) -> Mark {
  shape(:shadow, "M0 64Q0 112 {width / 2} 112T{width} 64V{room_height}H0z").flat()
}

fn glazing_bars(width: Int) -> Mark {
  line(
    :white,
    2.0,
    row(0, width - 25, 25, 18, "v74q0 12 12.5 18q12.5-6 12.5-18") + "M0 56h{width}M0 92h{width}",
  )
}

fn papered_wall(room: Room) -> List<Mark> {
  width = edge_x(room.width)
  wealth = room.decor.wealth
  var marks: List<Mark> = [coat(:main, width)]
  if wealth == 0 {
    x = 12 + Int(room.decor.seed) % (width - 49)
    bare_patch = "M{x} {30 + x % 11 * 5}h22v5h12v10h-8v10h-18v-5h-14v-10h6z"
    marks.extend([shape(:copper, bare_patch).flat(), shape(:bricks, bare_patch).flat()])
    marks.push(line(:oak, 0.8, "M{width - x} 118l6-14l-5-8l9-13m-4 21l9-4"))
  } else {
    patterns: [Paint; 3] = [:stripes, :sprigs, :trellis]
    marks.push(coat(patterns[Int(room.decor.seed) / 7 % min(wealth, 3)], width))
  }

  if wealth >= 3 {
    marks.push(box(:main, 0, 0, width, 30))
    marks.push(box(:shadow, 0, 0, width, 30))
    marks.push(
      line(if wealth == 5 { :light } else { :haze }, 1.0, row(4, width - 20, 25, 8, "h17v16h-17z"))
    )
  }

  if room.decor.grandeur >= 2 {
    marks.push(box(:white, 0, room_height - 5, width, 5).flat())
    marks.push(shape(:white, row(2, width - 5, 8, room_height - 4, "h4v-4h-4z")).flat())
  }

  marks + [box(:wood, 0, 0, width, 4)]
}
