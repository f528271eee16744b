// Furnishes a room according to its purpose.
import random
import ../art/paint { Palette }
import ../art/piece { Piece }
import ../rules/house { House }
import ../rules/plan { Room }
import ./dressing { clutter_in, hangings_in }
import ./figure { Figure, edge_x, floor_y }
import ./floor_space { Placed, arrange, free_columns, wall_margin }
import ./recipes { furniture_for, luxuries, oddities }
import ./wallpaper { palette_of }

// Everything in the room, from the back to the front.
pub fn furnish(room: Room, house: House) -> List<Placed> {
  furniture = furniture_in(room, house)
  hangings_in(room, furniture, house) + furniture + clutter_in(room, furniture, house)
}

fn furniture_in(room: Room, house: House) -> List<Placed> {
  var rng = random.new(room.decor.seed)
  pieces = choose_furniture(room, edit rng)
  placed = arrange(pieces, free_columns(room, house), edit rng)
  main_piece = pieces[0]
  if room.kind.use == :filler or placed.any(it => it.piece.name == main_piece.name) {
    return placed
  }

  // A shaft or a stair has cut this room in two. A bedroom still needs its bed, so that stands in
  // front.
  [Placed { piece: main_piece, x: crowded_x(main_piece, room) }]
}

// A fireplace that was asked for has to show, so the piece backs up to the wall that's farther from
// it. The builder lights no fire of its own in so crowded a room, apart from the kitchen's range.
// Nobody asks for that, so the table may stand in front of it, as it does in houses already saved.
fn crowded_x(piece: Piece, room: Room) -> Int {
  asked_fire = if room.kind == :kitchen { none } else { room.fireplace }
  fire = asked_fire else return edge_x(room.left + 1)
  reach = wall_margin + piece.width / 2
  if 2 * fire + 1 < room.left + room.right() {
    edge_x(room.right()) - reach
  } else {
    edge_x(room.left) + reach
  }
}

fn choose_furniture(room: Room, edit rng: random.Rng) -> List<Piece> {
  var pieces = furniture_for(room)
  pieces.truncate(2 + room.decor.wealth)
  if rng.below(14) < room.decor.eccentricity {
    pieces.insert(1, oddities[rng.below(oddities.size)])
  }

  if room.is_for_show() { pieces.append(rng.sample(luxuries, room.decor.wealth / 2)) }

  pieces
}

pub fn figure_of(placed: Placed, room: Room, sky: Literal) -> Figure {
  Figure {
    marks: placed.piece.marks,
    x: placed.x,
    y: floor_y(room.floor) + placed.y,
    palette: Palette { ..palette_of(room), sky },
    is_flipped: placed.is_flipped,
    name: placed.piece.name,
  }
}
