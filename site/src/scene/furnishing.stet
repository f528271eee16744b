// Furnishes a room according to its purpose.
import random
import ../rules/house { House }
import ../rules/plan { Room }
import ./figure { Figure, floor_y }
import ./floor_space { Placed, arrange, free_columns }
import ./recipes { furniture_for }
import ./wallpaper { palette_of }

pub fn furniture_in(room: Room, house: House) -> List<Placed> {
  var rng = random.new(room.decor.seed)
  arrange(furniture_for(room), free_columns(room, house), edit rng)
}

pub fn figure_of(placed: Placed, room: Room) -> Figure {
  Figure {
    marks: placed.piece.marks,
    x: placed.x,
    y: floor_y(room.floor) + placed.y,
    palette: palette_of(room),
    is_flipped: placed.is_flipped,
    name: placed.piece.name,
  }
}
