// What goes in a room once its furniture is in: windows, pictures, a light and the clutter.
import random
import ../art/hangings
import ../art/trinkets { heaps, litter, ornaments }
import ../rules/house { House }
import ../rules/plan { Room }
import ./figure { cell_width, edge_x, middle_x }
import ./floor_space { Placed, free_columns }
import ./recipes { hangings_for }

pub fn hangings_in(room: Room, furniture: [Placed], house: House) -> List<Placed> {
  if room.kind == :conservatory { return [] }

  var rng = random.stream(room.decor.seed, 1)
  var bare = free_columns(room, house).filter(column => not is_hidden(middle_x(column), furniture))
  rng.shuffle(edit bare)
  window = if room.decor.wealth >= 2 { hangings.curtained_window } else { hangings.bare_window }
  choices = rng.sample(hangings_for(room), 9)
  flues = room.decor.flues else house.flues_in(room)
  var placed = List<Placed>()
  for i, column in bare {
    is_window = room.floor >= 0 and room.kind != :gallery and i % 3 == 0
    is_wanted = is_window or room.kind == :gallery or i <= min(room.decor.clutter, choices.size)
    if is_wanted and not flues.any(flue => flue == column) {
      piece = if is_window { window } else { choices[i % choices.size] }
      placed.push(Placed { piece, x: middle_x(column) })
    }
  }

  placed + light_in(room, furniture, house)
}

fn is_hidden(x: Int, furniture: [Placed]) -> Bool {
  furniture.any(it => it.piece.is_tall and (it.x - x).abs() < it.piece.width / 2 + 10)
}

// The light hangs between two free columns, as near to the middle of the room as it can.
fn light_in(room: Room, furniture: [Placed], house: House) -> List<Placed> {
  free = free_columns(room, house)
  edges = free.filter(column => free.has(column - 1) and not is_hidden(edge_x(column), furniture))
  edge = edges.min_by(column => (2 * column - room.left - room.right()).abs()) else return []
  is_grand = room.decor.grandeur >= 3 and room.is_for_show()
  [Placed { piece: if is_grand { hangings.chandelier } else { hangings.lantern }, x: edge_x(edge) }]
}

// Turning up the clutter only adds things. Those that were there stay where they were.
pub fn clutter_in(room: Room, furniture: [Placed], house: House) -> List<Placed> {
  var rng = random.stream(room.decor.seed, 2)
  var placed = List<Placed>()
  clutter = room.decor.clutter
  for stand in furniture {
    y = stand.piece.surface else continue
    piece = ornaments[rng.below(ornaments.size)]
    if rng.below(3) < clutter { placed.push(Placed { piece, x: stand.x, y }) }
  }

  // The floor has a spot for litter every half cell, and a hoard fills them all.
  var spots = List.filled_by(room.width * 2 - 1, i => edge_x(room.left) + 25 * (i + 1))
  rng.shuffle(edit spots)
  for x in spots[..spots.size * clutter * clutter / 25] {
    piece = litter[rng.below(litter.size)]
    placed.push(Placed { piece, x: x + rng.between(-5, 5), is_flipped: rng.chance(0.5) })
  }

  if clutter >= 4 { placed.append(neglected_corner(room, false)) }
  if clutter == 5 { placed.append(neglected_corner(room, true)) }

  // Nothing is left in the fire, in the shaft or on the stairs.
  free = free_columns(room, house)
  placed.filter(it => free.has(it.x.floor_div(cell_width)))
}

fn neglected_corner(room: Room, is_flipped: Bool) -> List<Placed> {
  (wall, inward) = if is_flipped { (edge_x(room.right()), -1) } else { (edge_x(room.left), 1) }
  heap = heaps[(Int(room.decor.seed) + 1 + inward) % heaps.size]
  [
    Placed { piece: hangings.cobweb, x: wall + 4 * inward, is_flipped },
    Placed { piece: heap, x: wall + 17 * inward },
  ]
}
