// Stands furniture on the parts of a room's floor that are free.
import random { Rng }
import ../art/piece { Piece }
import ../rules/house { House }
import ../rules/plan { Column, Room, Stair, door_column }
import ./figure { edge_x }
import ./stairs { climbs_leftward }

// Neither furniture nor a line of diners comes nearer than this to the middle of a wall.
pub const wall_margin = 6

pub data Placed { piece: Piece, x: Int, y: Int = 0, is_flipped: Bool = false }

// The room's columns that have no fireplace, shaft, stair or front door in them.
pub fn free_columns(room: Room, house: House) -> List<Int> {
  List
    .filled_by(room.width, i => room.left + i)
    .filter(column => not is_kept_clear(column, room, house))
}

// This goes by the room's aisles and not by its spiral stairs, so that a locked room's furniture
// stays put as those come and go.
fn is_kept_clear(column: Column, room: Room, house: House) -> Bool {
  room.has_fire_or_shaft(column, house.shaft)
    or room.aisles.has(column)
    or (room.floor == 0 and column == door_column)
    or house.stairs.any(
      stair => not stair.is_spiral and stair.touches(room) and blocks(stair, room.floor, column)
    )
}

// A main flight is three columns wide, but there's space under its high end.
fn blocks(stair: Stair, floor: Int, column: Int) -> Bool {
  forward = if climbs_leftward(stair.floor) { -1 } else { 1 }
  if floor > stair.floor { return column == stair.column + forward }

  column == stair.column or column == stair.column - forward
}

// A stretch of free floor, and what stands on it.
data Bay { left: Int, right: Int, pieces: List<Piece> = [] }

fn Bay.spare(self) -> Int { @right - @left - @pieces.sum(piece => piece.width) }

fn bays_of(columns: [Int]) -> List<Bay> {
  var bays = List<Bay>()
  for column in columns {
    right = edge_x(column + 1) - wall_margin
    if columns.has(column - 1) {
      bays[bays.size - 1].right = right
    } else {
      bays.push(Bay { left: edge_x(column) + wall_margin, right })
    }
  }

  bays
}

// Each piece in turn goes in the emptiest bay, if it fits. Each bay is then spaced out evenly.
pub fn arrange(pieces: [Piece], columns: [Int], edit rng: Rng) -> List<Placed> {
  var bays = bays_of(columns)
  for piece in pieces {
    bays.sort_by(bay => -bay.spare())
    if bays.any(bay => bay.spare() >= piece.width) { bays[0].pieces.push(piece) }
  }

  var placed = List<Placed>()
  for edit bay in bays {
    rng.shuffle(edit bay.pieces)
    gap = bay.spare() / max(bay.pieces.size, 1)
    var x = bay.left + gap / 2
    for piece in bay.pieces {
      placed.push(Placed { piece, x: x + piece.width / 2, is_flipped: rng.chance(0.5) })
      x += piece.width + gap
    }
  }

  placed
}
