// Runs a flue from each fireplace to the roof.
import ./plan { Column, Floor, Room }

// A flue rises straight from floor `bottom`, and comes out of the roof over floor `top`.
pub data Flue { column: Column, bottom: Floor, top: Floor }

// The flue passes this fireplace, and ends on top of a room that has no other room over it.
pub spec fn vents(flue: Flue, floor: Int, column: Int, rooms: [Room]) -> Bool {
  flue.column == column
    and flue.bottom <= floor <= flue.top
    and (any room in rooms { room.has_cell(flue.top, column) })
    and (every room in rooms {
      if room.spans(column) { room.floor <= flue.top }
    })
}

// The flue that this fireplace shares with all the others in its column.
fn flue_through(floor: Floor, column: Column, rooms: [Room]) -> Flue {
  proved require any room in rooms { room.has_cell(floor, column) }
  claim vents(result, floor, column, rooms)

  var bottom = floor, top = floor
  for room in rooms {
    if room.fireplace == column { bottom = min(bottom, room.floor) }
    if room.spans(column) { top = max(top, room.floor) }
  }

  Flue { column, bottom, top }
}

pub fn run_flues(rooms: [Room]) -> List<Flue> {
  proved require every room in rooms {
    if room.fireplace is some(column) { room.spans(column) }
  }

  claim every room in rooms {
    if room.fireplace is some(column) {
      any flue in result { vents(flue, room.floor, column, rooms) }
    }
  }

  var flues = List<Flue>()
  for room in rooms {
    column = room.fireplace else continue
    flue = flue_through(room.floor, column, rooms)
    if not flues.has(flue) { flues.push(flue) }
  }

  flues
}
