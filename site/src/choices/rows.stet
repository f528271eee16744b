// Strings the listed rooms into rows of neighbors, and works out where each row could stand.
import ../brief { Brief, Wish }
import ../rules/plan { Room, all_floors }
import ./clashes { clash }
import ./place { Wing }

// Each entry is next to the one before it. A room that has no neighbor is a row by itself.
pub data Row { wishes: List<Wish>, floors: List<Int>, wings: List<Wing> }

pub fn Row.is_asked(self) -> Bool { @wishes.any(wish => wish.place.is_asked()) }

pub fn Row.has(self, room: Room) -> Bool { @wishes.any(wish => room.wish == wish.id) }

// Every entry is in one row. Fails if the neighbors can't stand in a line.
pub fn rows_of(brief: Brief, locked: [Room]) -> List<Row> {
  var rows = List<Row>(), waiting = brief.wishes
  for wish in brief.wishes {
    neighbors = neighbors_of(wish, brief.wishes)
    if neighbors.size > 2 { fail clash(:three_neighbors, [wish] + neighbors) }
  }

  while waiting.first_where(wish => neighbors_of(wish, waiting).size < 2) is some(end) {
    var line = List<Wish>(), next: Wish? = end
    while next is some(wish) {
      line.push(wish)
      waiting.retain(other => other.id != wish.id)
      next = neighbors_of(wish, waiting).first()
    }

    rows.push(row_of(line, brief.dials.height, locked))
  }

  if not waiting.is_empty() { fail clash(:ring, waiting) }

  rows
}

// Either of two rooms may be the one that asks.
fn neighbors_of(wish: Wish, wishes: [Wish]) -> List<Wish> {
  wishes.filter(other => wish.place.next_to == other.id or other.place.next_to == wish.id)
}

fn row_of(wishes: [Wish], height: Int, locked: [Room]) -> Row {
  var floors = all_floors, wings: List<Wing> = Wing.all
  if wishes.size > 1 { floors.retain(floor => floor <= height) }
  for wish in wishes {
    if wish.place.storey is some(storey) { floors.retain(floor => storey.has(floor, height)) }
    if wish.place.wing is some(wing) { wings.retain(it => it == wing) }

    // A lock can keep a crypt upstairs, if it was saved there, but only by itself.
    room: read Room? = locked.first_where(it => it.wish == wish.id)
    if wish.kind.is_underground() and (room is none or wishes.size > 1) {
      floors.retain(floor => floor < 0)
    }

    if room is some(fixed) {
      floors.retain(floor => floor == fixed.floor)
      wings.retain(wing => wing.has(fixed))
    }
  }

  Row { wishes, floors, wings }
}
