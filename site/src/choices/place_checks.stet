// Finds the places that no house could give.
import ../brief { Brief }
import ../rules/plan { Room }
import ./clashes { Clash, clash }
import ./place { Storey }
import ./rows { Row, rows_of }

pub const most_in_turrets = 4

// If this passes, the builder finds a house, so long as no room is locked.
pub fn check_places(brief: Brief) fails Clash {
  too_high = brief.wishes.filter(it => (it.place.storey?.floor else 0) > brief.dials.height)
  if not too_high.is_empty() { fail clash(:missing_floor, too_high) }

  in_turrets = brief.wishes.filter(it => it.place.storey == Storey.turret)
  for wish in in_turrets {
    if wish.kind.use == :essential { fail clash(:shaft_in_turret, [wish]) }
  }

  check_rows(brief, [])
  if in_turrets.size > most_in_turrets { fail clash(:too_many_in_turrets, in_turrets) }
}

// For places that have passed `check_places`. The locked rooms may still leave them no space.
pub fn check_locks(brief: Brief, locked: [Room]) fails Clash {
  check_rows(brief, locked) catch found {
    fail if found.reason == :turret_neighbor { found } else { Clash { ..found, reason: :locked } }
  }
}

fn check_rows(brief: Brief, locked: [Room]) fails Clash {
  rows = rows_of(brief, locked)
  for row in rows.filter(it => it.is_asked()) {
    is_in_turret = row.wishes.any(it => it.place.storey == Storey.turret)
      or locked.any(room => row.has(room) and room.floor > brief.dials.height)
    if is_in_turret and row.wishes.size > 1 { fail clash(:turret_neighbor, row.wishes) }
    if row.wings.is_empty() { fail clash(:split_wings, row.wishes) }
    if row.floors.is_empty() {
      has_crypt = row.wishes.any(it => it.kind.is_underground())
      fail clash(if has_crypt { :out_of_cellar } else { :split_floors }, row.wishes)
    }
  }

  ends = rows.filter(row => row.wishes.any(it => it.kind.use == :essential))
  if ends.any(row => row.is_asked()) { check_shaft(ends) }
}

// `ends` are the rows that have the kitchen and the dining room.
fn check_shaft(ends: [Row]) fails Clash {
  concerned = ends.flat_map(row => row.wishes)
  [one, other] = ends else fail clash(:shaft_on_one_floor, concerned)
  if one.floors.size == 1 and one.floors == other.floors {
    fail clash(:shaft_on_one_floor, concerned)
  }

  if not one.wings.any(wing => other.wings.has(wing)) { fail clash(:shaft_across_wings, concerned) }
}
