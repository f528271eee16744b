// Grows a house from a brief. The same brief always gives the same house.
import random
import ../brief { Brief }
import ../choices/clashes { clash }
import ../choices/fires { check_fires, is_heated_as_asked }
import ../choices/fit { fits, is_as_asked }
import ../choices/place_checks { check_places }
import ../choices/rows { Row, rows_of }
import ../rules/house { House, has_clear_ends, inspect }
import ../rules/plan { Plan, Room, door_column, is_indoors }
import ./commission { Commission }
import ./proposal { Approach, propose }

pub data BrokenLock {}
pub data CellarUpstairs {}

// Around locked rooms, one row may take the only site that another could have had.
const tries = 8

// These aren't rules of every House, since one that was saved before they were made has to open.
pub spec fn is_up_to_date(house: House) -> Bool {
  (every room in house.rooms {
    if room.kind is :crypt | :wine_cellar { room.floor == -1 or room.is_locked }
  }) and (every stair in house.stairs { has_clear_ends(stair, house.rooms, house.shaft) })
}

// The room is just as it was, and the dumbwaiter has neither come into it, left it nor moved in it.
pub spec fn is_kept(room: Room, before: House, after: House) -> Bool {
  after.rooms.has(room)
    and after.shaft.crosses(room) == before.shaft.crosses(room)
    and (if before.shaft.crosses(room) { after.shaft.column == before.shaft.column })
}

// Every locked room is kept, and no other has become locked.
pub spec fn keeps_locks(before: House, after: House) -> Bool {
  (every room in before.rooms {
    if room.is_locked { is_kept(room, before, after) }
  })
    and (every room in after.rooms {
      if room.is_locked { before.rooms.has(room) }
    })
}

pub fn build(brief: Brief) -> House {
  claim if succeeds { is_as_asked(brief.wishes, brief.dials.height, result.rooms) }
  claim if succeeds { is_heated_as_asked(brief.wishes, result.rooms) }
  claim if succeeds { is_up_to_date(result) }
  claim if succeeds {
    every room in result.rooms { not room.is_locked }
  }

  grow(Commission { brief }, [])
}

// Builds a new house around the locked rooms of this one.
pub fn rebuild(before: House, brief: Brief) -> House {
  claim if succeeds { is_as_asked(brief.wishes, brief.dials.height, result.rooms) }
  claim if succeeds { is_heated_as_asked(brief.wishes, result.rooms) }
  claim if succeeds { is_up_to_date(result) and keeps_locks(before, result) }

  locked = before.rooms.filter(room => room.is_locked)
  if locked.is_empty() { return build(brief) }

  grow(Commission { brief, locked, previous_shaft: before.shaft }, before.rooms)
}

// The places come into it only if the house that would grow without them doesn't fit.
fn grow(commission: Commission, previous_rooms: [Room]) -> House {
  claim if succeeds { fulfills(result, commission) }

  brief = commission.brief
  check_places(brief)
  plain = propose(commission)
  if accept(plain, commission) is some(house) { return house }

  rows = rows_of(brief, commission.locked).filter(row => row.is_asked())
  var approach = Approach { rows, guide: plain.rooms }, rng = random.new(brief.seed)
  for attempt in 0..tries {
    approach.shuffle(edit rng)
    approach.is_tight = 2 * attempt >= tries
    found = accept(propose(commission, approach: approach), commission) catch _ { continue }
    if found is some(house) { return house }
  }

  // There's always space for a row where it already is, so Rebuild isn't refused for its sake.
  approach.staying = rows.flat_map(row => able_to_stay(row, brief, previous_rooms))
  accept(propose(commission, approach: approach), commission)
    else fail clash(:no_space, approach.rows.flat_map(row => row.wishes))
}

// The row's unlocked rooms, if they're in their place. A crypt doesn't stay upstairs, and no room
// stays on a main floor that the house has just lost.
fn able_to_stay(row: Row, brief: Brief, previous_rooms: [Room]) -> List<Room> {
  rooms = previous_rooms.filter(room => row.has(room) and not room.is_locked)
  must_move = rooms.any(
    room => (room.kind.is_underground() and room.floor >= 0)
      or (room.floor > brief.dials.height and is_indoors(previous_rooms, room.floor, door_column))
  )
  if must_move or not fits(row.wishes, brief.dials.height, previous_rooms) { [] } else { rooms }
}

spec fn fulfills(house: House, commission: Commission) -> Bool {
  is_approved(house, commission)
    and is_as_asked(commission.brief.wishes, commission.brief.dials.height, house.rooms)
    and is_heated_as_asked(commission.brief.wishes, house.rooms)
}

// Gives none if a room isn't in its place, and fails if the plan has any other fault.
fn accept(take plan: Plan, commission: Commission) -> House? {
  claim if succeeds and result is some(house) { fulfills(house, commission) }

  Brief { wishes, dials, .. } = commission.brief
  if not fits(wishes, dials.height, plan.rooms) { return none }

  check_fires(wishes, plan.rooms)
  approve(plan, commission)
}

// The house has just the commission's locked rooms, and the dumbwaiter is where it was in each of
// them.
spec fn is_approved(house: House, commission: Commission) -> Bool {
  Commission { locked, previous_shaft, .. } = commission
  is_up_to_date(house)
    and (every room in house.rooms {
      if room.is_locked { locked.has(room) }
    })
    and (every room in locked {
      house.rooms.has(room)
        and (if previous_shaft is some(shaft) {
          shaft.column_in(room) == house.shaft.column_in(room)
        })
    })
}

fn approve(take plan: Plan, commission: Commission) -> House {
  claim if succeeds {
    result.rooms == plan.rooms and is_approved(result, commission)
  }

  Commission { locked, previous_shaft, .. } = commission
  if plan.rooms.any(room => room.kind.is_underground() and room.floor >= 0 and not room.is_locked) {
    fail CellarUpstairs {}
  }

  if plan.rooms.any(room => room.is_locked and not locked.has(room)) { fail BrokenLock {} }
  for room in locked {
    if not plan.rooms.has(room) { fail BrokenLock {} }
    if previous_shaft is some(shaft) and shaft.column_in(room) != plan.shaft.column_in(room) {
      fail BrokenLock {}
    }
  }

  inspect(plan)
}
