// The desks that Undo and Redo can bring back.
import extra/undo
import ../brief { Dial }
import ../desk { Desk }
import ../household { Resident }
import ../tale { Tale }

// The changes of one drag, or of one burst of typing, are undone together.
pub type Gesture = turning(Dial) | naming_house | naming_room(id: Int) | naming_resident(Resident)
data UnderWay { gesture: Gesture, start: Desk }

// It forgets nothing, so any house of this visit can be had back.
var steps = undo.History<Desk>.new(max_steps: Size.largest())

// A gesture becomes a step only when it ends, since it may end where it began.
var under_way: UnderWay? = none

fn has_pending_step(open: Tale) -> Bool { @under_way is some(it) and it.start.tale != open }

pub fn can_go_back(open: Tale) -> Bool { @steps.can_undo() or has_pending_step(open) }

pub fn can_go_forward(open: Tale) -> Bool { @steps.can_redo() and not has_pending_step(open) }

// Notes a change to this desk, as a step or as a part of one.
pub fn record(before: Desk, part_of: Gesture? = none) {
  if part_of != @under_way?.gesture { end_gesture(before.tale) }
  match part_of {
    none => @steps.record(before)
    some(gesture) => if @under_way is none { @under_way = UnderWay { gesture, start: before } }
  }
}

pub fn end_gesture(open: Tale) {
  if @under_way is some(it) and it.start.tale != open { @steps.record(it.start) }
  @under_way = none
}

// Each of these returns false if there's no step to take.
pub fn go_back(edit desk: Desk) -> ignorable Bool { @steps.undo(edit desk) }

pub fn go_forward(edit desk: Desk) -> ignorable Bool { @steps.redo(edit desk) }

pub fn clear() {
  @steps.clear()
  @under_way = none
}
