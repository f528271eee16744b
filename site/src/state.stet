// What the page knows. Every change to the tale goes through `change`, so that it can be undone.
import storage
import extra/undo
import widgets/toasts
import ./brief { Dial }
import ./examples { Example }
import ./household { Resident }
import ./rules/kinds { Kind }
import ./rules/plan { Level, Room }
import ./saved { Saved }
import ./tale { Tale }
import ./whereabouts { Hour, whereabouts }

// The changes of one drag, or of one burst of typing, are undone together.
type Gesture = turning(Dial) | naming_house | naming_room(id: Int) | naming_resident(Resident)
data UnderWay { gesture: Gesture, start: Tale }

// Before it writes over a save that `Saved.read` refuses, the slot copies that to "tale.unread".
live store = storage.slot(
  "tale",
  Saved.of(Example.manor.tale()),
  from_text: Saved.read,
  on.outside_change: follow_other_tab(),
)

pub var tale = stored_tale() else Example.manor.tale()
pub var hour = Hour.afternoon

// A gesture goes into the history only when it ends, since it may end where it began.
var under_way: UnderWay? = none
live has_pending_step = @under_way is some(it) and it.start != @tale

// It forgets nothing, since it may have the only copy of a house that an example replaced.
var history = undo.History<Tale>.new(max_steps: Size.largest())

// The room as it was when it was chosen. It stays chosen for as long as it can be found again.
var chosen_room: Room? = none

pub live chosen = if @chosen_room is some(room) { @tale.find_again(room) } else { none }
pub live everyone = whereabouts(@tale.house.rooms, @tale.brief, @hour)
pub live can_undo = @history.can_undo() or @has_pending_step
pub live can_redo = @history.can_redo() and not @has_pending_step

fn stored_tale() -> Tale? { @store.found?.restore() }

task report_damaged_save {
  if @store.is_unreadable {
    toasts.show(
      "Your saved house couldn’t be opened, so here’s an example.",
      kind: :warning,
      duration: 0s,
    )
  }
}

// The history has to go, or Undo would erase the other tab's work.
fn follow_other_tab() {
  @tale = stored_tale() else return
  @history.clear()
  @under_way = none
}

fn save() { @store.set(Saved.of(@tale)) }

// A claim can't name a callback's call, so `change` makes it through this.
fn attempt<E: Copy>(make_change: fn(edit Tale) fails E, edit draft: Tale) {
  make_change(edit draft)
}

fn change<E: Copy>(make_change: fn(edit Tale) fails E, part_of: Gesture? = none) {
  // If the change is refused, the page says so, and nothing is kept or saved.
  claim after attempt(_, _) failed _ { toasts.show called }
  claim before keep(_, _) { attempt returned _ }
  claim before save() { attempt returned _ }

  var draft = @tale
  attempt(make_change, edit draft) catch _ {
    toasts.show("That won’t fit around the locked rooms. Try unlocking one.", kind: :warning)
    return
  }

  if draft != @tale { keep(draft, part_of) }
}

fn keep(take changed: Tale, part_of: Gesture?) {
  if part_of != @under_way?.gesture { end_gesture() }
  match part_of {
    none => @history.record(@tale)
    some(gesture) => if @under_way is none { @under_way = UnderWay { gesture, start: @tale } }
  }

  @tale = changed
  save()
}

pub fn end_gesture() {
  if @under_way is some(it) and it.start != @tale { @history.record(it.start) }
  @under_way = none
}

pub fn step_back() {
  end_gesture()
  if @history.undo(edit @tale) { save() }
}

pub fn step_forward() {
  end_gesture()
  if @history.redo(edit @tale) { save() }
}

pub fn set_hour(chosen: Hour) { @hour = chosen }

pub fn turn(dial: Dial, level: Level) {
  change(it => it.turn(dial, level), part_of: :turning(dial))
}

pub fn rebuild() {
  seed = u32.wrap(Random.below(1 << 32))
  change(it => it.reshuffle(seed))
}

pub fn rename_house(title: Str) { change(it => it.rename_house(title), part_of: :naming_house) }

pub fn rename_room(id: Int, name: Str) {
  change(it => it.rename_room(id, name), part_of: :naming_room(id))
}

pub fn rename_resident(resident: Resident, name: Str) {
  change(it => it.rename_resident(resident, name), part_of: :naming_resident(resident))
}

pub fn add_room(kind: Kind) { change(it => it.add_room(kind)) }

pub fn remove_room(id: Int) { change(it => it.remove_room(id)) }

pub fn open_example(example: Example) {
  choose(none)
  change(it => it = example.tale())
}

pub fn choose(position: Size?) { @chosen_room = position.map(it => @tale.house.rooms[it]) }

pub fn toggle_lock(position: Size) { change(it => it.toggle_lock(position)) }

pub fn toggle_chosen_lock() { toggle_lock(@chosen else return) }

pub fn unlock_all() { change(it => it.unlock_all()) }
