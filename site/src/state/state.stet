// The desk that the page shows, and all that the storyteller can do to it. It changes in four ways:
// - `change` edits the open house, as a step of Undo.
// - `rearrange` opens or removes a house, as a step of Undo.
// - `step_back` and `step_forward` bring back the desk of another step.
// - `catch_up` follows another tab, which may shelve this tab's house, and can't be undone.
import page
import storage
import widgets/toasts
import ../brief { Dial }
import ../builder/builder { BrokenLock, CellarUpstairs }
import ../choices/clashes { Clash }
import ../choices/fires { Fire }
import ../choices/place { Choice }
import ../choices/wording
import ../desk { Desk }
import ../examples { Example }
import ../household { Resident }
import ../rules/house { Fault }
import ../rules/kinds { Kind }
import ../rules/plan { Level }
import ../shelf
import ../tale { Tale }
import ../whereabouts { Hour, whereabouts }
import ./autosave
import ./history { Gesture }
import ./other_tabs
import ./selection
import ./storing

// It fails if the places or the locked rooms rule it out.
type Change = fn(edit Tale) fails Fault | CellarUpstairs | BrokenLock | Clash

live outside_writes = storage.watch("", on.outside_change: _ = catch_up())

var desk = Desk { tale: autosave.read() else Example.manor.tale(), shelf: shelf.read([]) }
pub live tale = @desk.tale
pub live labels = wording.labels_of(@tale)
pub live shelved = @desk.shelf
pub var hour = Hour.afternoon
pub live everyone = whereabouts(@tale.house.rooms, @tale.brief, @hour)
pub live can_undo = history.can_go_back(@tale)
pub live can_redo = history.can_go_forward(@tale)

task report_damage {
  if autosave.is_damaged { storing.report_damaged_save() }
  damaged = shelf.set_aside_damaged(@shelved)
  if damaged > 0 { storing.report_damaged_shelf(damaged) }
}

// This has to be done before this tab stores anything. If it can't be, the page says why, and this
// returns false.
fn catch_up() -> Bool {
  follow_other_tabs() catch no_room {
    storing.report_no_room(no_room)
    return false
  }

  true
}

fn follow_other_tabs() {
  if other_tabs.take_in_shelf(@desk) is some(theirs) { follow(theirs) }
  if other_tabs.take_in_house(@desk) is some(theirs) { follow(theirs) }
}

// The history has to go, or Undo would erase the other tab's work.
fn follow(take theirs: Desk) {
  @desk = theirs
  history.clear()
}

// Stores this desk and shows it, or else says why not and returns false.
fn move_to(take next: Desk) -> Bool {
  // The open house isn't written over unless the shelf has been stored.
  claim before autosave.write(_) { shelf.put returned true }
  claim if shelf.put returned false { not result }
  claim result or toasts.show called

  storing.store_move(@desk, next) catch no_room {
    storing.report_no_room(no_room)
    return false
  }

  @desk = next
  true
}

// A claim can't name a callback's call, so `change` makes it through this.
fn attempt(make_change: Change, edit draft: Tale) { make_change(edit draft) }

fn change(make_change: Change, part_of: Gesture? = none) {
  // If the change is refused, the page says so, and nothing is kept or saved.
  claim after attempt(_, _) failed _ { toasts.show called }
  claim before keep(_, _) { attempt returned _ }
  claim before autosave.write(_) { attempt returned _ }

  seen = copy @tale
  var draft = seen
  attempt(make_change, edit draft) catch failure {
    why = match failure {
      Clash(clash) => wording.refusal(clash, @labels)
      else => "That won’t fit around the locked rooms. Try unlocking one."
    }

    toasts.show(why, kind: :warning)
    return
  }

  // It's dropped if it was made to a house that another tab has since changed or replaced.
  if draft != seen and catch_up() and @tale == seen { keep(draft, part_of) }
}

fn keep(take changed: Tale, part_of: Gesture?) {
  history.record(@desk, part_of: part_of)
  @desk.tale = changed
  _ = autosave.write(@tale)
}

// Returns false if the browser won't store the change.
fn rearrange(make_change: fn(edit Desk)) -> Bool {
  end_gesture()
  before = copy @desk
  var next = @desk
  make_change(edit next)
  if next == before { return true }
  if not move_to(next) { return false }

  history.record(before)
  true
}

pub fn end_gesture() { history.end_gesture(@tale) }

pub fn step_back() {
  if not catch_up() { return }

  end_gesture()
  var earlier = copy @desk
  if history.go_back(edit earlier) and not move_to(earlier) { history.go_forward(edit earlier) }
}

pub fn step_forward() {
  if not catch_up() { return }

  end_gesture()
  var later = copy @desk
  if history.go_forward(edit later) and not move_to(later) { history.go_back(edit later) }
}

pub fn set_hour(chosen: Hour) { @hour = chosen }

pub fn turn(dial: Dial, level: Level) {
  change(it => it.turn(dial, level), part_of: :turning(dial))
}

pub fn rebuild() {
  seed = u32.wrap(Random.below(1 << 32))
  change(it => it.reshuffle(seed))
}

pub fn rename_house(title: Str) { change(it => it.rename_house(title), part_of: :naming_house) }

pub fn rename_room(id: Int, name: Str) {
  change(it => it.rename_room(id, name), part_of: :naming_room(id))
}

pub fn rename_resident(resident: Resident, name: Str) {
  change(it => it.rename_resident(resident, name), part_of: :naming_resident(resident))
}

pub fn add_room(kind: Kind) { change(it => it.add_room(kind)) }

pub fn remove_room(id: Int) { change(it => it.remove_room(id)) }

pub fn ask(id: Int, choice: Choice) { change(it => it.ask(id, choice)) }

pub fn ask_for_fire(id: Int, fireplace: Fire?) { change(it => it.ask_for_fire(id, fireplace)) }

pub fn open_example(example: Example) {
  if not catch_up() { return }

  new_id = page.uuid()
  if rearrange(it => it.open(example.tale(), new_id)) { selection.choose(none) }
}

pub fn open_shelved(id: Str) {
  if not catch_up() { return }

  position = @shelved.find_where(house => house.id == id) else return
  new_id = page.uuid()
  if rearrange(it => it.take_down(position, new_id)) { selection.choose(none) }
}

pub fn remove_shelved(id: Str) {
  // This goes ahead even if there's no room to catch up, since it may make that room.
  follow_other_tabs() catch _ {}
  _ = rearrange(it => it.remove(id))

  // So it tries again, and only now would the page say that there's no room.
  _ = catch_up()
}

pub fn toggle_lock(position: Size) { change(it => it.toggle_lock(position)) }

pub fn unlock_all() { change(it => it.unlock_all()) }
