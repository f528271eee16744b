// What the page knows. Every change to the tale goes through `change`, and every change to the
// shelf through `rearrange`, so that they can be undone.
import page
import storage
import widgets/toasts
import ../brief { Dial }
import ../builder/builder { BrokenLock, CellarUpstairs }
import ../desk { Desk }
import ../examples { Example }
import ../household { Resident }
import ../places/clashes { Clash }
import ../places/fires { Fire }
import ../places/place { Choice }
import ../places/wording
import ../rules/house { Fault }
import ../rules/kinds { Kind }
import ../rules/plan { Level }
import ../shelf
import ../tale { Tale }
import ../whereabouts { Hour, whereabouts }
import ./autosave
import ./history { Gesture }
import ./selection

live other_tabs = storage.watch("", on.outside_change: _ = catch_up())

var desk = Desk { tale: autosave.read() else Example.manor.tale(), shelf: shelf.read([]) }
pub live tale = @desk.tale
pub live labels = wording.labels_of(@tale)
pub live shelved = @desk.shelf
pub var hour = Hour.afternoon

pub live everyone = whereabouts(@tale.house.rooms, @tale.brief, @hour)
pub live can_undo = history.can_go_back(@tale)
pub live can_redo = history.can_go_forward(@tale)

task report_damaged_save {
  if autosave.is_damaged {
    toasts.show(
      "Your saved house couldn’t be opened, so here’s an example.",
      kind: :warning,
      duration: 0s,
    )
  }
}

task report_damaged_shelf {
  damaged = shelf.set_aside_damaged(@shelved)
  if damaged > 0 {
    houses = if damaged == 1 { "A house" } else { "{damaged} houses" }
    toasts.show("{houses} on your shelf couldn’t be opened.", kind: :warning, duration: 0s)
  }
}

// Takes in what other tabs have stored, which has to be done before this one stores anything.
// Returns false if that would cost this tab's house, and says why unless it `is_quiet`.
fn catch_up(is_quiet: Bool = false) -> Bool {
  houses = shelf.read(@shelved)
  if shelf.ids(houses) != shelf.ids(@shelved) { follow(Desk { tale: @tale, shelf: houses }) }

  if autosave.has_news() and autosave.read() is some(theirs) and theirs != @tale {
    // If the save was damaged or couldn't be written, this tab may have the only copy of its house.
    is_stored = autosave.held(@tale) or houses.any(it => it.tale.value == @tale)
    var next = @desk
    if is_stored { next.tale = theirs } else { next.open(theirs, page.uuid()) }
    if not put_on_shelf(next) {
      if not is_quiet { refuse(next) }
      return false
    }

    follow(next)
    if autosave.has_failed { _ = autosave.write(theirs) }
  }

  autosave.mark_seen()
  true
}

// The history has to go, or Undo would erase the other tab's work.
fn follow(take theirs: Desk) {
  @desk = theirs
  history.clear()
}

// Stores the houses that are new to this desk's shelf, and returns false if the browser won't.
fn put_on_shelf(next: Desk) -> Bool { shelf.put(shelf.difference(next.shelf, @shelved)) }

// Stores this desk and shows it, or else says why not and returns false. A house is stored in its
// new place before it leaves its old one.
fn move_to(take next: Desk) -> Bool {
  // The open house isn't written over unless the shelf has been stored.
  claim before autosave.write(_) { shelf.put returned true }
  claim if shelf.put returned false { not result }
  claim result or toasts.show called

  if not put_on_shelf(next) {
    refuse(next)
    return false
  }

  // While the shelf stays as it is, the page can go on without its save.
  if next.tale != @tale
      and not autosave.write(next.tale)
      and shelf.ids(next.shelf) != shelf.ids(@shelved) {
    refuse(next)
    _ = autosave.write(@tale)  // Or the slot would hold on to the other house.
    return false
  }

  leaving = shelf.difference(@shelved, next.shelf)
  shelf.erase(leaving)
  @desk = next

  // There may now be room for the open house.
  if not leaving.is_empty() { autosave.retry(@tale) }
  true
}

fn refuse(next: Desk) {
  arriving = shelf.difference(next.shelf, @shelved)
  shelf.erase(arriving)
  deed = if arriving.first() is some(house) {
    "keep “{house.tale.house_name()}” on the shelf"
  } else {
    "open “{next.tale.house_name()}”"
  }

  toasts.show("The page couldn’t {deed}, since this browser won’t store any more.", kind: :warning)
}

// A claim can't name a callback's call, so `change` makes it through this.
fn attempt(
  make_change: fn(edit Tale) fails Fault | CellarUpstairs | BrokenLock | Clash,
  edit draft: Tale,
) {
  make_change(edit draft)
}

fn change(
  make_change: fn(edit Tale) fails Fault | CellarUpstairs | BrokenLock | Clash,
  part_of: Gesture? = none,
) {
  // If the change is refused, the page says so, and nothing is kept or saved.
  claim after attempt(_, _) failed _ { toasts.show called }
  claim before keep(_, _) { attempt returned _ }
  claim before autosave.write(_) { attempt returned _ }

  seen = copy @tale
  var draft = seen
  attempt(make_change, edit draft) catch failure {
    why = match failure {
      Clash(clash) => wording.refusal(clash, @labels)
      else => "That won’t fit around the locked rooms. Try unlocking one."
    }

    toasts.show(why, kind: :warning)
    return
  }

  // It's dropped if it was made to a house that another tab has since changed or replaced.
  if draft != seen and catch_up() and @tale == seen { keep(draft, part_of) }
}

fn keep(take changed: Tale, part_of: Gesture?) {
  history.record(@desk, part_of: part_of)
  @desk.tale = changed
  _ = autosave.write(@tale)
}

// Returns false if the browser won't store the change.
fn rearrange(make_change: fn(edit Desk)) -> Bool {
  end_gesture()
  before = copy @desk
  var next = @desk
  make_change(edit next)
  if next == before { return true }
  if not move_to(next) { return false }

  history.record(before)
  true
}

pub fn end_gesture() { history.end_gesture(@tale) }

pub fn step_back() {
  if not catch_up() { return }

  end_gesture()
  var earlier = copy @desk
  if history.go_back(edit earlier) and not move_to(earlier) { history.go_forward(edit earlier) }
}

pub fn step_forward() {
  if not catch_up() { return }

  end_gesture()
  var later = copy @desk
  if history.go_forward(edit later) and not move_to(later) { history.go_back(edit later) }
}

pub fn set_hour(chosen: Hour) { @hour = chosen }

pub fn turn(dial: Dial, level: Level) {
  change(it => it.turn(dial, level), part_of: :turning(dial))
}

pub fn rebuild() {
  seed = u32.wrap(Random.below(1 << 32))
  change(it => it.reshuffle(seed))
}

pub fn rename_house(title: Str) { change(it => it.rename_house(title), part_of: :naming_house) }

pub fn rename_room(id: Int, name: Str) {
  change(it => it.rename_room(id, name), part_of: :naming_room(id))
}

pub fn rename_resident(resident: Resident, name: Str) {
  change(it => it.rename_resident(resident, name), part_of: :naming_resident(resident))
}

pub fn add_room(kind: Kind) { change(it => it.add_room(kind)) }

pub fn remove_room(id: Int) { change(it => it.remove_room(id)) }

pub fn ask(id: Int, choice: Choice) { change(it => it.ask(id, choice)) }

pub fn ask_for_fire(id: Int, fireplace: Fire?) { change(it => it.ask_for_fire(id, fireplace)) }

pub fn open_example(example: Example) {
  if not catch_up() { return }

  new_id = page.uuid()
  if rearrange(it => it.open(example.tale(), new_id)) { selection.choose(none) }
}

pub fn open_shelved(id: Str) {
  if not catch_up() { return }

  position = @shelved.find_where(house => house.id == id) else return
  new_id = page.uuid()
  if rearrange(it => it.take_down(position, new_id)) { selection.choose(none) }
}

pub fn remove_shelved(id: Str) {
  // This goes ahead even if the tab is behind, since it makes the room to catch up.
  _ = catch_up(is_quiet: true)
  _ = rearrange(it => it.remove(id))
  _ = catch_up()
}

pub fn toggle_lock(position: Size) { change(it => it.toggle_lock(position)) }

pub fn unlock_all() { change(it => it.unlock_all()) }
