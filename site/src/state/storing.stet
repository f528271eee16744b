// Keeps the browser's storage in step with the desk, and tells the storyteller when it can't.
import widgets/toasts
import ../desk { Desk, Shelved }
import ../shelf
import ./autosave

// What the browser had no room for. Each case has the house's name.
pub type NoRoom = to_shelve(Text) | to_open(Text)

// Stores `next` in place of `now`, or else fails with every house still where it was. A house is
// stored in its new place before it leaves its old one.
pub fn store_move(now: Desk, next: Desk) fails NoRoom {
  arriving = shelf.difference(next.shelf, now.shelf)
  leaving = shelf.difference(now.shelf, next.shelf)
  if not shelf.put(arriving) { fail no_room_for(next, arriving) }

  if next.tale != now.tale {
    is_saved = autosave.write(next.tale)

    // While the shelf stays as it is, the page can go on without its save.
    if not is_saved and arriving.size + leaving.size > 0 {
      roll_back(now, arriving)
      fail no_room_for(next, arriving)
    }
  }

  if not leaving.is_empty() {
    shelf.erase(leaving)
    autosave.retry(next.tale)  // There may now be room for it.
  }
}

fn roll_back(now: Desk, arriving: [Shelved]) {
  shelf.erase(arriving)
  _ = autosave.write(now.tale)  // Or the slot would hold on to the house that wasn't saved.
}

fn no_room_for(next: Desk, arriving: [Shelved]) -> NoRoom {
  house = arriving.first() else return :to_open(next.tale.house_name())
  :to_shelve(house.tale.house_name())
}

pub fn report_no_room(no_room: NoRoom) {
  deed = match no_room {
    :to_shelve(name) => "keep “{name}” on the shelf"
    :to_open(name) => "open “{name}”"
  }

  toasts.show("The page couldn’t {deed}, since this browser won’t store any more.", kind: :warning)
}

pub fn report_damaged_save() {
  toasts.show(
    "Your saved house couldn’t be opened, so here’s an example.",
    kind: :warning,
    duration: 0s,
  )
}

pub fn report_damaged_shelf(count: Int) {
  houses = if count == 1 { "A house" } else { "{count} houses" }
  toasts.show("{houses} on your shelf couldn’t be opened.", kind: :warning, duration: 0s)
}
