// Takes in what other tabs have stored. Each function gives the desk that this tab should go on
// with, or none if there's nothing new.
import page
import ../desk { Desk }
import ../shelf
import ../tale { Tale }
import ./autosave
import ./storing { NoRoom }

pub fn take_in_shelf(ours: Desk) -> Desk? {
  houses = shelf.read(ours.shelf)
  if shelf.ids(houses) == shelf.ids(ours.shelf) { return none }

  Desk { tale: ours.tale, shelf: houses }
}

// Fails if that would cost this tab's house. The news then waits for the next call.
pub fn take_in_house(ours: Desk) -> Desk? fails NoRoom {
  var next: Desk? = none
  if autosave.has_news() and autosave.read() is some(theirs) and theirs != ours.tale {
    next = make_way(ours, theirs)
    if autosave.has_failed { _ = autosave.write(theirs) }  // The slot then follows the tabs again.
  }

  autosave.mark_seen()
  next
}

// If the save was damaged or couldn't be written, this tab may have the only copy of its house,
// which then goes on the shelf.
fn make_way(ours: Desk, theirs: Tale) -> Desk fails NoRoom {
  is_stored = autosave.held(ours.tale) or ours.shelf.any(it => it.tale.value == ours.tale)
  if is_stored { return Desk { tale: theirs, shelf: ours.shelf } }

  var next = ours
  next.open(theirs, page.uuid())
  is_shelved = shelf.put(shelf.difference(next.shelf, ours.shelf))
  if not is_shelved { fail :to_shelve(ours.tale.house_name()) }

  next
}
