import random
import test_tabs { BoundingBox, BrowserTab, css, open_blank_tab, open_tab, role, wait }
import ./examples { Example }
import ./helpers { any_name, expect_whole_controls, fits_across, open_example, open_shelved, saved_by, shelved, spoiled, stair_in_shaft, warning, window_of }

with test_tabs

const name_field = "Name of the house"

fn lock(tab: BrowserTab, title: Str) {
  tab.click(role(:tab, "Rooms"))
  tab.click("Lock {title}")
}

fn shelved_names(tab: BrowserTab) -> List<Text> { shelved(tab).map(row => "{row.cut(':').0}") }

// A is on the shelf, and B is open.
fn open_b_after_a() -> BrowserTab {
  tab = open_tab("/")
  tab.type(name_field, "A")
  open_example(tab, "Highmarch")
  tab.type(name_field, "B")
  tab
}

test "only changed houses are shelved, last first, and two may share a name" {
  tab = open_tab("/")
  for title in ["Highmarch", "Widow’s End"] { open_example(tab, title) }
  expect shelved(tab) == []

  for (title, next) in [
    ("Kitchen", "Thistledown Manor"),
    ("Parlor", "Thistledown Manor"),
    ("Library", "Highmarch"),
  ] {
    lock(tab, title)
    open_example(tab, next)
  }

  expect shelved(tab)
    == ["Thistledown Manor: 20 rooms", "Thistledown Manor: 20 rooms", "Widow’s End: 8 rooms"]
  for row, kind in ["library", "parlor", "kitchen"] {
    open_shelved(tab, row)
    expect saved_by(tab).plan.rooms.filter(it => it.is_locked).map(it => it.kind.name) == [kind]
    tab.click("Undo")
  }
}

test "an example that was changed and changed back isn't shelved" {
  tab = open_tab("/")
  for _ in 0..2 { lock(tab, "Kitchen") }
  tab.click(role(:tab, "Residents"))
  for name in ["Jo", ""] { tab.type("Rename Hester", name) }

  open_example(tab, "Highmarch")
  expect shelved(tab) == []
}

test "Undo and Redo of an opening swap the houses back" {
  tab = open_b_after_a()
  open_shelved(tab, 0)
  expect tab.value(name_field) == "A" and shelved_names(tab) == ["B"]
  tab.click("Undo")
  expect tab.value(name_field) == "B" and shelved_names(tab) == ["A"]
  tab.click("Redo")
  expect tab.value(name_field) == "A" and shelved_names(tab) == ["B"]
  tab.click("Undo")
  tab.reload()
  expect tab.value(name_field) == "B" and shelved_names(tab) == ["A"]
}

test "a house that can't be shelved stays open, and the page says so" {
  tab = open_tab("/")
  tab.type(name_field, "A")
  tab.set_storage_full(true)
  open_example(tab, "Highmarch")
  expect tab.has_text(warning, "couldn’t keep “A” on the shelf")
  expect tab.value(name_field) == "A" and shelved(tab) == []
  tab.reload()
  expect tab.value(name_field) == "A" and shelved(tab) == []
}

test "a house stays on the shelf if it can't be saved as the open one" {
  tab = open_tab("/")
  tab.type(name_field, "A")
  open_example(tab, "Widow’s End")
  tab.set_storage_full(true)
  each(open_shelved(tab, 0), tab.click("Undo"))
  expect tab.has_text(warning, "couldn’t open “A”")
  expect tab.value(name_field) == "Widow’s End" and shelved_names(tab) == ["A"]
  tab.reload()
  expect tab.value(name_field) == "Widow’s End" and shelved_names(tab) == ["A"]
}

test "an Undo or a Redo that can't be stored waits until it can" {
  tab = open_b_after_a()
  open_shelved(tab, 0)
  for (button, before, after) in [("Undo", "A", "B"), ("Redo", "B", "A")] {
    tab.set_storage_full(true)
    tab.click(button)
    expect tab.value(name_field) == before and shelved_names(tab) == [after]
    tab.set_storage_full(false)
    tab.click(button)
    expect tab.value(name_field) == after and shelved_names(tab) == [before]
  }
}

// The open house and then the shelf, as a new tab finds them.
fn stored_houses() -> List<Text> {
  tab = open_tab("/")
  [tab.value(name_field)] + shelved_names(tab)
}

// Does what another tab would to open A and shelve B, and this tab doesn't hear of it.
fn swap_unheard(tab: BrowserTab) {
  other = open_blank_tab(browser: "other")
  for key in tab.stored_keys(:local) {
    other.store(:local, key, tab.stored(:local, key))
    tab.store(:local, key, none, is_heard: false)
  }

  other.visit("/")
  open_shelved(other, 0)
  for key in other.stored_keys(:local) {
    tab.store(:local, key, other.stored(:local, key), is_heard: false)
  }
}

test "a tab that hasn't heard of an opening loses and doubles no house" {
  set_time_limit(120s)
  tab = open_b_after_a()
  tab.click("Rebuild")
  tab.click("Undo")
  swap_unheard(tab)
  match each("change", "undo", "redo", "shelved", "example") {
    "change" => tab.type("Height", "1")
    "undo" => tab.click("Undo")
    "redo" => tab.click("Redo")
    "shelved" => open_shelved(tab, 0)
    else => {
      open_example(tab, "Widow’s End")
      expect stored_houses() == ["Widow’s End", "A", "B"]
      return
    }
  }

  expect stored_houses() == ["A", "B"]
  expect tab.value(name_field) == "A" and shelved_names(tab) == ["B"] and tab.is_disabled("Undo")

  // This saves the very house that the tab last knew to be saved.
  open_shelved(tab, 0)
  expect stored_houses() == ["B", "A"]
}

test "a house whose save has gone is shelved once, when any tab opens another" {
  set_time_limit(120s)
  (one, two) = (open_tab("/"), open_tab("/"))
  one.type(name_field, "A")
  wait(100ms)
  one.store(:local, "tale", each(some("damaged"), none))
  wait(100ms)
  open_example(each(two, open_tab("/")), "Widow’s End")
  wait(100ms)
  expect stored_houses() == ["Widow’s End", "A"] and one.value(name_field) == "Widow’s End"
}

test "a change that couldn't be saved neither costs a house nor is lost when another tab opens one" {
  set_time_limit(120s)
  one = open_b_after_a()
  other = open_tab("/")
  one.set_storage_full(true)
  one.type(name_field, "C")
  is_still_full = each(false, true)
  one.set_storage_full(is_still_full)
  if is_still_full { swap_unheard(one) } else { open_shelved(other, 0) }
  wait(100ms)
  if is_still_full {
    one.click("Rebuild")
    expect one.has_text(warning, "couldn’t keep “C” on the shelf") and one.value(name_field) == "C"
    one.set_storage_full(false)
  }

  one.click("Rebuild")
  expect one.value(name_field) == "A" and stored_houses() == ["A", "C", "B"]
}

test "a house is removed from every tab's shelf, once the page has asked and been told yes" {
  (one, other) = (open_tab("/"), open_tab("/"))
  one.type(name_field, "A")
  open_example(one, "Highmarch")
  wait(100ms)
  expect other.value(name_field) == "Highmarch" and shelved_names(other) == ["A"]

  other.click("Remove A from the shelf")
  expect other.is_visible("Remove “A” from the shelf?")
  other.click("Keep it")
  wait(1s)
  expect shelved_names(one) == ["A"] and shelved_names(other) == ["A"]

  other.click("Remove A from the shelf")
  other.click("Remove")
  wait(1s)
  expect shelved(one) == [] and shelved(other) == [] and one.is_disabled("Undo")
  one.reload()
  expect shelved(one) == []
}

test "removing one of two houses of a name leaves the other, even when the storage is full" {
  tab = open_b_after_a()
  tab.type(name_field, "A")
  open_example(tab, "Widow’s End")
  tab.set_storage_full(true)
  tab.click(css(".shelf li:first-child .icon"))
  tab.click("Remove")
  tab.reload()
  expect shelved(tab) == ["A: 20 rooms"]
}

test "a yes does nothing to a house that another tab opened while the page was asking" {
  one = open_b_after_a()
  other = open_tab("/")
  one.click("Remove A from the shelf")
  open_shelved(other, 0)
  wait(100ms)
  one.click("Remove")
  expect stored_houses() == ["A", "B"]
}

// Shelves a cottage of each name, under its position in the list.
fn store_shelf(tab: BrowserTab, names: [Text]) {
  cottage = Saved.of(Example.cottage.tale())
  for order, title in names {
    entry = Entry { order, house: Saved { ..cottage, title } }
    tab.store(:local, "shelf/{order}", json.encode(entry))
  }
}

fn open_with_shelf(names: [Text]) -> BrowserTab {
  tab = open_blank_tab()
  store_shelf(tab, names)
  tab.visit("/")
  tab
}

test "a shelved house whose rooms share a cell is reported and set aside, and the other opens" {
  tab = open_b_after_a()
  [key] = tab.stored_keys(:local).filter(it => it.starts_with("shelf/")) else panic("expected A")
  b = saved_by(tab)
  open_example(tab, "Widow’s End")
  var entry = json.decode<Entry>(tab.stored(:local, key) else "")
  entry.house.plan.rooms[1] = copy entry.house.plan.rooms[0]
  tab.store(:local, key, json.encode(entry))
  tab.reload()
  expect tab.has_text(warning, "A house on your shelf couldn’t be opened.")
  expect tab.stored(:local, key.replace("shelf/", "shelf.unread/")) == json.encode(entry)
  expect shelved_names(tab) == ["B"]
  open_shelved(tab, 0)
  expect saved_by(tab) == b
}

// Each run takes seconds, so this draws its own few cases.
test "no damage to shelved houses goes unsaid, is written over, or costs another house" {
  var rng = random.new(each(0..6))
  tab = open_with_shelf(["A", "B", "C"])
  var damaged = Map<Int, Text>()
  for id in [0, 2] {
    sound = tab.stored(:local, "shelf/{id}") else ""
    damaged[id] =
      spoiled(sound, edit rng, text => json.try_decode<Entry>(text)?.house.restore() is not none)
    tab.store(:local, "shelf/{id}", damaged[id])
  }

  // A tab that's open keeps its own copies.
  wait(100ms)
  expect shelved_names(tab) == ["C", "B", "A"] and tab.count(warning) == 0

  // They're reported until there has been room to set them aside.
  for is_full in [true, false] {
    tab.set_storage_full(is_full)
    tab.reload()
    expect tab.has_text(warning, "2 houses on your shelf") and shelved_names(tab) == ["B"]
  }

  tab.reload()
  expect tab.count(warning) == 0 and shelved_names(tab) == ["B"]
  for id, text in damaged { expect tab.stored(:local, "shelf.unread/{id}") == text }
}

test "a save that's damaged, or from before there was a shelf, leaves the shelf as it is" {
  (save, title) = each(("damaged", "Thistledown Manor"), (stair_in_shaft, "Nine, Pepper Street"))
  names: List<Text> = each([], ["A"])
  tab = open_with_shelf(names)
  tab.store(:local, "tale", save, is_heard: false)
  tab.reload()
  expect tab.value(name_field) == title and shelved_names(tab) == names
}

fn expect_whole(tab: BrowserTab, part: Str, window: BoundingBox) {
  expect not tab.overflows_horizontally(css(part))
  for box in tab.bounding_boxes(css("{part}, {part} button")) {
    expect fits_across(box, window) and 0.0 <= box.y and box.y + box.height <= window.height
  }
}

test "no number of shelved houses, and no name of one, moves a dial or hides a control" {
  set_time_limit(120s)
  (width, widest) = each((320, "W"), (320, "‱"), (600, "👻"), (1280, "‱"))
  var rng = random.new(width)
  tab = open_with_shelf([])
  tab.set_reduced_motion(true)
  tab.resize(width, 640)
  dials = tab.bounding_boxes(css(".dial"))

  name = widest.repeat(40)
  store_shelf(tab, List.filled_by(40, _ => any_name(edit rng)) + [name])
  tab.reload()
  tab.fire_event(role(:tab, "Other houses"), "click")
  expect tab.count(css(".shelf li")) == 41 and tab.bounding_boxes(css(".dial")) == dials
  expect_whole_controls(tab)

  window = window_of(width, 640)
  tab.press_in(css(".shelf li:first-child .icon"), "enter")
  expect_whole(tab, "dialog", window)
  tab.click("Keep it")

  tab.set_storage_full(true)
  tab.press_in(css(".shelf li:first-child .plain"), "enter")
  expect_whole(tab, "[data-kind='warning']", window)
}

const unsaved = css("[role='alert']", showing: "Your changes couldn't be saved on this device.")

// The simulated storage is either full or not, so the test says whether this makes room.
fn remove_top_house(tab: BrowserTab, makes_room: Bool = true) {
  tab.click(role(:tab, "Other houses"))
  tab.click(css(".shelf li:first-child .icon"))
  tab.set_storage_full(not makes_room)
  tab.click("Remove")
}

test "each change that can't be saved is reported, until removing a house makes room for them" {
  set_time_limit(120s)
  tab = open_tab("/")
  tab.type("Rename Parlor", "den")
  open_example(tab, "Highmarch")
  tab.click(role(:tab, "Rooms"))
  tab.set_storage_full(true)
  tab.type("Rename Library", "archive")
  expect tab.count(unsaved) == 1
  tab.click("Dismiss")
  expect tab.count(unsaved) == 0
  tab.type("Rename Study", "snug")
  expect tab.count(unsaved) == 1

  remove_top_house(tab, makes_room: true)
  expect tab.count(unsaved) == 0
  tab.reload()
  expect tab.value("Rename Library") == "archive" and tab.value("Rename Study") == "snug"
  expect tab.value(name_field) == "Highmarch" and shelved(tab) == []
}

// The open house's name, its clutter and how many of its rooms are locked.
fn shown_house(tab: BrowserTab) -> (Text, Text, Int) {
  (tab.value(name_field), tab.value("Clutter"), tab.count(css(".padlock")))
}

fn is_saved(tab: BrowserTab) -> Bool {
  save = saved_by(tab)
  shown_house(tab)
    == (save.title, "{save.brief.dials.clutter}", save.plan.rooms.count(it => it.is_locked))
}

// Each run takes seconds, so this draws its own few visits.
test "the notice follows every change that isn't saved, and never shows for a house that is" {
  set_time_limit(180s)
  var rng = random.new(each(0..4))
  tab = open_with_shelf(["A", "B", "C", "D", "E", "F"])
  open_shelved(tab, 0)
  var is_full = false
  for turn in 0..50 {
    if rng.chance(0.3) { is_full = rng.chance(0.7) }
    tab.set_storage_full(is_full)
    (house, houses) = (shown_house(tab), shelved(tab).size)
    match rng.below(12) {
      0..=1 => tab.paste(name_field, "{turn}")
      2 => tab.type("Clutter", "{rng.below(6)}")
      3 => lock(tab, "Kitchen")
      4..=6 => tab.press("ctrl+z")
      7..=8 => tab.press("ctrl+shift+z")
      9 => open_example(tab, ["Widow’s End", "Nine, Pepper Street"][rng.below(2)])
      10 if houses > 0 => open_shelved(tab, 0)
      11 if houses > 0 => {
        is_full = is_full and rng.chance(0.3)
        remove_top_house(tab, makes_room: not is_full)
      }
      else => {}
    }

    has_changed = shown_house(tab) != house or shelved(tab).size < houses
    if has_changed and not is_full { expect is_saved(tab) }
    if has_changed or is_saved(tab) {
      expect tab.count(unsaved) == if is_saved(tab) { 0 } else { 1 }
    }

    if tab.count(unsaved) == 1 and rng.chance(0.6) { tab.click(css("[role='alert'] button")) }

    wait(10s)  // Any refusal's toast goes.
  }
}

// A is on the shelf. B was saved, and its new name, C, couldn't be.
fn open_unsaved() -> BrowserTab {
  tab = open_with_shelf(["A", "B"])
  open_shelved(tab, 0)
  tab.set_storage_full(true)
  tab.type(name_field, "C")
  tab
}

test "making room costs neither the open house nor one that another tab has saved" {
  set_time_limit(120s)
  (theirs, is_heard, makes_room) = (each("C", "D"), each(false, true), each(true, false))
  tab = open_unsaved()
  tab.store(
    :local,
    "tale",
    json.encode(Saved { ..saved_by(tab), title: theirs }),
    is_heard: is_heard,
  )
  wait(10s)
  remove_top_house(tab, makes_room: makes_room)

  is_stuck = theirs == "D" and not makes_room
  expect tab.count(unsaved) == tab.count(warning) == if is_stuck { 1 } else { 0 }
  expect tab.value(name_field) == if is_stuck { "C" } else { theirs }
  expect stored_houses() == if theirs == "D" and makes_room { ["D", "C"] } else { [theirs] }
}

test "a removal that's redone makes room too" {
  tab = open_unsaved()
  remove_top_house(tab, makes_room: false)
  tab.set_storage_full(false)
  tab.click("Undo")
  tab.click("Redo")
  expect stored_houses() == ["C"] and tab.count(unsaved) == 0
}
