// Opening, shelving and removing houses, and what becomes of one that is damaged on the shelf.
import random
import test_tabs { BoundingBox, BrowserTab, css, open_blank_tab, open_tab, role, wait }
import ./examples { Example }
import ./helpers {
  any_name, expect_whole_controls, fits_across, labels, open_example, open_shelved, open_tale,
  saved_by, shelved, spoiled, stair_in_shaft, warning, window_of,
}

with test_tabs

pub const name_field = "Name of the house"

pub fn lock(tab: BrowserTab, title: Str) {
  tab.click(role(:tab, "Rooms"))
  tab.click("Lock {title}")
}

pub fn shelved_names(tab: BrowserTab) -> List<Text> { shelved(tab).map(row => "{row.cut(':').0}") }

// The open house and then the shelf, as a new tab finds them.
pub fn stored_houses() -> List<Text> {
  tab = open_tab("/")
  [tab.value(name_field)] + shelved_names(tab)
}

// A is on the shelf, and B is open.
pub fn open_b_after_a() -> BrowserTab {
  tab = open_tab("/")
  tab.type(name_field, "A")
  open_example(tab, "Highmarch")
  tab.type(name_field, "B")
  tab
}

test "a house outlasts a look at an example and a reload" {
  tab = open_tab("/")
  tab.type("Rename Library", "Where he died")
  tab.click("Lock Library")
  (rooms, save) = (labels(tab), saved_by(tab))
  open_example(tab, "Highmarch")
  tab.reload()
  expect shelved(tab) == ["Thistledown Manor: 20 rooms"]

  open_shelved(tab, 0)
  expect labels(tab) == rooms and saved_by(tab) == save
  expect tab.is_visible("Where he died, Ground floor, locked") and shelved(tab) == []
}

test "each example opens, and Undo brings the last house back" {
  tab = open_tab("/")
  for example in Example.all {
    open_example(tab, example.title)
    expect tab.value("Name of the house") == example.title
  }

  tab.click("Undo")
  expect tab.value("Name of the house") == "Highmarch" and tab.value("Wealth") == "5"
}

test "only changed houses are shelved, last first, and two may share a name" {
  tab = open_tab("/")
  for title in ["Highmarch", "Widow’s End"] { open_example(tab, title) }
  expect shelved(tab) == []

  for (title, next) in [
    ("Kitchen", "Thistledown Manor"),
    ("Parlor", "Thistledown Manor"),
    ("Library", "Highmarch"),
  ] {
    lock(tab, title)
    open_example(tab, next)
  }

  expect shelved(tab)
    == ["Thistledown Manor: 20 rooms", "Thistledown Manor: 20 rooms", "Widow’s End: 8 rooms"]
  for row, kind in ["library", "parlor", "kitchen"] {
    open_shelved(tab, row)
    expect saved_by(tab).plan.rooms.filter(it => it.is_locked).map(it => it.kind.name) == [kind]
    tab.click("Undo")
  }
}

test "an example that was changed and changed back isn't shelved" {
  tab = open_tab("/")
  for _ in 0..2 { lock(tab, "Kitchen") }
  tab.click(role(:tab, "Residents"))
  for name in ["Jo", ""] { tab.type("Rename Hester", name) }

  open_example(tab, "Highmarch")
  expect shelved(tab) == []
}

test "a house with no name is called that in its picture's file, on the shelf and when it's removed" {
  tab = open_tab("/")
  tab.type(name_field, "")
  tab.click("Save the picture")
  expect tab.downloads().map(file => file.name) == ["A house with no name.svg"]
  open_example(tab, "Highmarch")
  expect shelved(tab) == ["A house with no name: 20 rooms"]
  tab.click("Remove A house with no name from the shelf")
  expect tab.is_visible("Remove “A house with no name” from the shelf?")
}

test "Undo and Redo of an opening swap the houses back" {
  tab = open_b_after_a()
  open_shelved(tab, 0)
  expect tab.value(name_field) == "A" and shelved_names(tab) == ["B"]
  tab.click("Undo")
  expect tab.value(name_field) == "B" and shelved_names(tab) == ["A"]
  tab.click("Redo")
  expect tab.value(name_field) == "A" and shelved_names(tab) == ["B"]
  tab.click("Undo")
  tab.reload()
  expect tab.value(name_field) == "B" and shelved_names(tab) == ["A"]
}

// Shelves a cottage of each name, under its position in the list.
fn store_shelf(tab: BrowserTab, names: [Text]) {
  cottage = Saved.of(Example.cottage.tale())
  for order, title in names {
    entry = Entry { order, house: Saved { ..cottage, title } }
    tab.store(:local, "shelf/{order}", json.encode(entry))
  }
}

pub fn open_with_shelf(names: [Text]) -> BrowserTab {
  tab = open_blank_tab()
  store_shelf(tab, names)
  tab.visit("/")
  tab
}

test "a shelved house whose rooms share a cell is reported and set aside, and the other opens" {
  tab = open_b_after_a()
  [key] = tab.stored_keys(:local).filter(it => it.starts_with("shelf/")) else panic("expected A")
  b = saved_by(tab)
  open_example(tab, "Widow’s End")
  var entry = json.decode<Entry>(tab.stored(:local, key) else "")
  entry.house.plan.rooms[1] = copy entry.house.plan.rooms[0]
  tab.store(:local, key, json.encode(entry))
  tab.reload()
  expect tab.has_text(warning, "A house on your shelf couldn’t be opened.")
  expect tab.stored(:local, key.replace("shelf/", "shelf.unread/")) == json.encode(entry)
  expect shelved_names(tab) == ["B"]
  open_shelved(tab, 0)
  expect saved_by(tab) == b
}

// Each run takes seconds, so this draws its own few cases.
test "no damage to shelved houses goes unsaid, is written over, or costs another house" {
  var rng = random.new(each(0..6))
  tab = open_with_shelf(["A", "B", "C"])
  var damaged = Map<Int, Text>()
  for id in [0, 2] {
    sound = tab.stored(:local, "shelf/{id}") else ""
    damaged[id] =
      spoiled(sound, edit rng, text => json.try_decode<Entry>(text)?.house.restore() is not none)
    tab.store(:local, "shelf/{id}", damaged[id])
  }

  // A tab that's open keeps its own copies.
  wait(100ms)
  expect shelved_names(tab) == ["C", "B", "A"] and tab.count(warning) == 0

  // They're reported until there has been room to set them aside.
  for is_full in [true, false] {
    tab.set_storage_full(is_full)
    tab.reload()
    expect tab.has_text(warning, "2 houses on your shelf") and shelved_names(tab) == ["B"]
  }

  tab.reload()
  expect tab.count(warning) == 0 and shelved_names(tab) == ["B"]
  for id, text in damaged { expect tab.stored(:local, "shelf.unread/{id}") == text }
}

test "a save that's damaged, or from before there was a shelf, leaves the shelf as it is" {
  (save, title) = each(("damaged", "Thistledown Manor"), (stair_in_shaft, "Nine, Pepper Street"))
  names: List<Text> = each([], ["A"])
  tab = open_with_shelf(names)
  tab.store(:local, "tale", save, is_heard: false)
  tab.reload()
  expect tab.value(name_field) == title and shelved_names(tab) == names
}

test "damage to both the shelf and the save is reported, in that order" {
  tab = open_blank_tab()
  for key in ["tale", "shelf/0"] { tab.store(:local, key, "damaged") }

  tab.visit("/")
  [first, second] = tab.texts(warning) else panic("expected two messages")
  expect first.contains("A house on your shelf") and second.contains("Your saved house")
}

fn expect_whole(tab: BrowserTab, part: Str, window: BoundingBox) {
  expect not tab.overflows_horizontally(css(part))
  for box in tab.bounding_boxes(css("{part}, {part} button")) {
    expect fits_across(box, window) and 0.0 <= box.y and box.y + box.height <= window.height
  }
}

test "no number of shelved houses, and no name of one, moves a dial or hides a control" {
  set_time_limit(120s)
  (width, widest) = each((320, "W"), (320, "‱"), (600, "👻"), (1280, "‱"))
  var rng = random.new(width)
  tab = open_with_shelf([])
  tab.set_reduced_motion(true)
  tab.resize(width, 640)
  dials = tab.bounding_boxes(css(".dial"))

  name = widest.repeat(40)
  store_shelf(tab, List.filled_by(40, _ => any_name(edit rng)) + [name])
  tab.reload()
  tab.fire_event(role(:tab, "Other houses"), "click")
  expect tab.count(css(".shelf li")) == 41 and tab.bounding_boxes(css(".dial")) == dials
  expect_whole_controls(tab)

  window = window_of(width, 640)
  tab.press_in(css(".shelf li:first-child .icon"), "enter")
  expect_whole(tab, "dialog", window)
  tab.click("Keep it")

  tab.set_storage_full(true)
  tab.press_in(css(".shelf li:first-child .plain"), "enter")
  expect_whole(tab, "[data-kind='warning']", window)
}

// A plain model of the shelf. Each house is a small example, which may have been renamed.
data Named { example: Example, title: Text }
data Houses { open: Named, shelf: List<Named> = [] }
data Model { now: Houses, past: List<Houses> = [], future: List<Houses> = [] }

fn Named.row(self) -> Text { "{@title}: {@example.tale().house.rooms.size} rooms" }

fn Model.step_to(edit self, next: Houses) {
  @past.push(@now)
  @future.clear()
  @now = next
}

fn Model.open(edit self, house: Named, others: [Named]) {
  left = @now.open
  kept: List<Named> = if left.title == left.example.title { [] } else { [left] }
  @step_to(Houses { open: house, shelf: kept + others })
}

fn take_any_step(tab: BrowserTab, edit model: Model, edit rng: random.Rng) {
  Houses { open, shelf } = copy model.now
  match rng.below(13) {
    0..=2 => {
      title = ["A", "A", "B"][rng.below(3)]
      tab.type("Name of the house", title)
      if title != open.title {
        model.step_to(Houses { open: Named { ..open, title }, shelf })
      }
    }
    3..=4 => {
      example = [Example.cottage, :townhouse][rng.below(2)]
      open_example(tab, example.title)
      fresh = Named { example, title: example.title }
      if fresh != open { model.open(fresh, shelf) }
    }
    5..=6 if not shelf.is_empty() => {
      row = rng.below(shelf.size)
      open_shelved(tab, row)
      model.open(shelf[row], shelf[..row] + shelf[row + 1..])
    }
    7..=8 if not model.past.is_empty() => {
      tab.click("Undo")
      model.future.push(replace(edit model.now, model.past.remove(model.past.size - 1)))
    }
    9..=11 if not model.future.is_empty() => {
      tab.click("Redo")
      model.past.push(replace(edit model.now, model.future.remove(model.future.size - 1)))
    }
    12 if not shelf.is_empty() => {
      row = rng.below(shelf.size)
      tab.click(role(:tab, "Other houses"))
      tab.click(css(".shelf li:nth-child({row + 1}) .icon"))
      tab.click("Remove")
      model.step_to(Houses { open, shelf: shelf[..row] + shelf[row + 1..] })
    }
    else => {}
  }
}

// Each run takes seconds, so this draws its own few visits.
test "no opening, Undo or Redo loses or doubles a house, in either tab or after a reload" {
  set_time_limit(180s)
  var rng = random.new(each(0..4))
  tabs = [open_tale(Example.cottage.tale()), open_tab("/")]
  var model = Model { now: Houses { open: Named { example: :cottage, title: "Widow’s End" } } }
  for turn in 0..4 {
    for _ in 0..15 {
      take_any_step(tabs[turn % 2], edit model, edit rng)
      wait(100ms)
      for tab in tabs {
        expect shelved(tab) == model.now.shelf.map(it => it.row())
        expect "{tab.value("Name of the house")}: {labels(tab).size} rooms" == model.now.open.row()
      }
    }

    if rng.chance(0.5) { tabs[rng.below(2)].reload() }
    model = Model { now: model.now }
    expect tabs[(turn + 1) % 2].is_disabled("Undo")
  }
}
