import json
import random
import test_tabs { BrowserTab, css, open_tab, role, wait }
import ./helpers { drag, labels, open_saved, open_tale, room, saved_by, shelved, warning }
import ./rules/plan { Stair }

with test_tabs

const refusal = "That won’t fit around the locked rooms. Try unlocking one."

// A change to one of the builder's own houses is known to be refused only once the plot is full. So
// this one was changed by hand: it has a locked box room over the top landing, where the stairs of
// a taller house would go.
fn open_with_attic(height: Level) -> BrowserTab {
  var save = Saved.of(Example.cottage.tale())
  save.plan.rooms.push(Room { kind: :box_room, floor: 2, left: -2, width: 4, is_locked: true })
  save.plan.stairs.push(Stair { floor: 1, column: 0, is_spiral: true })
  save.brief.dials.height = height
  open_saved(json.encode(save))
}

test "a dial that's refused goes back, and the page says so and keeps its house" {
  tab = open_with_attic(1)
  tab.type("Wealth", "2")
  (rooms, save) = (labels(tab), tab.stored(:local, "tale"))
  expect not tab.is_visible(refusal)

  tab.type("Height", "2")
  expect tab.is_visible(refusal)
  expect labels(tab) == rooms and tab.stored(:local, "tale") == save
  expect tab.value("Height") == "1" and tab.texts(css(".reading"))[3] == "2 floors"

  // The refusal wasn't a step to undo.
  tab.click("Undo")
  expect tab.value("Wealth") == "0" and tab.is_disabled("Undo")

  // The advice works.
  wait(10s)
  tab.click("Unlock all")
  tab.type("Height", "2")
  expect labels(tab).count(name => name == "Landing") == 2 and not tab.is_visible(refusal)
}

test "a rebuild or a change to the list that's refused leaves all as it was" {
  tab = open_with_attic(2)
  (rooms, save) = (labels(tab), tab.stored(:local, "tale"))
  each(tab.click("Rebuild"), tab.click("Remove Parlor"), helpers.add_room(tab, "Study"))
  expect tab.is_visible(refusal)
  expect labels(tab) == rooms and tab.stored(:local, "tale") == save and tab.is_disabled("Undo")
  expect tab.count(css(".entries li")) == 4
}

test "dragging a dial through a refusal leaves it at the last level that fitted" {
  tab = open_with_attic(1)
  drag(tab, "Height", [0.2, 0.02, 0.5, 0.98])
  expect tab.value("Height") == "0" and tab.texts(css(".reading"))[3] == "1 floor"
  expect tab.count(warning) >= 1
}

test "Undo brings back a house that an example replaced, two hundred changes later" {
  set_time_limit(120s)
  tab = open_tab("/")
  tab.type("Name of the house", "Gormley")
  helpers.open_example(tab, "Widow’s End")
  tab.press_in(room("Kitchen"), "enter")
  for _ in 0..200 { tab.press("l") }
  for _ in 0..201 { tab.press("ctrl+z") }

  expect tab.value("Name of the house") == "Gormley"
}

fn make_any_change(tab: BrowserTab, edit rng: random.Rng) {
  match rng.below(12) {
    0 => tab.click("Rebuild")
    1 => tab.type("Clutter", "{rng.below(3)}")
    2 => {
      helpers.open_example(tab, "Widow’s End")
      tab.click(role(:tab, "Rooms"))
    }
    3..=5 => tab.click("Lock Kitchen")
    else => {
      tab.paste("Name of the house", "No. {rng.below(1000)}")
      tab.press("enter")
    }
  }
}

// A run takes seconds, so this draws just one visit.
test "Undo goes back through every change of a long visit, and Redo forward again" {
  set_time_limit(180s)
  var rng = random.new(0)
  tab = open_tale(Example.cottage.tale())
  var saves: List<Saved> = [saved_by(tab)]
  while saves.size <= 300 {
    make_any_change(tab, edit rng)
    if saves.last() != saved_by(tab) { saves.push(saved_by(tab)) }
  }

  for save in reverse saves[..saves.size - 1] {
    tab.click("Undo")
    expect saved_by(tab) == save
  }

  for save in saves[1..] {
    tab.click("Redo")
    expect saved_by(tab) == save
  }
}

test "dragging a dial away and back leaves Undo and Redo as they were" {
  tab = open_tab("/")
  tab.click("Rebuild")
  rebuilt = labels(tab)
  tab.click("Undo")
  drag(tab, "Wealth", [0.56, 0.98, 0.56])
  expect tab.value("Wealth") == "3" and tab.is_disabled("Undo")
  tab.click("Redo")
  expect labels(tab) == rebuilt
}

test "typing a letter in a name and deleting it leaves nothing to undo" {
  tab = open_tab("/")
  tab.click(role(:tab, "Residents"))
  tab.type("Rename Hester", "J")
  tab.press("backspace")
  expect tab.value("Rename Hester") == "" and tab.is_disabled("Undo")
}

// The cottage has one step to undo and one to redo. Earlier versions saved a name that had been
// typed and deleted as an empty one, so the cat has that.
fn open_midway() -> BrowserTab {
  var save = Saved.of(Example.cottage.tale())
  save.names[:cat] = ""
  tab = open_saved(json.encode(save))
  for _ in 0..2 { tab.click("Rebuild") }
  tab.click("Undo")
  tab
}

// How many steps there are to undo, and how many to redo.
fn count_steps(tab: BrowserTab) -> (Int, Int) {
  var ahead = 0, in_all = 0
  while not tab.is_disabled("Redo") {
    tab.click("Redo")
    ahead += 1
  }

  while not tab.is_disabled("Undo") {
    tab.click("Undo")
    in_all += 1
  }

  (in_all - ahead, ahead)
}

test "a drag of any dial is one step if it ends somewhere new, and otherwise none" {
  set_time_limit(120s)
  (dial, comes_back) = (each(Dial.all), each(true, false))
  var rng = random.new(Int(dial))
  tab = open_midway()
  start = saved_by(tab).brief.dials.level(dial)
  end = if comes_back { start } else { (start + rng.between(1, 5)) % 6 }
  levels = [start, (start + rng.between(1, 5)) % 6, rng.below(6), end]
  drag(tab, dial.title, levels.map(level => 0.5 + (F64(level) - 2.5) * 0.13))
  expect tab.value(dial.title) == "{end}"
  expect count_steps(tab) == if comes_back { (1, 1) } else { (2, 0) }
}

test "typing in any name is one step if it ends with a new name, and otherwise none" {
  (section, field) = each(
    ("Rooms", "Name of the house"),
    ("Rooms", "Rename Kitchen"),
    ("Residents", "Rename Cordelia"),
    ("Residents", "Rename Marmalade"),
  )
  added = each("", " ", "x")
  tab = open_midway()
  tab.click(role(:tab, section))
  name = tab.value(field)
  for typed in ["Jo", "", name + added] { tab.type(field, typed) }

  expect count_steps(tab) == if added.is_empty() { (1, 1) } else { (2, 0) }
}

// A plain model of the shelf. Each house is a small example, which may have been renamed.
data Named { example: Example, title: Text }
data Houses { open: Named, shelf: List<Named> = [] }
data Model { now: Houses, past: List<Houses> = [], future: List<Houses> = [] }

fn Named.row(self) -> Text { "{@title}: {@example.tale().house.rooms.size} rooms" }

fn Model.step_to(edit self, next: Houses) {
  @past.push(@now)
  @future.clear()
  @now = next
}

fn Model.open(edit self, house: Named, others: [Named]) {
  left = @now.open
  kept: List<Named> = if left.title == left.example.title { [] } else { [left] }
  @step_to(Houses { open: house, shelf: kept + others })
}

fn take_any_step(tab: BrowserTab, edit model: Model, edit rng: random.Rng) {
  Houses { open, shelf } = copy model.now
  match rng.below(13) {
    0..=2 => {
      title = ["A", "A", "B"][rng.below(3)]
      tab.type("Name of the house", title)
      if title != open.title {
        model.step_to(Houses { open: Named { ..open, title }, shelf })
      }
    }
    3..=4 => {
      example = [Example.cottage, :townhouse][rng.below(2)]
      helpers.open_example(tab, example.title)
      fresh = Named { example, title: example.title }
      if fresh != open { model.open(fresh, shelf) }
    }
    5..=6 if not shelf.is_empty() => {
      row = rng.below(shelf.size)
      helpers.open_shelved(tab, row)
      model.open(shelf[row], shelf[..row] + shelf[row + 1..])
    }
    7..=8 if not model.past.is_empty() => {
      tab.click("Undo")
      model.future.push(replace(edit model.now, model.past.remove(model.past.size - 1)))
    }
    9..=11 if not model.future.is_empty() => {
      tab.click("Redo")
      model.past.push(replace(edit model.now, model.future.remove(model.future.size - 1)))
    }
    12 if not shelf.is_empty() => {
      row = rng.below(shelf.size)
      tab.click(role(:tab, "Other houses"))
      tab.click(css(".shelf li:nth-child({row + 1}) .icon"))
      tab.click("Remove")
      model.step_to(Houses { open, shelf: shelf[..row] + shelf[row + 1..] })
    }
    else => {}
  }
}

// Each run takes seconds, so this draws its own few visits.
test "no opening, Undo or Redo loses or doubles a house, in either tab or after a reload" {
  set_time_limit(180s)
  var rng = random.new(each(0..4))
  tabs = [open_tale(Example.cottage.tale()), open_tab("/")]
  var model = Model { now: Houses { open: Named { example: :cottage, title: "Widow’s End" } } }
  for turn in 0..4 {
    for _ in 0..15 {
      take_any_step(tabs[turn % 2], edit model, edit rng)
      wait(100ms)
      for tab in tabs {
        expect shelved(tab) == model.now.shelf.map(it => it.row())
        expect "{tab.value("Name of the house")}: {labels(tab).size} rooms" == model.now.open.row()
      }
    }

    if rng.chance(0.5) { tabs[rng.below(2)].reload() }
    model = Model { now: model.now }
    expect tabs[(turn + 1) % 2].is_disabled("Undo")
  }
}
