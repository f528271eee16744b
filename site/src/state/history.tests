// What counts as a step of Undo. The keys for it are in views/keys.tests.
import json
import random
import test_tabs { BrowserTab, css, open_tab, role }
import ../examples { Example }
import ../helpers { drag, labels, open_example, open_saved, open_tale, room, saved_by }
import ../saved { Saved }

with test_tabs

test "a rebuild can be undone and redone" {
  tab = open_tab("/")
  first = labels(tab)
  expect tab.is_disabled("Undo")
  tab.click("Rebuild")
  second = labels(tab)
  expect second != first
  tab.click("Undo")
  expect labels(tab) == first
  tab.click("Redo")
  expect labels(tab) == second and tab.is_disabled("Redo")
}

test "one drag of a dial is one step to undo" {
  tab = open_tab("/")
  drag(tab, "Height", [0.5, 0.75, 0.98])
  drag(tab, "Height", [0.5, 0.25, 0.02])
  expect tab.value("Height") == "0"
  tab.click("Undo")
  expect tab.value("Height") == "5"
  tab.click("Undo")
  expect tab.value("Height") == "2" and tab.is_disabled("Undo")
}

test "a burst of typing is undone at once" {
  tab = open_tab("/")
  tab.type("Rename Library", "D")
  tab.type("Rename Library", "Den")
  tab.press("enter")
  tab.type("Rename Library", "Lair")
  tab.click("Undo")
  expect tab.value("Rename Library") == "Den"
  tab.click("Undo")
  expect tab.value("Rename Library") == "" and tab.is_disabled("Undo")
}

test "Undo brings back a house that an example replaced, two hundred changes later" {
  set_time_limit(120s)
  tab = open_tab("/")
  tab.type("Name of the house", "Gormley")
  open_example(tab, "Widow’s End")
  tab.press_in(room("Kitchen"), "enter")
  for _ in 0..200 { tab.press("l") }
  for _ in 0..201 { tab.press("ctrl+z") }

  expect tab.value("Name of the house") == "Gormley"
}

fn make_any_change(tab: BrowserTab, edit rng: random.Rng) {
  match rng.below(12) {
    0 => tab.click("Rebuild")
    1 => tab.type("Clutter", "{rng.below(3)}")
    2 => {
      open_example(tab, "Widow’s End")
      tab.click(role(:tab, "Rooms"))
    }
    3..=5 => tab.click("Lock Kitchen")
    else => {
      tab.paste("Name of the house", "No. {rng.below(1000)}")
      tab.press("enter")
    }
  }
}

// A run takes seconds, so this draws just one visit.
test "Undo goes back through every change of a long visit, and Redo forward again" {
  set_time_limit(180s)
  var rng = random.new(0)
  tab = open_tale(Example.cottage.tale())
  var saves: List<Saved> = [saved_by(tab)]
  while saves.size <= 300 {
    make_any_change(tab, edit rng)
    if saves.last() != saved_by(tab) { saves.push(saved_by(tab)) }
  }

  for save in reverse saves[..saves.size - 1] {
    tab.click("Undo")
    expect saved_by(tab) == save
  }

  for save in saves[1..] {
    tab.click("Redo")
    expect saved_by(tab) == save
  }
}

test "dragging a dial away and back leaves Undo and Redo as they were" {
  tab = open_tab("/")
  tab.click("Rebuild")
  rebuilt = labels(tab)
  tab.click("Undo")
  drag(tab, "Wealth", [0.56, 0.98, 0.56])
  expect tab.value("Wealth") == "3" and tab.is_disabled("Undo")
  tab.click("Redo")
  expect labels(tab) == rebuilt
}

test "typing a letter in a name and deleting it leaves nothing to undo" {
  tab = open_tab("/")
  tab.click(role(:tab, "Residents"))
  tab.type("Rename Hester", "J")
  tab.press("backspace")
  expect tab.value("Rename Hester") == "" and tab.is_disabled("Undo")
}

// The cottage has one step to undo and one to redo. Earlier versions saved a name that had been
// typed and deleted as an empty one, so the cat has that.
fn open_midway() -> BrowserTab {
  var save = Saved.of(Example.cottage.tale())
  save.names[:cat] = ""
  tab = open_saved(json.encode(save))
  for _ in 0..2 { tab.click("Rebuild") }
  tab.click("Undo")
  tab
}

// How many steps there are to undo, and how many to redo.
fn count_steps(tab: BrowserTab) -> (Int, Int) {
  var ahead = 0, in_all = 0
  while not tab.is_disabled("Redo") {
    tab.click("Redo")
    ahead += 1
  }

  while not tab.is_disabled("Undo") {
    tab.click("Undo")
    in_all += 1
  }

  (in_all - ahead, ahead)
}

test "a drag of any dial is one step if it ends somewhere new, and otherwise none" {
  set_time_limit(120s)
  (dial, comes_back) = (each(Dial.all), each(true, false))
  var rng = random.new(Int(dial))
  tab = open_midway()
  start = saved_by(tab).brief.dials.level(dial)
  end = if comes_back { start } else { (start + rng.between(1, 5)) % 6 }
  levels = [start, (start + rng.between(1, 5)) % 6, rng.below(6), end]
  drag(tab, dial.title, levels.map(level => 0.5 + (F64(level) - 2.5) * 0.13))
  expect tab.value(dial.title) == "{end}"
  expect count_steps(tab) == if comes_back { (1, 1) } else { (2, 0) }
}

test "typing in any name is one step if it ends with a new name, and otherwise none" {
  (section, field) = each(
    ("Rooms", "Name of the house"),
    ("Rooms", "Rename Kitchen"),
    ("Residents", "Rename Cordelia"),
    ("Residents", "Rename Marmalade"),
  )
  added = each("", " ", "x")
  tab = open_midway()
  tab.click(role(:tab, section))
  name = tab.value(field)
  for typed in ["Jo", "", name + added] { tab.type(field, typed) }

  expect count_steps(tab) == if added.is_empty() { (1, 1) } else { (2, 0) }
}

test "the hour isn't a step, stays through Undo and another house, and isn't saved" {
  tab = open_tab("/")
  hour = css("[aria-label='Time of day'] [aria-pressed='true']")
  tab.click("Midnight")
  expect tab.is_disabled("Undo")
  tab.click("Lock Library")
  tab.click("Undo")
  open_example(tab, "Highmarch")
  expect tab.texts(hour) == ["Midnight"]
  tab.reload()
  expect tab.value("Name of the house") == "Highmarch" and tab.texts(hour) == ["Afternoon"]
}
