import json
import random
import test_tabs { BrowserTab, css, open_tab, role, wait }
import ../helpers { open_example, open_shelved, saved_by, shelved, warning }
import ../saved { Saved }
import ../shelf { lock, name_field, open_with_shelf, stored_houses }

with test_tabs

const unsaved = css("[role='alert']", showing: "Your changes couldn't be saved on this device.")

// The simulated storage is either full or not, so the test says whether this makes room.
fn remove_top_house(tab: BrowserTab, makes_room: Bool = true) {
  tab.click(role(:tab, "Other houses"))
  tab.click(css(".shelf li:first-child .icon"))
  tab.set_storage_full(not makes_room)
  tab.click("Remove")
}

test "each change that can't be saved is reported, until removing a house makes room for them" {
  set_time_limit(120s)
  tab = open_tab("/")
  tab.type("Rename Parlor", "den")
  open_example(tab, "Highmarch")
  tab.click(role(:tab, "Rooms"))
  tab.set_storage_full(true)
  tab.type("Rename Library", "archive")
  expect tab.count(unsaved) == 1
  tab.click("Dismiss")
  expect tab.count(unsaved) == 0
  tab.type("Rename Study", "snug")
  expect tab.count(unsaved) == 1

  remove_top_house(tab, makes_room: true)
  expect tab.count(unsaved) == 0
  tab.reload()
  expect tab.value("Rename Library") == "archive" and tab.value("Rename Study") == "snug"
  expect tab.value(name_field) == "Highmarch" and shelved(tab) == []
}

// The open house's name, its clutter and how many of its rooms are locked.
fn shown_house(tab: BrowserTab) -> (Text, Text, Int) {
  (tab.value(name_field), tab.value("Clutter"), tab.count(css(".padlock")))
}

fn is_saved(tab: BrowserTab) -> Bool {
  save = saved_by(tab)
  shown_house(tab)
    == (save.title, "{save.brief.dials.clutter}", save.plan.rooms.count(it => it.is_locked))
}

// Each run takes seconds, so this draws its own few visits.
test "the notice follows every change that isn't saved, and never shows for a house that is" {
  set_time_limit(180s)
  var rng = random.new(each(0..4))
  tab = open_with_shelf(["A", "B", "C", "D", "E", "F"])
  open_shelved(tab, 0)
  var is_full = false
  for turn in 0..50 {
    if rng.chance(0.3) { is_full = rng.chance(0.7) }
    tab.set_storage_full(is_full)
    (house, houses) = (shown_house(tab), shelved(tab).size)
    match rng.below(12) {
      0..=1 => tab.paste(name_field, "{turn}")
      2 => tab.type("Clutter", "{rng.below(6)}")
      3 => lock(tab, "Kitchen")
      4..=6 => tab.press("ctrl+z")
      7..=8 => tab.press("ctrl+shift+z")
      9 => open_example(tab, ["Widow’s End", "Nine, Pepper Street"][rng.below(2)])
      10 if houses > 0 => open_shelved(tab, 0)
      11 if houses > 0 => {
        is_full = is_full and rng.chance(0.3)
        remove_top_house(tab, makes_room: not is_full)
      }
      else => {}
    }

    has_changed = shown_house(tab) != house or shelved(tab).size < houses
    if has_changed and not is_full { expect is_saved(tab) }
    if has_changed or is_saved(tab) {
      expect tab.count(unsaved) == if is_saved(tab) { 0 } else { 1 }
    }

    if tab.count(unsaved) == 1 and rng.chance(0.6) { tab.click(css("[role='alert'] button")) }

    wait(10s)  // Any refusal's toast goes.
  }
}

// A is on the shelf. B was saved, and its new name, C, couldn't be.
fn open_unsaved() -> BrowserTab {
  tab = open_with_shelf(["A", "B"])
  open_shelved(tab, 0)
  tab.set_storage_full(true)
  tab.type(name_field, "C")
  tab
}

test "making room costs neither the open house nor one that another tab has saved" {
  set_time_limit(120s)
  (theirs, is_heard, makes_room) = (each("C", "D"), each(false, true), each(true, false))
  tab = open_unsaved()
  tab.store(
    :local,
    "tale",
    json.encode(Saved { ..saved_by(tab), title: theirs }),
    is_heard: is_heard,
  )
  wait(10s)
  remove_top_house(tab, makes_room: makes_room)

  is_stuck = theirs == "D" and not makes_room
  expect tab.count(unsaved) == tab.count(warning) == if is_stuck { 1 } else { 0 }
  expect tab.value(name_field) == if is_stuck { "C" } else { theirs }
  expect stored_houses() == if theirs == "D" and makes_room { ["D", "C"] } else { [theirs] }
}

test "a removal that's redone makes room too" {
  tab = open_unsaved()
  remove_top_house(tab, makes_room: false)
  tab.set_storage_full(false)
  tab.click("Undo")
  tab.click("Redo")
  expect stored_houses() == ["C"] and tab.count(unsaved) == 0
}

test "on a phone, the notice and a refusal to open a house both show, and neither covers the other" {
  tab = open_tab("/")
  tab.set_reduced_motion(true)
  tab.resize(390, 800)
  tab.set_storage_full(true)
  tab.type("Rename Parlor", "den")
  open_example(tab, "Highmarch")
  expect tab.value(name_field) == "Thistledown Manor"
  expect tab.has_text(
    warning,
    "The page couldn’t keep “Thistledown Manor” on the shelf, since this browser won’t store any more.",
  )
  expect not tab.bounding_box(warning).overlaps(tab.bounding_box(unsaved))
}
