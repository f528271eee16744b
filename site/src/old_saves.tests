// The saves in old_saves/ were written by earlier versions of the page, and have to open.
import json
import test_tabs
import ./choices/clashes { Clash }
import ./choices/place { Place }
import ./helpers {
  crypt_upstairs, labels, old_saves, open_saved, room, saved_by, stair_in_fireplace, stair_in_shaft,
}
import ./rules/house { inspect, reopen }
import ./saved { Saved }
import ./scene/furnishing { furnish }

with test_tabs

test "a crypt that was saved upstairs stays there for as long as it's locked" {
  tab = open_saved(crypt_upstairs)
  expect labels(tab).join(", ")
    == "Bedroom, Landing, Parlor, Landing, Crypt, Landing, Workshop, Dining room, Front hall, Box room, Kitchen, Cellar stairs"
  tab.click("Rebuild")
  expect tab.is_visible("Crypt, Second floor, locked") and not tab.is_disabled("Undo")
  tab.click("Lock Crypt")
  expect tab.is_visible("Crypt, Second floor")
  tab.click("Rebuild")
  expect tab.is_visible("Crypt, Cellar")
}

test "a crypt that was saved upstairs with no lock goes down when the house next regrows" {
  tab = open_saved(crypt_upstairs.replace(`"is_locked":true`, `"is_locked":false`))
  tab.type("Clutter", "5")
  expect tab.is_visible("Crypt, Second floor")
  tab.type("Grandeur", "1")
  expect tab.is_visible("Crypt, Cellar")
}

test "a crypt that was saved upstairs goes down when it gets a neighbor, unless it's locked" {
  var tale = json.decode<Saved>(crypt_upstairs).restore() else panic("an old save has to open")
  expect tale.ask(2, :next_to(4)) fails Clash { reason: :locked, .. }
  tale.unlock_all()
  tale.ask(2, :next_to(4))
  expect tale.house.rooms.filter(it => it.kind is :crypt | :parlor).map(it => it.floor) == [-1, -1]
}

test "a stair that was saved in a fireplace or the shaft stays until the house next regrows" {
  save = each(stair_in_fireplace, stair_in_shaft)
  tab = open_saved(save)
  first = saved_by(tab).plan
  expect inspect(first) fails :blocked_stair
  expect tab.value("Name of the house") == "Nine, Pepper Street"

  // Neither a lock nor the clutter moves a stair.
  tab.press_in(room("Kitchen"), "enter")
  tab.click("Lock")
  tab.type("Clutter", "5")
  tab.reload()
  expect tab.is_visible("Kitchen, Cellar, locked") and tab.value("Clutter") == "5"
  expect saved_by(tab).plan.stairs == first.stairs

  tab.click("Rebuild")
  expect inspect(saved_by(tab).plan) succeeds
}

test "a room that an earlier version of the page locked keeps all that it had" {
  save = json.decode<Saved>(each(old_saves))
  as_saved = reopen(save.plan)
  var tale = save.restore() else panic("an old save has to open")
  for seed in 0..20 {
    tale.turn(:wealth, seed % 6)
    tale.reshuffle(u32(seed))
    for before in as_saved.rooms.filter(it => it.is_locked) {
      now = tale.house.rooms[tale.find_again(before) else panic("a locked room has gone")]
      expect furnish(now, tale.house) == furnish(before, as_saved)
    }
  }
}

test "a save from before there were places opens with none" {
  save = json.decode<Saved>(each(old_saves))
  expect save.restore() is some(tale) and tale.brief.wishes.all(it => it.place == Place {})
}

test "a save from before there was a choice of fireplace opens with Any, and the fires that it had" {
  save = json.decode<Saved>(each(old_saves))
  tale = save.restore() else panic("an old save has to open")
  expect tale.brief.wishes.all(it => it.fireplace is none)
  expect tale.house.rooms.map(it => it.fireplace) == save.plan.rooms.map(it => it.fireplace)
}
