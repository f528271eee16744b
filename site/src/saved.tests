import random
import test_tabs { css, open_tab, role, wait }
import ./examples { Example }
import ./places/clashes { Clash }
import ./places/fires { Fire }
import ./places/place { Place }
import ./rules/house { inspect }
import ./scene/furnishing { furnish }
import ./helpers {
  crypt_upstairs, labels, old_saves, open_example, open_saved, open_shelved, room, saved_by,
  shelved, spoiled, stair_in_fireplace, stair_in_shaft, warning,
}

with test_tabs

test "the house, its names and its locks outlast a reload" {
  tab = open_tab("/")
  tab.type("Name of the house", "Gormley")
  tab.type("Rename Parlor", "Snug")
  tab.click("Lock Library")
  tab.click(role(:tab, "Residents"))
  tab.type("Rename Hester", "Jo")
  tab.click("Rebuild")
  before = labels(tab)
  tab.click("Rebuild")
  tab.click("Undo")
  tab.reload()
  expect labels(tab) == before and before.has("Snug")
  expect tab.value("Name of the house") == "Gormley"
  expect tab.is_visible("Library, Ground floor, locked")
  tab.click(role(:tab, "Residents"))
  expect tab.value("Rename Hester") == "Jo"
}

test "a house outlasts a look at an example and a reload" {
  tab = open_tab("/")
  tab.type("Rename Library", "Where he died")
  tab.click("Lock Library")
  (rooms, save) = (labels(tab), saved_by(tab))
  open_example(tab, "Highmarch")
  tab.reload()
  expect shelved(tab) == ["Thistledown Manor: 20 rooms"]

  open_shelved(tab, 0)
  expect labels(tab) == rooms and saved_by(tab) == save
  expect tab.is_visible("Where he died, Ground floor, locked") and shelved(tab) == []
}

test "a damaged save is never drawn" {
  (sound, damaged) = each((`"width":4`, `"width":9`), (`"id":3`, `"id":2`), (`"rooms"`, "rooms"))
  tab = open_tab("/")
  first = labels(tab)
  tab.type("Height", "5")
  text = tab.stored(:local, "tale") else panic("nothing was saved")
  tab.store(:local, "tale", text.replace(sound, damaged), is_heard: false)
  tab.reload()
  expect labels(tab) == first
}

test "a save whose plan is damaged is set aside, and the page says so" {
  damaged = json.encode(Saved.of(Example.palace.tale())).replace(`"width":4`, `"width":9`)
  tab = open_saved(damaged)
  tab.click("Lock Kitchen")
  expect tab.stored(:local, "tale.unread") == damaged
  expect tab.has_text(warning, "Your saved house couldn’t be opened")
}

test "an open house stays when its save is removed from outside" {
  tab = open_tab("/")
  tab.type("Name of the house", "Gormley")
  tab.store(:local, "tale", none)
  wait(100ms)
  expect tab.value("Name of the house") == "Gormley" and not tab.is_disabled("Undo")
}

// Each run takes seconds, so this draws its own few cases.
test "no damage to a save takes an open house away, goes unsaid, or is written over" {
  var rng = random.new(each(0..12))
  save = json.encode(Saved.of(Example.cottage.tale()))
  damaged = spoiled(save, edit rng, text => json.try_decode<Saved>(text)?.restore() is not none)
  tab = open_saved(save)
  tab.click("Lock Kitchen")
  tab.store(:local, "tale", damaged)
  wait(100ms)
  expect tab.is_visible("Kitchen, Cellar, locked") and not tab.is_disabled("Undo")
  expect tab.count(warning) == 0

  tab.reload()
  expect tab.count(warning) == 1
  tab.click("Lock Kitchen")
  expect tab.stored(:local, "tale.unread") == damaged

  tab.reload()
  expect tab.count(warning) == 0
}

test "two tabs show one house, and neither can undo the other's work" {
  (one, other) = (open_tab("/"), open_tab("/"))
  one.type("Height", "4")
  wait(100ms)
  other.click("Rebuild")
  wait(100ms)
  expect labels(one) == labels(other) and other.value("Height") == "4"
  expect one.is_disabled("Undo") and not other.is_disabled("Undo")
}

test "the page goes on working when the storage is full" {
  tab = open_tab("/")
  tab.set_storage_full(true)
  tab.type("Height", "5")
  expect labels(tab).count(name => name == "Landing") == 5
}

test "a crypt that was saved upstairs stays there for as long as it's locked" {
  tab = open_saved(crypt_upstairs)
  expect labels(tab).join(", ")
    == "Bedroom, Landing, Parlor, Landing, Crypt, Landing, Workshop, Dining room, Front hall, Box room, Kitchen, Cellar stairs"
  tab.click("Rebuild")
  expect tab.is_visible("Crypt, Second floor, locked") and not tab.is_disabled("Undo")
  tab.click("Lock Crypt")
  expect tab.is_visible("Crypt, Second floor")
  tab.click("Rebuild")
  expect tab.is_visible("Crypt, Cellar")
}

test "a crypt that was saved upstairs with no lock goes down when the house next regrows" {
  tab = open_saved(crypt_upstairs.replace(`"is_locked":true`, `"is_locked":false`))
  tab.type("Clutter", "5")
  expect tab.is_visible("Crypt, Second floor")
  tab.type("Grandeur", "1")
  expect tab.is_visible("Crypt, Cellar")
}

test "a stair that was saved in a fireplace or the shaft stays until the house next regrows" {
  save = each(stair_in_fireplace, stair_in_shaft)
  tab = open_saved(save)
  first = saved_by(tab).plan
  expect inspect(first) fails :blocked_stair
  expect tab.value("Name of the house") == "Nine, Pepper Street"

  // Neither a lock nor the clutter moves a stair.
  tab.press_in(room("Kitchen"), "enter")
  tab.click("Lock")
  tab.type("Clutter", "5")
  tab.reload()
  expect tab.is_visible("Kitchen, Cellar, locked") and tab.value("Clutter") == "5"
  expect saved_by(tab).plan.stairs == first.stairs

  tab.click("Rebuild")
  expect inspect(saved_by(tab).plan) succeeds
}

test "a save whose stair leads nowhere is damaged" {
  tab = open_saved(stair_in_fireplace.replace(`"stairs":[`, `"stairs":[{"floor":3,"column":40},`))
  expect tab.value("Name of the house") == "Thistledown Manor"
}

test "a room that an earlier version of the page locked keeps all that it had" {
  save = json.decode<Saved>(each(old_saves))
  as_saved = reopen(save.plan)
  var tale = save.restore() else panic("an old save has to open")
  for seed in 0..20 {
    tale.turn(:wealth, seed % 6)
    tale.reshuffle(u32(seed))
    for before in as_saved.rooms.filter(it => it.is_locked) {
      now = tale.house.rooms[tale.find_again(before) else panic("a locked room has gone")]
      expect furnish(now, tale.house) == furnish(before, as_saved)
    }
  }
}

test "a save from before there were places opens with none" {
  save = json.decode<Saved>(each(old_saves))
  expect save.restore() is some(tale) and tale.brief.wishes.all(it => it.place == Place {})
}

// The manor's library is on the ground floor of the left wing, next to the conservatory.
fn manor_asking_of_library(place: Place) -> Saved {
  var save = Saved.of(Example.manor.tale())
  save.brief.wishes[3].place = place
  save
}

test "a save whose rooms aren't where it asks is damaged" {
  true_place = Place { storey: :ground, wing: :left, next_to: 5 }
  expect manor_asking_of_library(true_place).restore() is some(tale)
    and tale.brief.wishes[3].place == true_place

  place = each(
    Place { ..true_place, storey: :cellar },
    Place { ..true_place, wing: :right },
    Place { ..true_place, next_to: 2 },
    Place { ..true_place, next_to: 3 },
    Place { ..true_place, next_to: 99 },
  )
  expect manor_asking_of_library(place).restore() is none
}

test "a save that asks for what the page would refuse is damaged, even if its rooms are there" {
  var save = json.decode<Saved>(crypt_upstairs)
  save.brief.wishes[4].place = Place { wing: :left }
  expect save.restore() is not none
  save.brief.wishes[4].place = Place { storey: :second }
  expect save.restore() is none
}

test "a crypt that was saved upstairs goes down when it gets a neighbor, unless it's locked" {
  var tale = json.decode<Saved>(crypt_upstairs).restore() else panic("an old save has to open")
  expect tale.ask(2, :next_to(4)) fails Clash { reason: :locked, .. }
  tale.unlock_all()
  tale.ask(2, :next_to(4))
  expect tale.house.rooms.filter(it => it.kind is :crypt | :parlor).map(it => it.floor) == [-1, -1]
}

test "a save from before there was a choice of fireplace opens with Any, and the fires that it had" {
  save = json.decode<Saved>(each(old_saves))
  tale = save.restore() else panic("an old save has to open")
  expect tale.brief.wishes.all(it => it.fireplace is none)
  expect tale.house.rooms.map(it => it.fireplace) == save.plan.rooms.map(it => it.fireplace)
}

// The manor's kitchen is 0. Its parlor is 2 and has a fireplace, and its music room is 4 and has
// none.
test "a save is damaged if its fireplaces aren't as it asks, or it has a choice for the kitchen" {
  (id, fire) = (each(0, 2, 4), each(Fire.all))
  var save = Saved.of(Example.manor.tale())
  save.brief.wishes[id].fireplace = fire
  opened = Saved.read(json.encode(save))
  expect opened == if (id, fire) is (2, :yes) | (4, :no) { some(save) } else { none }
}
