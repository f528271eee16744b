import random
import test_tabs { open_tab, role, wait }
import ./choices/fires { Fire }
import ./choices/place { Place }
import ./examples { Example }
import ./helpers { crypt_upstairs, labels, open_saved, spoiled, stair_in_fireplace, warning }

with test_tabs

test "the house, its names and its locks outlast a reload" {
  tab = open_tab("/")
  tab.type("Name of the house", "Gormley")
  tab.type("Rename Parlor", "Snug")
  tab.click("Lock Library")
  tab.click(role(:tab, "Residents"))
  tab.type("Rename Hester", "Jo")
  tab.click("Rebuild")
  before = labels(tab)
  tab.click("Rebuild")
  tab.click("Undo")
  tab.reload()
  expect labels(tab) == before and before.has("Snug")
  expect tab.value("Name of the house") == "Gormley"
  expect tab.is_visible("Library, Ground floor, locked")
  tab.click(role(:tab, "Residents"))
  expect tab.value("Rename Hester") == "Jo"
}

test "a damaged save is never drawn" {
  (sound, damaged) = each((`"width":4`, `"width":9`), (`"id":3`, `"id":2`), (`"rooms"`, "rooms"))
  tab = open_tab("/")
  first = labels(tab)
  tab.type("Height", "5")
  text = tab.stored(:local, "tale") else panic("nothing was saved")
  tab.store(:local, "tale", text.replace(sound, damaged), is_heard: false)
  tab.reload()
  expect labels(tab) == first
}

test "a save whose plan is damaged is set aside, and the page says so" {
  damaged = json.encode(Saved.of(Example.palace.tale())).replace(`"width":4`, `"width":9`)
  tab = open_saved(damaged)
  tab.click("Lock Kitchen")
  expect tab.stored(:local, "tale.unread") == damaged
  expect tab.has_text(warning, "Your saved house couldn’t be opened")
}

// Each run takes seconds, so this draws its own few cases.
test "no damage to a save takes an open house away, goes unsaid, or is written over" {
  var rng = random.new(each(0..12))
  save = json.encode(Saved.of(Example.cottage.tale()))
  damaged = spoiled(save, edit rng, text => json.try_decode<Saved>(text)?.restore() is not none)
  tab = open_saved(save)
  tab.click("Lock Kitchen")
  tab.store(:local, "tale", damaged)
  wait(100ms)
  expect tab.is_visible("Kitchen, Cellar, locked") and not tab.is_disabled("Undo")
  expect tab.count(warning) == 0

  tab.reload()
  expect tab.count(warning) == 1
  tab.click("Lock Kitchen")
  expect tab.stored(:local, "tale.unread") == damaged

  tab.reload()
  expect tab.count(warning) == 0
}

test "a save whose stair leads nowhere is damaged" {
  tab = open_saved(stair_in_fireplace.replace(`"stairs":[`, `"stairs":[{"floor":3,"column":40},`))
  expect tab.value("Name of the house") == "Thistledown Manor"
}

// The manor's library is on the ground floor of the left wing, next to the conservatory.
fn manor_asking_of_library(place: Place) -> Saved {
  var save = Saved.of(Example.manor.tale())
  save.brief.wishes[3].place = place
  save
}

test "a save whose rooms aren't where it asks is damaged" {
  true_place = Place { storey: :ground, wing: :left, next_to: 5 }
  expect manor_asking_of_library(true_place).restore() is some(tale)
    and tale.brief.wishes[3].place == true_place

  place = each(
    Place { ..true_place, storey: :cellar },
    Place { ..true_place, wing: :right },
    Place { ..true_place, next_to: 2 },
    Place { ..true_place, next_to: 3 },
    Place { ..true_place, next_to: 99 },
  )
  expect manor_asking_of_library(place).restore() is none
}

test "a save that asks for what the page would refuse is damaged, even if its rooms are there" {
  var save = json.decode<Saved>(crypt_upstairs)
  save.brief.wishes[4].place = Place { wing: :left }
  expect save.restore() is not none
  save.brief.wishes[4].place = Place { storey: :second }
  expect save.restore() is none
}

// The manor's kitchen is 0. Its parlor is 2 and has a fireplace, and its music room is 4 and has
// none.
test "a save is damaged if its fireplaces aren't as it asks, or it has a choice for the kitchen" {
  (id, fire) = (each(0, 2, 4), each(Fire.all))
  var save = Saved.of(Example.manor.tale())
  save.brief.wishes[id].fireplace = fire
  opened = Saved.read(json.encode(save))
  expect opened == if (id, fire) is (2, :yes) | (4, :no) { some(save) } else { none }
}
