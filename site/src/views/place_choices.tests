// Asking on a room's card for a floor, a wing or a neighbor.
import json
import test_tabs { BrowserTab, css, open_tab, role, wait }
import ../brief { Dial }
import ../examples { Example }
import ../helpers { add_room, labels, open_example, open_shelved, saved_by, shelved, warning }
import ../rules/kinds { Kind }
import ../rules/plan { Room }
import ./room_choices { asked, built, grant, refuse, shown, take_warning }

with test_tabs

fn open_highmarch() -> BrowserTab {
  tab = open_tab("/")
  open_example(tab, "Highmarch")
  tab.click(role(:tab, "Rooms"))
  tab
}

fn share_a_wall(a: Room, b: Room) -> Bool {
  a.floor == b.floor and (a.left + a.width == b.left or b.left + b.width == a.left)
}

fn expect_scene_of_the_murder(tab: BrowserTab) {
  for title in ["Study", "Library", "Dining room"] {
    expect tab.is_visible("{title}, Ground floor")
  }

  (study, library) = (built(tab, :study), built(tab, :library))
  expect share_a_wall(study, library) and study.left >= 2 and library.left >= 2
  expect tab.count(warning) == 0
}

test "Highmarch's study stays on the ground floor, next to the library, whatever is turned" {
  set_time_limit(180s)
  tab = open_highmarch()
  grant(tab, "Study", "Floor", "Ground floor")
  grant(tab, "Study", "Wing", "Right")
  grant(tab, "Library", "Next to", "Study")
  grant(tab, "Dining room", "Floor", "Ground floor")
  expect_scene_of_the_murder(tab)
  for _ in 0..20 {
    tab.click("Rebuild")
    expect_scene_of_the_murder(tab)
  }

  for dial in Dial.all {
    for level in reverse 0..6 {
      tab.type(dial.title, "{level}")
      expect tab.value(dial.title) == "{level}"
      expect_scene_of_the_murder(tab)
    }
  }

  expect asked(tab, "Study") == ["Ground floor, right wing"]
  tab.type("Rename Study", "Where he died")
  expect asked(tab, "Library") == ["Next to Where he died"]
}

test "a place that the house fits moves nothing, and is kept, shelved and shown in every tab" {
  tab = open_tab("/")
  picture = tab.texts(css(".picture"))
  grant(tab, "Library", "Floor", "Ground floor")
  grant(tab, "Library", "Wing", "Left")
  grant(tab, "Library", "Next to", "Conservatory")
  expect tab.texts(css(".picture")) == picture
  expect saved_by(tab).plan == Example.manor.tale().house.plan()

  open_example(tab, "Highmarch")
  tab.reload()
  expect shelved(tab) == ["Thistledown Manor: 20 rooms"]
  second = open_tab("/")
  open_shelved(tab, 0)
  tab.click(role(:tab, "Rooms"))
  wait(100ms)
  for it in [tab, second] {
    expect asked(it, "Library") == ["Ground floor, left wing, next to Conservatory"]
  }

  var save = saved_by(tab)
  save.brief.wishes[3].place.storey = :cellar
  tab.store(:local, "tale", json.encode(save))
  second.close()
  tab.reload()
  expect tab.has_text(warning, "Your saved house couldn’t be opened")
}

test "the height is refused if a place needs a floor, and the top floor follows it" {
  tab = open_tab("/")
  first = labels(tab)
  grant(tab, "Music room", "Floor", "Third floor")
  tab.type("Height", "1")
  expect take_warning(tab).contains(
    "That won’t work for Music room. The house would be too low to have the floor that you asked for."
  )
  expect tab.value("Height") == "2" and tab.texts(css(".reading"))[3] == "3 floors"
  tab.click("Undo")
  expect labels(tab) == first and tab.is_disabled("Undo") and shown(tab, "Floor") == "Any"

  grant(tab, "Music room", "Floor", "Top floor")
  for (level, floor) in [("1", "Second floor"), ("4", "Fifth floor")] {
    tab.type("Height", level)
    expect tab.texts(css(".room-card small")) == [floor]
  }

  expect tab.is_enabled("Floor") and tab.is_enabled("Wing") and tab.is_enabled("Next to")
  tab.click("Lock")
  expect tab.is_disabled("Floor") and tab.is_disabled("Wing") and tab.is_disabled("Next to")
  for level in ["3", "5"] {
    tab.type("Height", level)
    expect take_warning(tab).contains("Music room. A locked room would have to move.")
    expect tab.value("Height") == "4"
  }
}

test "a sensible house grows turrets for up to four rooms, none of which has a neighbor" {
  set_time_limit(120s)
  tab = open_highmarch()
  expect refuse(tab, "Kitchen", "Floor", "Turret").contains("for Kitchen. ")
  grant(tab, "Study", "Floor", "Turret")
  grant(tab, "Study", "Wing", "Left")
  expect built(tab, :study).floor > 3 and built(tab, :study).right() <= -2
  expect tab.has_text(css(".directions"), "climb the spiral stair")
  expect refuse(tab, "Parlor", "Next to", "Study").contains("for Study and Parlor. ")
  for title in ["Ballroom", "Library", "Armory"] { grant(tab, title, "Floor", "Turret") }

  expect [Kind.ballroom, :library, :armory, :study].all(kind => built(tab, kind).floor > 3)
  expect refuse(tab, "Parlor", "Floor", "Turret").contains("Only four rooms")
}

test "the dining room follows the kitchen into its wing, and keeps off its floor" {
  tab = open_tab("/")
  grant(tab, "Kitchen", "Floor", "Top floor")
  grant(tab, "Kitchen", "Wing", "Right")
  (kitchen, dining_room) = (built(tab, :kitchen), built(tab, :dining_room))
  column = saved_by(tab).plan.shaft.column
  expect kitchen.floor == 2 and dining_room.floor != 2 and kitchen.left >= 2
  expect dining_room.left >= 2 and kitchen.spans(column) and dining_room.spans(column)
  for (choice, option) in [("Wing", "Left"), ("Floor", "Third floor"), ("Next to", "Kitchen")] {
    expect refuse(tab, "Dining room", choice, option).contains("for Kitchen and Dining room. ")
  }

  add_room(tab, "Pantry")
  grant(tab, "Pantry", "Next to", "Kitchen")
  expect share_a_wall(built(tab, :pantry), built(tab, :kitchen)) and built(tab, :pantry).floor == 2
}

test "neighbors form a row, which a crypt takes down to the cellar" {
  tab = open_tab("/")
  grant(tab, "Parlor", "Next to", "Library")
  grant(tab, "Library", "Next to", "Music room")
  library = built(tab, :library)
  expect share_a_wall(library, built(tab, :parlor))
    and share_a_wall(library, built(tab, :music_room))
  expect refuse(tab, "Conservatory", "Next to", "Library").contains("three neighbors")
  expect refuse(tab, "Music room", "Next to", "Parlor").contains("a ring")

  plan = saved_by(tab).plan
  grant(tab, "Music room", "Next to", "Library")
  expect saved_by(tab).plan == plan

  add_room(tab, "Crypt")
  grant(tab, "Crypt", "Next to", "Parlor")
  for title in ["Crypt", "Parlor", "Library", "Music room"] {
    expect tab.is_visible("{title}, Cellar")
  }

  expect refuse(tab, "Music room", "Floor", "Ground floor").contains("Crypt")
}

test "neighbors are refused if they're asked onto different floors, or into different wings" {
  tab = open_tab("/")
  grant(tab, "Library", "Floor", "Ground floor")
  grant(tab, "Library", "Wing", "Left")
  grant(tab, "Parlor", "Floor", "Second floor")
  expect refuse(tab, "Parlor", "Next to", "Library")
    .contains("That won’t work for Parlor and Library. Neighbors have to be on the same floor.")
  grant(tab, "Parlor", "Floor", "Any")
  grant(tab, "Parlor", "Wing", "Right")
  expect refuse(tab, "Parlor", "Next to", "Library")
    .contains("That won’t work for Parlor and Library. Neighbors have to be in the same wing.")
  expect shown(tab, "Next to") == "Any"
}

test "a room goes next to a locked one, and forgets it when that's removed" {
  tab = open_tab("/")
  tab.click("Lock Library")
  library = built(tab, :library)
  grant(tab, "Parlor", "Next to", "Library")
  expect built(tab, :library) == library and share_a_wall(library, built(tab, :parlor))
  expect tab.is_visible("Parlor, Ground floor")

  tab.click("Remove Library")
  add_room(tab, "Study")
  expect asked(tab, "Parlor") == [] and shown(tab, "Next to") == "Any"
  for _ in 0..2 { tab.click("Undo") }

  expect tab.is_visible("Library, Ground floor, locked")
  expect asked(tab, "Parlor") == ["Next to Library"] and shown(tab, "Next to") == "Library"
}

test "going back to Any moves nothing, and is a step to undo" {
  tab = open_tab("/")
  grant(tab, "Parlor", "Floor", "Cellar")
  plan = saved_by(tab).plan
  grant(tab, "Parlor", "Floor", "Any")
  expect saved_by(tab).plan == plan and asked(tab, "Parlor") == []
  tab.click("Undo")
  expect asked(tab, "Parlor") == ["Cellar"]
}

test "rooms that share a name have the same number in the list, on the card and in the choices" {
  tab = open_tab("/")
  tab.type("Rename Parlor", "Library")
  expect tab.texts(css(".entries small")) == ["no. 2", "Parlor", "no. 1"]
  grant(tab, "Music room", "Next to", "Library 2")
  expect asked(tab, "Music room") == ["Next to Library 2"]
  expect share_a_wall(built(tab, :music_room), built(tab, :library))
  tab.click("Find Parlor")
  expect tab.texts(css(".room-card h2")) == ["Library 1"]
}

test "a locked room that the dumbwaiter passes through is named, if it leaves no space" {
  tab = open_tab("/")
  tab.click("Lock Conservatory")
  expect refuse(tab, "Kitchen", "Wing", "Right").contains(
    "for Kitchen, Dining room and Conservatory. The locked rooms leave no space for that."
  )
  tab.click("Lock Conservatory")
  grant(tab, "Kitchen", "Wing", "Right")
}
