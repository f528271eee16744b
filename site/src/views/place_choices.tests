// The ticket's cases for places and fireplaces, and what else the page does with them.
import json
import test_tabs { BrowserTab, css, open_tab, role, wait }
import ../brief { Dial }
import ../examples { Example }
import ../helpers {
  add_room, crowded_study, drawn, labels, open_example, open_saved, open_shelved, room, saved_by,
  shelved, warning,
}
import ../rules/kinds { Kind }
import ../rules/plan { Room }

with test_tabs

fn open_highmarch() -> BrowserTab {
  tab = open_tab("/")
  open_example(tab, "Highmarch")
  tab.click(role(:tab, "Rooms"))
  tab
}

fn choose(tab: BrowserTab, title: Str, choice: Str, option: Str) {
  tab.press_in("Find {title}", "enter")
  tab.type(choice, option)
}

fn grant(tab: BrowserTab, title: Str, choice: Str, option: Str) {
  choose(tab, title, choice, option)
  expect tab.count(warning) == 0 and shown(tab, choice) == option
}

fn shown(tab: BrowserTab, choice: Str) -> Text {
  position = ["Floor", "Wing", "Next to", "Fireplace"].find(choice) else panic("no such choice")
  tab.texts(css(".choices label:nth-child({position + 1}) option[value='{tab.value(choice)}']"))[0]
}

// Gives the message, and clears it away.
fn take_warning(tab: BrowserTab) -> Text {
  [message] = tab.texts(warning) else panic("expected one message")
  tab.click(css("[data-kind='warning'] button"))
  wait(1s)
  message
}

fn refuse(tab: BrowserTab, title: Str, choice: Str, option: Str) -> Text {
  tab.press_in("Find {title}", "enter")
  (save, rooms, was) = (tab.stored(:local, "tale"), labels(tab), tab.value(choice))
  tab.type(choice, option)
  expect tab.stored(:local, "tale") == save and labels(tab) == rooms and tab.value(choice) == was
  take_warning(tab)
}

// What the room's row says was asked.
fn asked(tab: BrowserTab, title: Str) -> List<Text> {
  tab.texts(css("li:has([aria-label='Find {title}']) .asked"))
}

fn built(tab: BrowserTab, kind: Kind) -> Room {
  saved_by(tab).plan.rooms.first_where(it => it.kind == kind and it.wish is not none)
    else panic("no such room")
}

fn share_a_wall(a: Room, b: Room) -> Bool {
  a.floor == b.floor and (a.left + a.width == b.left or b.left + b.width == a.left)
}

fn expect_scene_of_the_murder(tab: BrowserTab) {
  for title in ["Study", "Library", "Dining room"] {
    expect tab.is_visible("{title}, Ground floor")
  }

  (study, library) = (built(tab, :study), built(tab, :library))
  expect share_a_wall(study, library) and study.left >= 2 and library.left >= 2
  expect tab.count(warning) == 0
}

test "Highmarch's study stays on the ground floor, next to the library, whatever is turned" {
  set_time_limit(180s)
  tab = open_highmarch()
  grant(tab, "Study", "Floor", "Ground floor")
  grant(tab, "Study", "Wing", "Right")
  grant(tab, "Library", "Next to", "Study")
  grant(tab, "Dining room", "Floor", "Ground floor")
  expect_scene_of_the_murder(tab)
  for _ in 0..20 {
    tab.click("Rebuild")
    expect_scene_of_the_murder(tab)
  }

  for dial in Dial.all {
    for level in reverse 0..6 {
      tab.type(dial.title, "{level}")
      expect tab.value(dial.title) == "{level}"
      expect_scene_of_the_murder(tab)
    }
  }

  expect asked(tab, "Study") == ["Ground floor, right wing"]
  tab.type("Rename Study", "Where he died")
  expect asked(tab, "Library") == ["Next to Where he died"]
}

test "a place that the house fits moves nothing, and is kept, shelved and shown in every tab" {
  tab = open_tab("/")
  picture = tab.texts(css(".picture"))
  grant(tab, "Library", "Floor", "Ground floor")
  grant(tab, "Library", "Wing", "Left")
  grant(tab, "Library", "Next to", "Conservatory")
  expect tab.texts(css(".picture")) == picture
  expect saved_by(tab).plan == Example.manor.tale().house.plan()

  open_example(tab, "Highmarch")
  tab.reload()
  expect shelved(tab) == ["Thistledown Manor: 20 rooms"]
  second = open_tab("/")
  open_shelved(tab, 0)
  tab.click(role(:tab, "Rooms"))
  wait(100ms)
  for it in [tab, second] {
    expect asked(it, "Library") == ["Ground floor, left wing, next to Conservatory"]
  }

  var save = saved_by(tab)
  save.brief.wishes[3].place.storey = :cellar
  tab.store(:local, "tale", json.encode(save))
  second.close()
  tab.reload()
  expect tab.has_text(warning, "Your saved house couldn’t be opened")
}

test "the height is refused if a place needs a floor, and the top floor follows it" {
  tab = open_tab("/")
  first = labels(tab)
  grant(tab, "Music room", "Floor", "Third floor")
  tab.type("Height", "1")
  expect take_warning(tab).contains(
    "That won’t work for Music room. The house would be too low to have the floor that you asked for."
  )
  expect tab.value("Height") == "2" and tab.texts(css(".reading"))[3] == "3 floors"
  tab.click("Undo")
  expect labels(tab) == first and tab.is_disabled("Undo") and shown(tab, "Floor") == "Any"

  grant(tab, "Music room", "Floor", "Top floor")
  for (level, floor) in [("1", "Second floor"), ("4", "Fifth floor")] {
    tab.type("Height", level)
    expect tab.texts(css(".room-card small")) == [floor]
  }

  expect tab.is_enabled("Floor") and tab.is_enabled("Wing") and tab.is_enabled("Next to")
  tab.click("Lock")
  expect tab.is_disabled("Floor") and tab.is_disabled("Wing") and tab.is_disabled("Next to")
  for level in ["3", "5"] {
    tab.type("Height", level)
    expect take_warning(tab).contains("Music room. A locked room would have to move.")
    expect tab.value("Height") == "4"
  }
}

test "a sensible house grows turrets for up to four rooms, none of which has a neighbor" {
  set_time_limit(120s)
  tab = open_highmarch()
  expect refuse(tab, "Kitchen", "Floor", "Turret").contains("for Kitchen. ")
  grant(tab, "Study", "Floor", "Turret")
  grant(tab, "Study", "Wing", "Left")
  expect built(tab, :study).floor > 3 and built(tab, :study).right() <= -2
  expect tab.has_text(css(".directions"), "climb the spiral stair")
  expect refuse(tab, "Parlor", "Next to", "Study").contains("for Study and Parlor. ")
  for title in ["Ballroom", "Library", "Armory"] { grant(tab, title, "Floor", "Turret") }

  expect [Kind.ballroom, :library, :armory, :study].all(kind => built(tab, kind).floor > 3)
  expect refuse(tab, "Parlor", "Floor", "Turret").contains("Only four rooms")
}

test "the dining room follows the kitchen into its wing, and keeps off its floor" {
  tab = open_tab("/")
  grant(tab, "Kitchen", "Floor", "Top floor")
  grant(tab, "Kitchen", "Wing", "Right")
  (kitchen, dining_room) = (built(tab, :kitchen), built(tab, :dining_room))
  column = saved_by(tab).plan.shaft.column
  expect kitchen.floor == 2 and dining_room.floor != 2 and kitchen.left >= 2
  expect dining_room.left >= 2 and kitchen.spans(column) and dining_room.spans(column)
  for (choice, option) in [("Wing", "Left"), ("Floor", "Third floor"), ("Next to", "Kitchen")] {
    expect refuse(tab, "Dining room", choice, option).contains("for Kitchen and Dining room. ")
  }

  add_room(tab, "Pantry")
  grant(tab, "Pantry", "Next to", "Kitchen")
  expect share_a_wall(built(tab, :pantry), built(tab, :kitchen)) and built(tab, :pantry).floor == 2
}

test "neighbors form a row, which a crypt takes down to the cellar" {
  tab = open_tab("/")
  grant(tab, "Parlor", "Next to", "Library")
  grant(tab, "Library", "Next to", "Music room")
  library = built(tab, :library)
  expect share_a_wall(library, built(tab, :parlor))
    and share_a_wall(library, built(tab, :music_room))
  expect refuse(tab, "Conservatory", "Next to", "Library").contains("three neighbors")
  expect refuse(tab, "Music room", "Next to", "Parlor").contains("a ring")

  plan = saved_by(tab).plan
  grant(tab, "Music room", "Next to", "Library")
  expect saved_by(tab).plan == plan

  add_room(tab, "Crypt")
  grant(tab, "Crypt", "Next to", "Parlor")
  for title in ["Crypt", "Parlor", "Library", "Music room"] {
    expect tab.is_visible("{title}, Cellar")
  }

  expect refuse(tab, "Music room", "Floor", "Ground floor").contains("Crypt")
}

test "a room goes next to a locked one, and forgets it when that's removed" {
  tab = open_tab("/")
  tab.click("Lock Library")
  library = built(tab, :library)
  grant(tab, "Parlor", "Next to", "Library")
  expect built(tab, :library) == library and share_a_wall(library, built(tab, :parlor))
  expect tab.is_visible("Parlor, Ground floor")

  tab.click("Remove Library")
  add_room(tab, "Study")
  expect asked(tab, "Parlor") == [] and shown(tab, "Next to") == "Any"
  for _ in 0..2 { tab.click("Undo") }

  expect tab.is_visible("Library, Ground floor, locked")
  expect asked(tab, "Parlor") == ["Next to Library"] and shown(tab, "Next to") == "Library"
}

test "going back to Any moves nothing, and is a step to undo" {
  tab = open_tab("/")
  grant(tab, "Parlor", "Floor", "Cellar")
  plan = saved_by(tab).plan
  grant(tab, "Parlor", "Floor", "Any")
  expect saved_by(tab).plan == plan and asked(tab, "Parlor") == []
  tab.click("Undo")
  expect asked(tab, "Parlor") == ["Cellar"]
}

test "rooms that share a name have the same number in the list, on the card and in the choices" {
  tab = open_tab("/")
  tab.type("Rename Parlor", "Library")
  expect tab.texts(css(".entries small")) == ["no. 2", "Parlor", "no. 1"]
  grant(tab, "Music room", "Next to", "Library 2")
  expect asked(tab, "Music room") == ["Next to Library 2"]
  expect share_a_wall(built(tab, :music_room), built(tab, :library))
  tab.click("Find Parlor")
  expect tab.texts(css(".room-card h2")) == ["Library 1"]
}

test "only a listed room has choices, and their letters don't rebuild or lock" {
  tab = open_tab("/")
  tab.press_in(room("Museum"), "enter")
  expect not tab.is_visible("Floor")
  tab.press_in("Find Library", "enter")
  for letter in ["r", "l"] { tab.press_in("Floor", letter) }

  expect tab.is_visible("Floor") and tab.is_disabled("Undo")
}

test "a locked room that the dumbwaiter passes through is named, if it leaves no space" {
  tab = open_tab("/")
  tab.click("Lock Conservatory")
  expect refuse(tab, "Kitchen", "Wing", "Right").contains(
    "for Kitchen, Dining room and Conservatory. The locked rooms leave no space for that."
  )
  tab.click("Lock Conservatory")
  grant(tab, "Kitchen", "Wing", "Right")
}

// Whether a fire is drawn in the room. Its card has to agree.
fn has_fire(tab: BrowserTab, title: Str) -> Bool {
  tab.press_in("Find {title}", "enter")
  walls = tab.bounding_box(room(title))
  is_drawn = tab.bounding_boxes(css("[data-name='a fireplace']")).any(
    it => walls.x < it.x + it.width / 2.0 < walls.x + walls.width
      and walls.y < it.y + it.height / 2.0 < walls.y + walls.height
  )
  expect tab.has_text(css(".inventory"), "a fireplace") == is_drawn
  is_drawn
}

// The whole drawing, as the page would save it.
fn picture(tab: BrowserTab) -> Text {
  tab.click("Save the picture")
  tab.downloads().last()?.text() else panic("nothing was saved")
}

test "the music room gets a fireplace and keeps its piano, as one step of Undo" {
  set_time_limit(120s)
  tab = open_tab("/")
  (first, rooms) = (picture(tab), tab.bounding_boxes(css(".room")))
  expect not has_fire(tab, "Music room") and shown(tab, "Fireplace") == "Any"

  grant(tab, "Music room", "Fireplace", "Yes")
  expect has_fire(tab, "Music room") and asked(tab, "Music room") == ["With a fireplace"]
  expect tab.has_text(css(".inventory"), "a grand piano") and drawn(tab, "a grand piano") == 1
  expect tab.bounding_boxes(css(".room")) == rooms

  second = picture(tab)
  tab.click("Undo")
  expect picture(tab) == first and tab.is_disabled("Undo") and shown(tab, "Fireplace") == "Any"
  tab.click("Redo")
  expect picture(tab) == second and has_fire(tab, "Music room")
}

test "the library stays cold, however it's rebuilt and however rich the house" {
  set_time_limit(180s)
  tab = open_tab("/")
  expect has_fire(tab, "Library")
  grant(tab, "Library", "Fireplace", "No")
  expect not has_fire(tab, "Library") and asked(tab, "Library") == ["No fireplace"]
  expect has_fire(tab, "Parlor")
  for _ in 0..20 {
    tab.click("Rebuild")
    expect not has_fire(tab, "Library")
  }

  for level in 0..6 {
    tab.type("Wealth", "{level}")
    expect tab.value("Wealth") == "{level}" and not has_fire(tab, "Library")
  }
}

test "a penniless house's workshop gets a fireplace, and keeps it when the dials turn" {
  set_time_limit(120s)
  tab = open_tab("/")
  open_example(tab, "Widow’s End")
  tab.click(role(:tab, "Rooms"))
  grant(tab, "Workshop", "Fireplace", "Yes")
  expect has_fire(tab, "Workshop") and not has_fire(tab, "Dining room")
  for (dial, level) in [("Clutter", "0"), ("Wealth", "1")] {
    tab.type(dial, level)
    expect tab.value(dial) == level and has_fire(tab, "Workshop")
  }
}

test "a fire burns on after going back to Any, until the house regrows" {
  set_time_limit(120s)
  tab = open_tab("/")
  grant(tab, "Music room", "Floor", "Second floor")
  grant(tab, "Music room", "Fireplace", "Yes")
  expect asked(tab, "Music room") == ["Second floor, with a fireplace"]
  lit = picture(tab)
  grant(tab, "Music room", "Fireplace", "Any")
  expect asked(tab, "Music room") == ["Second floor"] and has_fire(tab, "Music room")
  expect picture(tab) == lit
  tab.click("Rebuild")
  expect not has_fire(tab, "Music room")
}

test "a fireplace that's already so changes no picture, and is kept, shelved and in every tab" {
  set_time_limit(120s)
  tab = open_tab("/")
  first = picture(tab)
  grant(tab, "Parlor", "Fireplace", "Yes")
  grant(tab, "Conservatory", "Fireplace", "No")
  expect picture(tab) == first

  open_example(tab, "Highmarch")
  tab.reload()
  expect shelved(tab) == ["Thistledown Manor: 20 rooms"]
  second = open_tab("/")
  open_shelved(tab, 0)
  tab.click(role(:tab, "Rooms"))
  wait(100ms)
  for it in [tab, second] {
    expect asked(it, "Parlor") == ["With a fireplace"]
    expect asked(it, "Conservatory") == ["No fireplace"]
  }
}

test "the kitchen has no choice of fireplace, and a locked room's can't be changed" {
  tab = open_tab("/")
  for (title, choices) in [("Kitchen", 3), ("Museum", 0), ("Dining room", 4)] {
    tab.press_in(room(title), "enter")
    expect tab.count(css(".room-card select")) == choices
  }

  grant(tab, "Music room", "Fireplace", "Yes")
  tab.click("Lock")
  locked = built(tab, :music_room)
  tab.type("Wealth", "0")
  expect tab.is_disabled("Fireplace") and shown(tab, "Fireplace") == "Yes"
  expect built(tab, :music_room) == locked
}

test "a fireplace that there's no cell for is refused, and the page names the room" {
  tab = open_saved(crowded_study())
  tab.type("Rename Study", "Den")
  expect refuse(tab, "Study", "Fireplace", "Yes")
    .contains("That won’t work for Den. Stairs or the dumbwaiter leave no space for a fireplace.")
  tab.click("Undo")
  expect tab.value("Rename Study") == "" and tab.is_disabled("Undo")
}
