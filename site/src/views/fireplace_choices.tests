// Asking on a room's card for a fireplace, or for none.
import json
import test_tabs { BrowserTab, css, open_tab, role, wait }
import ../brief
import ../examples
import ../helpers { crowded_study, drawn, open_example, open_saved, open_shelved, room, shelved }
import ../rules/kinds
import ../rules/plan
import ./room_choices { asked, built, grant, refuse, shown }

with test_tabs

// Whether a fire is drawn in the room. Its card has to agree.
fn has_fire(tab: BrowserTab, title: Str) -> Bool {
  tab.press_in("Find {title}", "enter")
  walls = tab.bounding_box(room(title))
  is_drawn = tab.bounding_boxes(css("[data-name='a fireplace']")).any(
    it => walls.x < it.x + it.width / 2.0 < walls.x + walls.width
      and walls.y < it.y + it.height / 2.0 < walls.y + walls.height
  )
  expect tab.has_text(css(".inventory"), "a fireplace") == is_drawn
  is_drawn
}

// The whole drawing, as the page would save it.
fn picture(tab: BrowserTab) -> Text {
  tab.click("Save the picture")
  tab.downloads().last()?.text() else panic("nothing was saved")
}

test "the music room gets a fireplace and keeps its piano, as one step of Undo" {
  set_time_limit(120s)
  tab = open_tab("/")
  (first, rooms) = (picture(tab), tab.bounding_boxes(css(".room")))
  expect not has_fire(tab, "Music room") and shown(tab, "Fireplace") == "Any"

  grant(tab, "Music room", "Fireplace", "Yes")
  expect has_fire(tab, "Music room") and asked(tab, "Music room") == ["With a fireplace"]
  expect tab.has_text(css(".inventory"), "a grand piano") and drawn(tab, "a grand piano") == 1
  expect tab.bounding_boxes(css(".room")) == rooms

  second = picture(tab)
  tab.click("Undo")
  expect picture(tab) == first and tab.is_disabled("Undo") and shown(tab, "Fireplace") == "Any"
  tab.click("Redo")
  expect picture(tab) == second and has_fire(tab, "Music room")
}

test "the library stays cold, however it's rebuilt and however rich the house" {
  set_time_limit(180s)
  tab = open_tab("/")
  expect has_fire(tab, "Library")
  grant(tab, "Library", "Fireplace", "No")
  expect not has_fire(tab, "Library") and asked(tab, "Library") == ["No fireplace"]
  expect has_fire(tab, "Parlor")
  for _ in 0..20 {
    tab.click("Rebuild")
    expect not has_fire(tab, "Library")
  }

  for level in 0..6 {
    tab.type("Wealth", "{level}")
    expect tab.value("Wealth") == "{level}" and not has_fire(tab, "Library")
  }
}

test "a penniless house's workshop gets a fireplace, and keeps it when the dials turn" {
  set_time_limit(120s)
  tab = open_tab("/")
  open_example(tab, "Widow’s End")
  tab.click(role(:tab, "Rooms"))
  grant(tab, "Workshop", "Fireplace", "Yes")
  expect has_fire(tab, "Workshop") and not has_fire(tab, "Dining room")
  for (dial, level) in [("Clutter", "0"), ("Wealth", "1")] {
    tab.type(dial, level)
    expect tab.value(dial) == level and has_fire(tab, "Workshop")
  }
}

test "a fire burns on after going back to Any, until the house regrows" {
  set_time_limit(120s)
  tab = open_tab("/")
  grant(tab, "Music room", "Floor", "Second floor")
  grant(tab, "Music room", "Fireplace", "Yes")
  expect asked(tab, "Music room") == ["Second floor, with a fireplace"]
  lit = picture(tab)
  grant(tab, "Music room", "Fireplace", "Any")
  expect asked(tab, "Music room") == ["Second floor"] and has_fire(tab, "Music room")
  expect picture(tab) == lit
  tab.click("Rebuild")
  expect not has_fire(tab, "Music room")
}

test "a fireplace that's already so changes no picture, and is kept, shelved and in every tab" {
  set_time_limit(120s)
  tab = open_tab("/")
  first = picture(tab)
  grant(tab, "Parlor", "Fireplace", "Yes")
  grant(tab, "Conservatory", "Fireplace", "No")
  expect picture(tab) == first

  open_example(tab, "Highmarch")
  tab.reload()
  expect shelved(tab) == ["Thistledown Manor: 20 rooms"]
  second = open_tab("/")
  open_shelved(tab, 0)
  tab.click(role(:tab, "Rooms"))
  wait(100ms)
  for it in [tab, second] {
    expect asked(it, "Parlor") == ["With a fireplace"]
    expect asked(it, "Conservatory") == ["No fireplace"]
  }
}

test "the kitchen has no choice of fireplace, and a locked room's can't be changed" {
  tab = open_tab("/")
  for (title, choices) in [("Kitchen", 3), ("Museum", 0), ("Dining room", 4)] {
    tab.press_in(room(title), "enter")
    expect tab.count(css(".room-card select")) == choices
  }

  grant(tab, "Music room", "Fireplace", "Yes")
  tab.click("Lock")
  locked = built(tab, :music_room)
  tab.type("Wealth", "0")
  expect tab.is_disabled("Fireplace") and shown(tab, "Fireplace") == "Yes"
  expect built(tab, :music_room) == locked
}

test "a fireplace that there's no cell for is refused, and the page names the room" {
  tab = open_saved(crowded_study())
  tab.type("Rename Study", "Den")
  expect refuse(tab, "Study", "Fireplace", "Yes")
    .contains("That won’t work for Den. Stairs or the dumbwaiter leave no space for a fireplace.")
  tab.click("Undo")
  expect tab.value("Rename Study") == "" and tab.is_disabled("Undo")
}
