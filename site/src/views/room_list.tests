import test_tabs { BrowserTab, css, open_tab, role }
import ../helpers { add_room, drawn, labels }
import ./room_choices { grant }

with test_tabs

test "a listed room is built and furnished, and goes when it's removed" {
  tab = open_tab("/")
  expect drawn(tab, "a billiard table") == 0
  add_room(tab, "Billiard room")
  expect labels(tab).has("Billiard room") and drawn(tab, "a billiard table") == 1
  expect tab.value("Add a room") == ""
  expect tab.has_text(css(".notebook .aside"), "added {labels(tab).size - 8} more rooms")
  tab.click("Remove Billiard room")
  expect not labels(tab).has("Billiard room") and drawn(tab, "a billiard table") == 0
}

test "the kitchen can't be removed or added again, and a room is found without its accent" {
  tab = open_tab("/")
  expect tab.is_disabled("Remove Kitchen") and tab.is_disabled("Remove Dining room")
  tab.type("Add a room", "kitchen")
  expect tab.is_visible("Add the nearest thing, and then rename it.")
  tab.press("enter")
  expect tab.is_disabled("Undo")
  tab.type("Add a room", "seance")
  tab.press("enter")
  expect labels(tab).has("Séance room")
}

test "a full list says so, until a room is removed" {
  set_time_limit(120s)
  tab = open_tab("/")
  for _ in 0..17 { add_room(tab, "Study") }

  expect labels(tab).count(name => name == "Study") == 17
  expect tab.is_visible("The list holds 24 rooms. Remove one to add another.")
  tab.click("Remove Parlor")
  expect tab.is_visible("Add a room")
}

test "a row gives the floor and the wing on one line, and the neighbor and the fire on the next" {
  tab = open_tab("/")
  tab.resize(1366, 650)
  grant(tab, "Library", "Floor", "Ground floor")
  grant(tab, "Library", "Wing", "Left")
  grant(tab, "Library", "Next to", "Conservatory")
  grant(tab, "Library", "Fireplace", "No")
  lines = css(".asked > span")
  expect tab.texts(lines) == ["Ground floor, left wing,", "next to Conservatory, no fireplace"]
  [upper, lower] = tab.bounding_boxes(lines) else panic("expected two lines")
  expect lower.y == upper.y + upper.height and lower.height == upper.height
}

fn offered_for(tab: BrowserTab, typed: Str) -> List<Text> {
  tab.type("Add a room", typed)
  tab.texts(role(:option))
}

test "Add a room ignores spaces around a name, and counts several between words as one" {
  tab = open_tab("/")
  for typed in ["Music room ", "music  room", "\u{3000}music\u{a0}room"] {
    expect offered_for(tab, typed) == ["Music room"]
  }

  expect offered_for(tab, "   ").size == 25
  expect offered_for(tab, "dungeon ") == []
  expect tab.is_visible("Add the nearest thing, and then rename it.")
  for i, typed in ["crypt ", " crypt"] {
    expect offered_for(tab, typed) == ["Crypt"]
    tab.press("enter")
    expect labels(tab).count(name => name == "Crypt") == i + 1
  }
}
