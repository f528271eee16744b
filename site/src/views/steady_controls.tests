// Nothing that's typed moves a dial, a row or a field. These tests measure them in the browser.
import json
import random
import test_tabs { BoundingBox, BrowserTab, css, open_blank_tab, open_tab, role }
import ../brief { Brief, Dials }
import ../choices/fires { Fire }
import ../choices/place { Storey, Wing }
import ../examples
import ../helpers { add_room, any_name, expect_whole_controls }
import ../rules/kinds { Kind }
import ../saved { Saved }
import ../tale { Tale }

with test_tabs

fn type_and_expect_steady_controls(tab: BrowserTab, field: Str, text: Str) {
  tab.focus(field)  // This may scroll to the field.
  dials = tab.bounding_boxes(css(".dial"))
  tab.type(field, text)
  expect_whole_controls(tab)
  expect tab.bounding_boxes(css(".dial")) == dials
}

test "naming a room leaves the controls whole, and its row still gives its kind" {
  tab = open_tab("/")
  tab.resize(each(1280, 390, 320), 800)
  expect_whole_controls(tab)
  type_and_expect_steady_controls(tab, "Rename Conservatory", "Orangery")
  expect tab.texts(css(".entries small")) == ["Conservatory"]
  expect tab.count(css(".dial")) == 6 and tab.count(css(".entries button")) == 7 * 3
}

test "the longest name leaves the controls whole, on the Residents tab too" {
  set_time_limit(120s)
  tab = open_tab("/")
  tab.resize(each(1280, 390, 320), 800)
  add_room(tab, "Servants’ room")
  type_and_expect_steady_controls(tab, "Rename Servants’ room", "W".repeat(40))
  tab.click(role(:tab, "Residents"))
  tab.click("Midnight")
  expect tab.texts(css(".place")).has("W".repeat(40))
  expect_whole_controls(tab)
}

test "naming the chosen room doesn't move the dials, though its card has more to say" {
  tab = open_tab("/")
  tab.resize(390, 1200)
  tab.click("Find Library")
  type_and_expect_steady_controls(tab, "Rename Library", "Madame Wormwood’s morning room")
}

test "a long name leaves the card's buttons and choices in sight, in a short window" {
  tab = open_tab("/")
  tab.resize(320, 320)
  tab.press_in("Find Library", "enter")
  tab.paste("Rename Library", "‱".repeat(40))
  card = tab.bounding_box(css(".room-card"))
  for button in tab.bounding_boxes(css(".room-card :is(button, select)")) {
    expect button.y + button.height <= card.y + card.height
  }
}

// Each run takes seconds, so this draws its own few cases.
test "no typing moves a dial or hides a control, in any window" {
  set_time_limit(120s)
  var rng = random.new(each(0..16))
  tab = open_blank_tab()
  if rng.chance(0.5) { tab.add_touch_screen() }
  tab.resize(rng.between(320, if rng.chance(0.5) { 420 } else { 2000 }), 800)
  tab.set_reduced_motion(true)
  tab.visit("/")
  if rng.chance(0.5) { tab.press_in("Find Library", "enter") }

  // The library's card names the library, the conservatory and Cordelia.
  for (section, fields) in [
    ("Rooms", ["Rename Library", "Rename Conservatory"]),
    ("Residents", ["Rename Cordelia", "Name of the house"]),
  ] {
    tab.press_in(role(:tab, section), "enter")
    height = tab.bounding_box(css(".controls")).height
    for field in fields {
      type_and_expect_steady_controls(tab, field, any_name(edit rng))
    }

    expect tab.bounding_box(css(".controls")).height >= height
  }
}

// A field's right edge is left out, since it gives way to the room's kind and number.
fn layout(tab: BrowserTab) -> List<BoundingBox> {
  tab.bounding_boxes(css(".dial, .entries li, .entries button"))
    + tab.bounding_boxes(css("input")).map(field => BoundingBox { ..field, width: 0.0 })
}

test "naming a room that others are next to moves no dial, row or field" {
  set_time_limit(120s)
  neighbor = each("Parlor", "Library")
  tab = open_tab("/")
  tab.set_reduced_motion(true)
  tab.resize(1366, 650)
  for title in ["Conservatory", "Music room"] {
    tab.click("Find {title}")
    tab.type("Next to", neighbor)
    tab.type("Fireplace", "Yes")
  }

  tab.reload()
  tab.click("Rename {neighbor}")
  (before, name) = (layout(tab), "The room where the dowager was poisoned")
  for key in name.chars.list().map(c => if c == ' ' { "space" } else { "{c}" }) + ["enter"] {
    tab.press(key)
    expect layout(tab) == before
  }

  expect tab.texts(css(".asked")) == List.filled(2, "Next to {name}, with a fireplace")
}

// Twelve rooms of the kind that has the longest title. Each with an odd id is next to the one
// before it, and has other choices at random.
fn tale_of_pairs(edit rng: random.Rng) -> Tale {
  var tale = Tale("", Brief(1, Dials { height: 1 }, [Kind.servants_room; 12]))
  for id in 3..14 by 2 {
    tale.ask(id, :next_to(id - 1))
    tale.ask(id, :storey([none, some(Storey.cellar), some(:ground), some(:second)][rng.below(4)]))
    tale.ask(id, :wing([none, some(Wing.right)][rng.below(2)]))
    tale.ask_for_fire(id, [none, some(Fire.yes), some(:no)][rng.below(3)])
  }

  tale
}

// Each run takes seconds, so this draws its own few cases.
test "no name or number moves a row or cuts short what it asks, whatever that is, in any window" {
  set_time_limit(180s)
  (width, is_touched) = each((320, true), (320, false), (390, true), (700, false), (1366, false))
  var rng = random.new(width + if is_touched { 1 } else { 0 })
  tab = open_blank_tab()
  if is_touched { tab.add_touch_screen() }
  tab.set_reduced_motion(true)
  tab.resize(width, 650)
  tab.store(:local, "tale", json.encode(Saved.of(tale_of_pairs(edit rng))))
  tab.visit("/")
  for id in 2..14 {
    field = css("#entry-{id} input")
    if id == 8 { tab.click(css("#entry-{id} [aria-label^='Find']")) }
    tab.focus(field)
    before = layout(tab)

    // The first keeps the room's number, and the last gives the kitchen one.
    for name in [" ", any_name(edit rng), "W".repeat(40), "Kitchen"][..rng.between(2, 4)] {
      tab.press("ctrl+a")
      tab.paste(field, name)
      expect layout(tab) == before and not tab.overflows_horizontally(css(".asked"))
      expect_whole_controls(tab)
    }
  }
}
