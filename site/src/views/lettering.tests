// The names in the picture, on the page and in the saved file.
import random
import test_tabs { BrowserTab, css, open_tab }
import ../brief { Brief, Dials }
import ../examples { Example }
import ../helpers { add_room, any_name, fits_across, labels, open_tale }
import ../rules/kinds { Kind }
import ../scene/bounds { frame_around }
import ../tale { Tale }

with test_tabs

const wall = 8.0

fn expect_names_between_walls(tab: BrowserTab) {
  (names, rooms) = (tab.bounding_boxes(css(".picture text")), tab.bounding_boxes(css(".room")))
  expect names.size == rooms.size
  for i, name in names { expect fits_across(name, rooms[i]) }
}

// The length that the saved picture gives to the line with these words, in whatever font it's
// shown.
fn saved_length(tab: BrowserTab, words: Str) -> F64? {
  tab.click("Save the picture")
  file = tab.downloads().last() else panic("nothing was saved")
  svg = file.text()
  [line] =
    svg.split_text("<text").list().filter(it => it.contains(words)) else panic("expected one line")
  value = try line.cut_text(`textLength="`).1
  value.cut('"').0.to_float()
}

test "a room's name is written on it, and shortened to fit" {
  tab = open_tab("/")
  tab.type("Rename Library", "The Red Room")
  expect labels(tab).has("The Red Room") and not labels(tab).has("Library")
  tab.type("Rename Observatory", "é".repeat(40))
  expect labels(tab).any(name => name.starts_with("é") and name.ends_with("é…"))
  tab.type("Rename Library", "  ")
  expect labels(tab).has("Library")
}

test "a name is shortened by whole letters, however they're spelled" {
  letter = each("e\u{301}", "🇬🇧", "कि")
  tab = open_tab("/")

  // The conservatory has space for 28.
  tab.paste("Rename Conservatory", "{"i".repeat(26)}{letter.repeat(3)}")
  expect labels(tab).has("{"i".repeat(26)}{letter}…")
}

// A Japanese keyboard's space bar types U+3000.
test "a name that's only a space, of any kind, leaves a room its title" {
  tab = open_tab("/")
  tab.paste("Rename Library", each(" ", "\u{3000}", "\u{a0}"))
  expect labels(tab).has("Library")

  // The field isn't empty, so its placeholder has gone.
  expect tab.texts(css(".entries small")) == ["Library"]
}

test "names in capitals stay in their own rooms, and are whole on their cards" {
  set_time_limit(120s)
  names = [
    ("Library", "MADAME WORMWOOD’S MORNING ROOM", 250.0),
    ("Conservatory", "THE DOWAGER’S WINTER GARDEN", 200.0),
  ]
  tab = open_tab("/")
  for (kind, name, _) in names { tab.paste("Rename {kind}", name) }

  expect_names_between_walls(tab)
  for (kind, name, room_width) in names {
    expect saved_length(tab, name.first_bytes(10)) is some(length) and length <= room_width - wall
    tab.click("Find {kind}")
    expect tab.texts(css(".room-card h2")) == [name]
  }
}

test "the longest name stays in its own room" {
  tab = open_tab("/")
  add_room(tab, "Servants’ room")
  tab.paste("Rename Servants’ room", "W".repeat(40))
  for width in [1280, 390, 320] {
    tab.resize(width, 800)
    expect_names_between_walls(tab)
  }
}

test "a name that fits is neither squeezed nor stretched" {
  tab = open_tab("/")
  tab.type("Rename Library", "W".repeat(20))
  tab.type("Rename Library", "Den")
  expect saved_length(tab, ">Den<") is none

  // These rooms have different widths, and neither is filled.
  tab.paste("Rename Parlor", "Dowager Maud’s warm snug, 1")
  tab.type("Rename Library", "Dowager Maud’s warm    snug, 2")
  length = saved_length(tab, "snug, 1") else panic("a wider font would overflow")
  expect length < 180.0 and saved_length(tab, "snug, 2") == length
}

test "the house's name stays on the saved picture" {
  tab = open_tab("/")
  tab.type("Name of the house", "W".repeat(40))
  sheet = frame_around(Example.manor.tale().house.rooms)
  expect saved_length(tab, "WWW") is some(length) and length <= F64(sheet.width())
}

// Each run takes seconds, so this draws its own few cases.
test "any name stays in its own room, in any house" {
  set_time_limit(120s)
  var rng = random.new(each(0..10))
  dials = Dials { height: rng.below(6), grandeur: rng.below(6), eccentricity: rng.below(6) }
  var brief = Brief(u32.wrap(rng.next()), dials, Kind.all.filter(_ => rng.chance(0.6)))
  for edit wish in brief.wishes { wish.name = any_name(edit rng) }

  tab = open_tale(Tale("", brief))
  expect labels(tab).any(label => label.ends_with("…"))
  expect_names_between_walls(tab)
  tab.click("Rebuild")
  expect_names_between_walls(tab)
}
