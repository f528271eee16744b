import test_tabs { BrowserTab, css, open_tab, role, wait }
import ./helpers { drawn, labels, room }

with test_tabs

test "each dial regrows the house, and says where it stands" {
  tab = open_tab("/")
  expect drawn(tab, "a flight of stairs") == 3 and drawn(tab, "a four-poster bed") == 2
  tab.type("Height", "4")
  expect drawn(tab, "a flight of stairs") == 5
  tab.type("Family", "5")
  expect drawn(tab, "a four-poster bed") == 3 and drawn(tab, "uncle") == 1
  expect drawn(tab, "cook") == 1 and drawn(tab, "a spiral stair") == 3
  tab.type("Wealth", "0")
  expect drawn(tab, "a four-poster bed") == 0 and drawn(tab, "cook") == 0
  tab.type("Eccentricity", "1")
  expect drawn(tab, "a spiral stair") == 1 and drawn(tab, "a chandelier") > 0
  tab.type("Grandeur", "2")
  expect drawn(tab, "a chandelier") == 0
  expect tab.texts(css(".reading"))
    == ["Penniless", "Ten", "Quaint", "5 floors", "Handsome", "Busy"]
}

test "clutter moves no room" {
  tab = open_tab("/")
  before = labels(tab)
  expect drawn(tab, "cobwebs") == 0
  tab.type("Clutter", "5")
  expect drawn(tab, "cobwebs") > 0 and labels(tab) == before
}

test "the keys lock, rebuild and undo, but not while a name is being typed" {
  tab = open_tab("/")
  first = labels(tab)
  tab.press_in(room("Library"), "enter")
  tab.press("l")
  tab.press("r")
  expect labels(tab) != first and tab.is_visible("Library, Ground floor, locked")
  tab.press("ctrl+z")
  tab.press("escape")
  expect labels(tab) == first and tab.is_visible("Rebuilding keeps 1 locked room.")
  tab.press_in("Name of the house", "r")
  expect labels(tab) == first
}

fn hold(tab: BrowserTab, key: Str, repeats: Int) {
  tab.key_down(key)
  for _ in 0..repeats { tab.key_repeat(key) }
  tab.key_up(key)
}

test "holding R rebuilds once" {
  tab = open_tab("/")
  first = labels(tab)
  hold(tab, "r", 2)
  expect labels(tab) != first
  tab.click("Undo")
  expect labels(tab) == first and tab.is_disabled("Undo")
}

test "holding L locks once" {
  tab = open_tab("/")
  tab.press_in(room("Library"), "enter")
  hold(tab, "l", 1)
  expect tab.is_visible("Library, Ground floor, locked")
}

// It tries every letter, and so covers a shortcut that's added later.
test "a letter that's held makes as many steps to undo as one that's tapped" {
  set_time_limit(120s)
  tab = open_tab("/")
  for letter in "abcdefghijklmnopqrstuvwxyz".chars {
    var steps = [0, 0, 0]
    for repeats in 0..steps.size {
      tab.press_in("Find Library", "enter")
      hold(tab, "{letter}", repeats)
      while not tab.is_disabled("Undo") {
        tab.click("Undo")
        steps[repeats] += 1
      }
    }

    expect steps == [steps[0]; 3]
  }
}

test "the keys for Undo and Redo repeat" {
  tab = open_tab("/")
  for _ in 0..3 { tab.click("Lock Kitchen") }

  tab.key_down("ctrl")
  hold(tab, "z", 2)
  expect tab.is_disabled("Undo")
  tab.key_down("shift")
  hold(tab, "z", 2)
  expect tab.is_disabled("Redo")
}

test "the saved picture is the one on the page, with its names escaped" {
  tab = open_tab("/")
  tab.type("Name of the house", "Cat & Fiddle")
  tab.type("Rename Parlor", "<Snug>")
  tab.click("Midnight")
  tab.click("Save the picture")
  [file] = tab.downloads() else panic("expected one file")
  svg = file.text()
  expect file.name == "Cat & Fiddle.svg" and svg.contains(`xmlns="http://www.w3.org/2000/svg"`)
  expect svg.contains("Cat &amp; Fiddle") and svg.contains("&lt;Snug&gt;")
  expect svg.split_text("<path").list().size - 1 == tab.count(css(".picture path"))
}

// A word processor copies a line break as U+000B, which a text field lets through.
test "a name that was pasted with a line break in it is saved with a space" {
  tab = open_tab("/")
  tab.paste("Rename Library", "Red\u{b}Room")
  tab.click("Save the picture")
  expect tab.downloads()[0].text().contains(">Red Room<")
}

// This is the rule for Char in the XML standard.
fn is_allowed_in_xml(c: Char) -> Bool {
  c is '\t' | '\n' | '\r' | ' '..='\u{d7ff}' | '\u{e000}'..='\u{fffd}' | '\u{10000}'..='\u{10ffff}'
}

test "whatever is pasted into the names, the saved picture is still XML" {
  var forbidden = ""
  for code in 0..=0x10ffff {
    if Char.of(u32(code)) is some(c) and not is_allowed_in_xml(c) { forbidden.push_char(c) }
  }

  // A room's name is shortened, so each character has to come near the start of one.
  tab = open_tab("/")
  for i, title in ["Library", "Parlor", "Kitchen", "Dining room"] {
    tab.paste("Rename {title}", "a{forbidden[i * 7..]}z")
  }

  tab.paste("Name of the house", "a{forbidden}z")
  tab.click("Save the picture")
  for c in tab.downloads()[0].text().chars { expect is_allowed_in_xml(c) }
}

test "turning a dial back brings the same house back" {
  tab = open_tab("/")
  first = labels(tab)
  tab.type("Wealth", "5")
  expect labels(tab) != first
  tab.type("Wealth", "3")
  expect labels(tab) == first
}

test "the page fits a phone" {
  tab = open_tab("/")
  tab.resize(360, 740)
  tab.type("Rename Library", "W".repeat(40))
  tab.click("Find Library")
  expect not tab.overflows_horizontally(css("html"))
}

test "going back by keyboard in a narrow window brings a dial out from under the picture" {
  tab = open_tab("/")
  tab.resize(390, 700)
  tab.focus("Find Kitchen")
  while not tab.is_focused("Clutter") { tab.press("shift+tab") }

  expect not tab.bounding_box("Clutter").overlaps(tab.bounding_box(css(".stage")))
}

test "the keyboard can find out why the kitchen can't be removed" {
  tab = open_tab("/")
  tab.press_in("Lock Kitchen", "tab")
  wait(2s)
  expect tab.texts(role(:tooltip)) == ["The dumbwaiter needs it"]
  tab.press("enter")
  expect tab.is_disabled("Undo")
}

fn expect_focus_in_sight(tab: BrowserTab, window_height: Int) {
  focused = tab.bounding_box(css(":focus"))
  expect 0.0 <= focused.y + focused.height / 2.0 <= F64(window_height)
  expect not focused.overlaps(tab.bounding_box(css(".stage")))
}

test "the keyboard reaches each tooltip, and can see where it is among the controls" {
  set_time_limit(120s)
  (width, height) = each((320, 568), (850, 480), (1280, 800))
  tab = open_tab("/")
  tab.set_reduced_motion(true)
  tab.resize(width, height)
  tab.press_in("Find Kitchen", "enter")

  // A tooltip may be out of reach only if it just repeats a label.
  expect tab.count(css("[data-tip]:disabled:not([aria-label='Undo'], [aria-label='Redo'])")) == 0

  for (key, goal) in [("shift+tab", "Wealth"), ("tab", "Remove Kitchen")] {
    while not tab.is_focused(goal) {
      tab.press(key)
      expect_focus_in_sight(tab, height)
    }
  }

  // The card comes after the picture.
  tab.press_in("Show all", "tab")
  expect tab.is_focused("Lock")
  expect_focus_in_sight(tab, height)
}

test "nothing panics when someone clicks at random" {
  set_time_limit(180s)
  open_tab("/").run_random_steps(40)
}
