import test_tabs { BrowserTab, open_tab, role }
import ../brief { Brief, Dials }
import ../examples { Example }
import ../helpers { add_room, labels, open_tale, room, saved_by }
import ../rules/kinds { Kind }
import ../tale { Tale }

with test_tabs

test "the keys lock, rebuild and undo, but not while a name is being typed" {
  tab = open_tab("/")
  first = labels(tab)
  tab.press_in(room("Library"), "enter")
  tab.press("l")
  tab.press("r")
  expect labels(tab) != first and tab.is_visible("Library, Ground floor, locked")
  tab.press("ctrl+z")
  tab.press("escape")
  expect labels(tab) == first and tab.is_visible("Rebuilding keeps 1 locked room.")
  tab.press_in("Name of the house", "r")
  expect labels(tab) == first
}

fn hold(tab: BrowserTab, key: Str, repeats: Int) {
  tab.key_down(key)
  for _ in 0..repeats { tab.key_repeat(key) }
  tab.key_up(key)
}

test "holding R rebuilds once" {
  tab = open_tab("/")
  first = labels(tab)
  hold(tab, "r", 2)
  expect labels(tab) != first
  tab.click("Undo")
  expect labels(tab) == first and tab.is_disabled("Undo")
}

test "holding L locks once" {
  tab = open_tab("/")
  tab.press_in(room("Library"), "enter")
  hold(tab, "l", 1)
  expect tab.is_visible("Library, Ground floor, locked")
}

// It tries every letter, and so covers a shortcut that's added later.
test "a letter that's held makes as many steps to undo as one that's tapped" {
  set_time_limit(120s)
  tab = open_tab("/")
  for letter in "abcdefghijklmnopqrstuvwxyz".chars {
    var steps = [0, 0, 0]
    for repeats in 0..steps.size {
      tab.press_in("Find Library", "enter")
      hold(tab, "{letter}", repeats)
      while not tab.is_disabled("Undo") {
        tab.click("Undo")
        steps[repeats] += 1
      }
    }

    expect steps == [steps[0]; 3]
  }
}

test "the keys for Undo and Redo repeat" {
  tab = open_tab("/")
  for _ in 0..3 { tab.click("Lock Kitchen") }

  tab.key_down("ctrl")
  hold(tab, "z", 2)
  expect tab.is_disabled("Undo")
  tab.key_down("shift")
  hold(tab, "z", 2)
  expect tab.is_disabled("Redo")
}

// The browser has an Undo of its own, for what was typed. The tests from here on keep Ctrl+Z to the
// page's.
fn open_with_den() -> BrowserTab {
  tab = open_tab("/")
  tab.type("Rename Parlor", "den")
  tab
}

// Whether there's a crypt, and the parlor's name.
fn crypt_and_parlor(tab: BrowserTab) -> (Bool, Text) {
  expect saved_by(tab).brief.wishes[2].name == tab.value("Rename Parlor")
  (labels(tab).has("Crypt"), tab.value("Rename Parlor"))
}

test "Ctrl+Z takes back the room that was added, and only then the name that was typed" {
  tab = open_with_den()
  if each(true, false) {
    tab.click("Add a room")
    tab.click(role(:option, "Crypt"))
  } else {
    tab.type("Add a room", "crypt")
    tab.press("enter")
  }

  tab.press("ctrl+z")
  expect crypt_and_parlor(tab) == (false, "den")
  tab.press("ctrl+z")
  expect crypt_and_parlor(tab) == (false, "")
  for _ in 0..2 { tab.press("ctrl+shift+z") }

  expect crypt_and_parlor(tab) == (true, "den")
}

test "Ctrl+Z in a name takes back a rebuild, and in Add a room it only clears the text" {
  tab = open_with_den()
  before = saved_by(tab)
  tab.click("Rebuild")
  tab.click("Rename Library")
  tab.press("ctrl+z")
  expect saved_by(tab) == before and tab.value("Rename Parlor") == "den"

  tab.type("Add a room", each("cry", " "))
  tab.press("ctrl+z")
  expect tab.value("Add a room") == "" and saved_by(tab) == before
}

// What's saved, and what the controls and the picture show.
fn all_of(tab: BrowserTab, names: [Str]) -> (Text?, List<Text>, List<Text>) {
  (tab.stored(:local, "tale"), names.map(name => tab.value(name)), labels(tab))
}

// It goes through the page by Tab, and so covers a control that's added later.
test "wherever the focus is, the keys do just what the Undo and Redo buttons do" {
  set_time_limit(180s)
  (section, field) = each(("Rooms", "Rename Parlor"), ("Residents", "Rename Cordelia"))
  names = ["Name of the house", field]
  tab = open_tale(Example.cottage.tale())
  tab.click("Find Kitchen")
  tab.click(role(:tab, section))
  tab.click("Rebuild")
  for name in names { tab.type(name, "Jo") }
  tab.type("Clutter", "0")

  var steps = [all_of(tab, names)].list()
  for _ in 0..3 {
    tab.click("Undo")
    steps.push(all_of(tab, names))
  }

  for _ in 0..3 { tab.click("Redo") }

  tab.focus("Name of the house")
  loop {
    for step in steps[1..] {
      tab.press("ctrl+z")
      expect all_of(tab, names) == step
    }

    for step in reverse steps[..3] {
      tab.press("ctrl+shift+z")
      expect all_of(tab, names) == step
    }

    if tab.is_focused("Next to") { break }
    tab.press("tab")
  }
}

test "in the midst of typing any name, Ctrl+Z takes back that burst and no other" {
  (section, field) = each(
    ("Rooms", "Name of the house"),
    ("Rooms", "Rename Library"),
    ("Residents", "Rename Hester"),
  )
  tab = open_with_den()
  tab.click(role(:tab, section))
  before = all_of(tab, [field])
  for name in ["Jo", "Al"] {
    tab.type(field, name)
    after = all_of(tab, [field])
    for (keys, expected) in [("ctrl+z", before), ("ctrl+shift+z", after), ("ctrl+z", before)] {
      tab.press(keys)
      expect all_of(tab, [field]) == expected
    }
  }

  // Leaving the field doesn't bring back what was typed.
  tab.press("tab")
  expect all_of(tab, [field]) == before and tab.is_enabled("Redo")
}

test "Redo leaves the text in Add a room, and R and L there just type" {
  tab = open_with_den()
  tab.press("ctrl+z")
  before = labels(tab)
  tab.click("Find Library")
  tab.click("Add a room")
  for key in ["l", "r"] { tab.press(key) }

  expect labels(tab) == before and not tab.is_visible("Unlock")
  tab.press("ctrl+shift+z")
  expect tab.value("Add a room") == "lr" and tab.value("Rename Parlor") == "den"
}

test "the keys go on working once Undo has removed the field that had the focus" {
  tab = open_with_den()
  add_room(tab, "Crypt")
  tab.type("Rename Crypt", "tomb")
  for _ in 0..3 { tab.press("ctrl+z") }

  expect crypt_and_parlor(tab) == (false, "")
  for _ in 0..3 { tab.press("ctrl+shift+z") }

  expect labels(tab).has("tomb") and labels(tab).has("den")
}

test "Ctrl+Z takes back the room that filled the list, though Add a room has gone" {
  tab = open_tale(Tale("", Brief(1, Dials {}, [Kind.study; 21])))
  tab.type("Add a room", "crypt")
  tab.press("enter")
  expect labels(tab).has("Crypt") and not tab.is_visible("Add a room")
  tab.press("ctrl+z")
  expect not labels(tab).has("Crypt") and tab.is_visible("Add a room")
}
