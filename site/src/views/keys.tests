// The browser has an Undo of its own, for what was typed. These tests keep Ctrl+Z to the page's.
import test_tabs { BrowserTab, css, open_tab, role }
import ../helpers { labels, saved_by }

with test_tabs

fn open_with_den() -> BrowserTab {
  tab = open_tab("/")
  tab.type("Rename Parlor", "den")
  tab
}

// Whether there's a crypt, and the parlor's name.
fn crypt_and_parlor(tab: BrowserTab) -> (Bool, Text) {
  expect saved_by(tab).brief.wishes[2].name == tab.value("Rename Parlor")
  (labels(tab).has("Crypt"), tab.value("Rename Parlor"))
}

test "Ctrl+Z takes back the room that was added, and only then the name that was typed" {
  tab = open_with_den()
  if each(true, false) {
    tab.click("Add a room")
    tab.click(role(:option, "Crypt"))
  } else {
    tab.type("Add a room", "crypt")
    tab.press("enter")
  }

  tab.press("ctrl+z")
  expect crypt_and_parlor(tab) == (false, "den")
  tab.press("ctrl+z")
  expect crypt_and_parlor(tab) == (false, "")
  for _ in 0..2 { tab.press("ctrl+shift+z") }

  expect crypt_and_parlor(tab) == (true, "den")
}

test "Ctrl+Z in a name takes back a rebuild, and in Add a room it only clears the text" {
  tab = open_with_den()
  before = saved_by(tab)
  tab.click("Rebuild")
  tab.click("Rename Library")
  tab.press("ctrl+z")
  expect saved_by(tab) == before and tab.value("Rename Parlor") == "den"

  tab.type("Add a room", each("cry", " "))
  tab.press("ctrl+z")
  expect tab.value("Add a room") == "" and saved_by(tab) == before
}
