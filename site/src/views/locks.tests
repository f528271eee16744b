// Locking rooms on the page.
import test_tabs { css, open_tab }
import ../helpers { labels, room }

with test_tabs

test "a locked room keeps its place and its furniture while all else changes" {
  tab = open_tab("/")
  piano = css("[data-name='a grand piano']")
  place = tab.attribute(piano, "transform")
  tab.click(room("Music room"))
  tab.click("Lock")
  for (dial, level) in [("Wealth", "0"), ("Height", "0"), ("Clutter", "5"), ("Height", "5")] {
    tab.type(dial, level)
    tab.click("Rebuild")
    expect tab.attribute(piano, "transform") == place
    expect tab.texts(css(".room-card h2")) == ["Music room"]
    expect not tab.has_text(css(".inventory"), "cobwebs")
  }

  tab.click("Unlock")
  tab.click("Rebuild")
  expect tab.attribute(piano, "transform") != place and tab.has_text(css(".inventory"), "cobwebs")
}

test "a locked room keeps its window when a flue comes through it" {
  tab = open_tab("/")
  tab.click(room("Observatory"))
  things = tab.texts(css(".inventory"))
  expect things[0].contains("window")
  tab.click("Lock")
  tab.type("Wealth", "4")
  expect tab.texts(css(".inventory")) == things
  tab.reload()
  tab.click(room("Observatory"))
  expect tab.texts(css(".inventory")) == things
}

test "locks are counted and can all be undone, and the stairs have none" {
  tab = open_tab("/")
  tab.click("Lock Kitchen")
  tab.click("Lock Library")
  expect tab.is_visible("Rebuilding keeps 2 locked rooms.") and tab.count(css(".padlock")) == 2
  tab.click("Unlock all")
  expect tab.count(css(".padlock")) == 0
  tab.click(room("Front hall"))
  expect not tab.is_visible("Lock")
}

test "a locked room can still be removed from the list" {
  tab = open_tab("/")
  tab.click("Find Library")
  tab.click("Lock")
  tab.click("Remove Library")
  expect not labels(tab).has("Library") and tab.count(css(".room-card h2")) == 0
  tab.click("Undo")
  expect tab.is_visible("Library, Ground floor, locked")
}
