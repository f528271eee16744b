import test_tabs { css, open_tab }
import ./helpers { labels }

with test_tabs

test "the example in README.md runs as it's shown" {
  tab = open_tab("/")
  tab.type("Name of the house", "Gormley Hall")
  tab.type("Add a room", "ballroom")
  tab.press("enter")
  tab.click("Find Ballroom")
  expect tab.count(css(".trail")) == 1
  tab.type("Floor", "Ground floor")
  tab.type("Fireplace", "Yes")
  tab.click("Lock")
  (rooms, things) = (labels(tab), tab.texts(css(".inventory")))
  tab.type("Height", "3")
  tab.click("Rebuild")
  expect tab.is_visible("4 floors") and labels(tab) != rooms
  expect tab.is_visible("Ballroom, Ground floor, locked")
  expect tab.texts(css(".inventory")) == things and things[0].contains("a fireplace")
  tab.click("Save the picture")
  expect tab.downloads().map(file => file.name) == ["Gormley Hall.svg"]
}

test "the page fits a phone" {
  tab = open_tab("/")
  tab.resize(360, 740)
  tab.type("Rename Library", "W".repeat(40))
  tab.click("Find Library")
  expect not tab.overflows_horizontally(css("html"))
}

test "nothing panics when someone clicks at random" {
  set_time_limit(180s)
  open_tab("/").run_random_steps(40)
}
