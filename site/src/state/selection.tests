import test_tabs { BrowserTab, css, open_tab }
import ../helpers { labels, open_example, open_shelved, room }
import ../shelf { open_b_after_a }

with test_tabs

// The name on the card, which has a trail to go with it.
fn chosen_name(tab: BrowserTab) -> Text? {
  name = tab.texts(css(".room-card h2")).first()
  expect tab.count(css(".trail")) == if name is none { 0 } else { 1 }
  name
}

test "a listed room stays chosen wherever it goes, and any other only until it moves" {
  tab = open_tab("/")
  tab.click("Find Library")
  tab.type("Height", "0")
  expect chosen_name(tab) == "Library"

  tab.click("Undo")
  tab.click(room("Bathroom"))
  tab.type("Clutter", "5")
  expect chosen_name(tab) == "Bathroom"
  tab.type("Height", "0")
  expect chosen_name(tab) is none and labels(tab).has("Bathroom")

  tab.click("Find Library")
  expect chosen_name(tab) == "Library"
  open_example(tab, "Highmarch")
  expect chosen_name(tab) is none
}

// The other house has the same room, so only the opening can close its card.
test "opening an example or a shelved house closes the card, unless that's refused" {
  (is_shelved, is_full) = (each(true, false), each(true, false))
  tab = open_b_after_a()
  tab.press_in(room("Kitchen"), "enter")
  tab.set_storage_full(is_full)
  if is_shelved { open_shelved(tab, 0) } else { open_example(tab, "Widow’s End") }
  expect chosen_name(tab) == if is_full { some("Kitchen") } else { none }
}
