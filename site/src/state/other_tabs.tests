import test_tabs { BrowserTab, open_blank_tab, open_tab, wait }
import ../helpers { labels, open_example, open_shelved, shelved, warning }
import ../shelf { name_field, open_b_after_a, shelved_names, stored_houses }

with test_tabs

test "two tabs show one house, and neither can undo the other's work" {
  (one, other) = (open_tab("/"), open_tab("/"))
  one.type("Height", "4")
  wait(100ms)
  other.click("Rebuild")
  wait(100ms)
  expect labels(one) == labels(other) and other.value("Height") == "4"
  expect one.is_disabled("Undo") and not other.is_disabled("Undo")
}

test "an open house stays when its save is removed from outside" {
  tab = open_tab("/")
  tab.type("Name of the house", "Gormley")
  tab.store(:local, "tale", none)
  wait(100ms)
  expect tab.value("Name of the house") == "Gormley" and not tab.is_disabled("Undo")
}

// Does what another tab would to open A and shelve B, and this tab doesn't hear of it.
fn swap_unheard(tab: BrowserTab) {
  other = open_blank_tab(browser: "other")
  for key in tab.stored_keys(:local) {
    other.store(:local, key, tab.stored(:local, key))
    tab.store(:local, key, none, is_heard: false)
  }

  other.visit("/")
  open_shelved(other, 0)
  for key in other.stored_keys(:local) {
    tab.store(:local, key, other.stored(:local, key), is_heard: false)
  }
}

test "a tab that hasn't heard of an opening loses and doubles no house" {
  set_time_limit(120s)
  tab = open_b_after_a()
  tab.click("Rebuild")
  tab.click("Undo")
  swap_unheard(tab)
  match each("change", "undo", "redo", "shelved", "example") {
    "change" => tab.type("Height", "1")
    "undo" => tab.click("Undo")
    "redo" => tab.click("Redo")
    "shelved" => open_shelved(tab, 0)
    else => {
      open_example(tab, "Widow’s End")
      expect stored_houses() == ["Widow’s End", "A", "B"]
      return
    }
  }

  expect stored_houses() == ["A", "B"]
  expect tab.value(name_field) == "A" and shelved_names(tab) == ["B"] and tab.is_disabled("Undo")

  // This saves the very house that the tab last knew to be saved.
  open_shelved(tab, 0)
  expect stored_houses() == ["B", "A"]
}

test "a house whose save has gone is shelved once, when any tab opens another" {
  set_time_limit(120s)
  (one, two) = (open_tab("/"), open_tab("/"))
  one.type(name_field, "A")
  wait(100ms)
  one.store(:local, "tale", each(some("damaged"), none))
  wait(100ms)
  open_example(each(two, open_tab("/")), "Widow’s End")
  wait(100ms)
  expect stored_houses() == ["Widow’s End", "A"] and one.value(name_field) == "Widow’s End"
}

test "a change that couldn't be saved neither costs a house nor is lost when another tab opens one" {
  set_time_limit(120s)
  one = open_b_after_a()
  other = open_tab("/")
  one.set_storage_full(true)
  one.type(name_field, "C")
  is_still_full = each(false, true)
  one.set_storage_full(is_still_full)
  if is_still_full { swap_unheard(one) } else { open_shelved(other, 0) }
  wait(100ms)
  if is_still_full {
    one.click("Rebuild")
    expect one.has_text(warning, "couldn’t keep “C” on the shelf") and one.value(name_field) == "C"
    one.set_storage_full(false)
  }

  one.click("Rebuild")
  expect one.value(name_field) == "A" and stored_houses() == ["A", "C", "B"]
}

test "a house is removed from every tab's shelf, once the page has asked and been told yes" {
  (one, other) = (open_tab("/"), open_tab("/"))
  one.type(name_field, "A")
  open_example(one, "Highmarch")
  wait(100ms)
  expect other.value(name_field) == "Highmarch" and shelved_names(other) == ["A"]

  other.click("Remove A from the shelf")
  expect other.is_visible("Remove “A” from the shelf?")
  other.click("Keep it")
  wait(1s)
  expect shelved_names(one) == ["A"] and shelved_names(other) == ["A"]

  other.click("Remove A from the shelf")
  other.click("Remove")
  wait(1s)
  expect shelved(one) == [] and shelved(other) == [] and one.is_disabled("Undo")
  one.reload()
  expect shelved(one) == []
}

test "a yes does nothing to a house that another tab opened while the page was asking" {
  one = open_b_after_a()
  other = open_tab("/")
  one.click("Remove A from the shelf")
  open_shelved(other, 0)
  wait(100ms)
  one.click("Remove")
  expect stored_houses() == ["A", "B"]
}
