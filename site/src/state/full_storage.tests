// What the page does when the browser won't store a house. Its notice is in
// views/unsaved_notice.tests.
import test_tabs { css, open_tab }
import ../helpers { labels, open_example, open_shelved, shelved, warning }
import ../shelf { name_field, open_b_after_a, shelved_names }

with test_tabs

test "the page goes on working when the storage is full" {
  tab = open_tab("/")
  tab.set_storage_full(true)
  tab.type("Height", "5")
  expect labels(tab).count(name => name == "Landing") == 5
}

test "a house that can't be shelved stays open, and the page says so" {
  tab = open_tab("/")
  tab.type(name_field, "A")
  tab.set_storage_full(true)
  open_example(tab, "Highmarch")
  expect tab.has_text(warning, "couldn’t keep “A” on the shelf")
  expect tab.value(name_field) == "A" and shelved(tab) == []
  tab.reload()
  expect tab.value(name_field) == "A" and shelved(tab) == []
}

test "a house stays on the shelf if it can't be saved as the open one" {
  tab = open_tab("/")
  tab.type(name_field, "A")
  open_example(tab, "Widow’s End")
  tab.set_storage_full(true)
  each(open_shelved(tab, 0), tab.click("Undo"))
  expect tab.has_text(warning, "couldn’t open “A”")
  expect tab.value(name_field) == "Widow’s End" and shelved_names(tab) == ["A"]
  tab.reload()
  expect tab.value(name_field) == "Widow’s End" and shelved_names(tab) == ["A"]
}

test "an Undo or a Redo that can't be stored waits until it can" {
  tab = open_b_after_a()
  open_shelved(tab, 0)
  for (button, before, after) in [("Undo", "A", "B"), ("Redo", "B", "A")] {
    tab.set_storage_full(true)
    tab.click(button)
    expect tab.value(name_field) == before and shelved_names(tab) == [after]
    tab.set_storage_full(false)
    tab.click(button)
    expect tab.value(name_field) == after and shelved_names(tab) == [before]
  }
}

test "removing one of two houses of a name leaves the other, even when the storage is full" {
  tab = open_b_after_a()
  tab.type(name_field, "A")
  open_example(tab, "Widow’s End")
  tab.set_storage_full(true)
  tab.click(css(".shelf li:first-child .icon"))
  tab.click("Remove")
  tab.reload()
  expect shelved(tab) == ["A: 20 rooms"]
}

test "Undo brings back a removed house only once there's room for it" {
  tab = open_tab("/")
  tab.type(name_field, "A")
  open_example(tab, "Highmarch")
  tab.click("Remove A from the shelf")
  tab.click("Remove")
  tab.set_storage_full(true)
  tab.click("Undo")
  expect tab.has_text(warning, "couldn’t keep “A” on the shelf") and shelved(tab) == []
  tab.set_storage_full(false)
  tab.click("Undo")
  expect shelved_names(tab) == ["A"] and tab.value(name_field) == "Highmarch"
}
