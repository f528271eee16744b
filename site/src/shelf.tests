import test_tabs { BrowserTab, css, open_tab, role, wait }
import ./helpers { labels, open_example, open_shelved, saved_by, shelved }

with test_tabs

const name_field = "Name of the house"
const warning = css("[data-kind='warning']")

fn lock(tab: BrowserTab, title: Str) {
  tab.click(role(:tab, "Rooms"))
  tab.click("Lock {title}")
}

fn shelved_names(tab: BrowserTab) -> List<Text> { shelved(tab).map(row => "{row.cut(':').0}") }

// A is on the shelf, and B is open.
fn open_b_after_a() -> BrowserTab {
  tab = open_tab("/")
  tab.type(name_field, "A")
  open_example(tab, "Highmarch")
  tab.type(name_field, "B")
  tab
}

test "only changed houses are shelved, last first, and two may share a name" {
  tab = open_tab("/")
  for title in ["Highmarch", "Widow’s End"] { open_example(tab, title) }
  expect shelved(tab) == []

  for (title, next) in [
    ("Kitchen", "Thistledown Manor"),
    ("Parlor", "Thistledown Manor"),
    ("Library", "Highmarch"),
  ] {
    lock(tab, title)
    open_example(tab, next)
  }

  expect shelved(tab)
    == ["Thistledown Manor: 20 rooms", "Thistledown Manor: 20 rooms", "Widow’s End: 8 rooms"]
  for row, kind in ["library", "parlor", "kitchen"] {
    open_shelved(tab, row)
    expect saved_by(tab).plan.rooms.filter(it => it.is_locked).map(it => it.kind.name) == [kind]
    tab.click("Undo")
  }
}

test "an example that was changed and changed back isn't shelved" {
  tab = open_tab("/")
  for _ in 0..2 { lock(tab, "Kitchen") }
  tab.click(role(:tab, "Residents"))
  for name in ["Jo", ""] { tab.type("Rename Hester", name) }

  open_example(tab, "Highmarch")
  expect shelved(tab) == []
}

test "Undo and Redo of an opening swap the houses back" {
  tab = open_b_after_a()
  open_shelved(tab, 0)
  expect tab.value(name_field) == "A" and shelved_names(tab) == ["B"]
  tab.click("Undo")
  expect tab.value(name_field) == "B" and shelved_names(tab) == ["A"]
  tab.click("Redo")
  expect tab.value(name_field) == "A" and shelved_names(tab) == ["B"]
  tab.click("Undo")
  tab.reload()
  expect tab.value(name_field) == "B" and shelved_names(tab) == ["A"]
}

test "a house that can't be shelved stays open, and the page says so" {
  tab = open_tab("/")
  tab.type(name_field, "A")
  tab.set_storage_full(true)
  open_example(tab, "Highmarch")
  expect tab.has_text(warning, "couldn’t keep “A” on the shelf")
  expect tab.value(name_field) == "A" and shelved(tab) == []
  tab.reload()
  expect tab.value(name_field) == "A" and shelved(tab) == []
}

test "a house stays on the shelf if it can't be saved as the open one" {
  tab = open_tab("/")
  tab.type(name_field, "A")
  open_example(tab, "Widow’s End")
  tab.set_storage_full(true)
  each(open_shelved(tab, 0), tab.click("Undo"))
  expect tab.has_text(warning, "couldn’t open “A”")
  expect tab.value(name_field) == "Widow’s End" and shelved_names(tab) == ["A"]
  tab.reload()
  expect tab.value(name_field) == "Widow’s End" and shelved_names(tab) == ["A"]
}

test "an Undo or a Redo that can't be stored waits until it can" {
  tab = open_b_after_a()
  open_shelved(tab, 0)
  for (button, before, after) in [("Undo", "A", "B"), ("Redo", "B", "A")] {
    tab.set_storage_full(true)
    tab.click(button)
    expect tab.value(name_field) == before and shelved_names(tab) == [after]
    tab.set_storage_full(false)
    tab.click(button)
    expect tab.value(name_field) == after and shelved_names(tab) == [before]
  }
}
