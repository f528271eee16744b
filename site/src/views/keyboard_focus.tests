// Tab reaches each control and its tooltip, and the one that has the focus is in sight.
import test_tabs { BrowserTab, css, open_tab, role, wait }

with test_tabs

test "going back by keyboard in a narrow window brings a dial out from under the picture" {
  tab = open_tab("/")
  tab.resize(390, 700)
  tab.focus("Find Kitchen")
  while not tab.is_focused("Clutter") { tab.press("shift+tab") }

  expect not tab.bounding_box("Clutter").overlaps(tab.bounding_box(css(".stage")))
}

test "the keyboard can find out why the kitchen can't be removed" {
  tab = open_tab("/")
  tab.press_in("Lock Kitchen", "tab")
  wait(2s)
  expect tab.texts(role(:tooltip)) == ["The dumbwaiter needs it"]
  tab.press("enter")
  expect tab.is_disabled("Undo")
}

fn expect_focus_in_sight(tab: BrowserTab, window_height: Int) {
  focused = tab.bounding_box(css(":focus"))
  expect 0.0 <= focused.y + focused.height / 2.0 <= F64(window_height)
  expect not focused.overlaps(tab.bounding_box(css(".stage")))
}

test "the keyboard reaches each tooltip, and can see where it is among the controls" {
  set_time_limit(120s)
  (width, height) = each((320, 568), (850, 480), (1280, 800))
  tab = open_tab("/")
  tab.set_reduced_motion(true)
  tab.resize(width, height)
  tab.press_in("Find Kitchen", "enter")

  // A tooltip may be out of reach only if it just repeats a label.
  expect tab.count(css("[data-tip]:disabled:not([aria-label='Undo'], [aria-label='Redo'])")) == 0

  for (key, goal) in [("shift+tab", "Wealth"), ("tab", "Remove Kitchen")] {
    while not tab.is_focused(goal) {
      tab.press(key)
      expect_focus_in_sight(tab, height)
    }
  }

  // The card comes after the picture.
  tab.press_in("Show all", "tab")
  expect tab.is_focused("Lock")
  expect_focus_in_sight(tab, height)
}
