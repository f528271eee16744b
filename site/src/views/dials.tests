import random
import test_tabs { BrowserTab, css, open_tab, wait }
import ../brief { Dial }
import ../examples { Example }
import ../helpers { drawn, labels, open_on_phone, open_tale }

with test_tabs

test "each dial regrows the house, and says where it stands" {
  tab = open_tab("/")
  expect drawn(tab, "a flight of stairs") == 3 and drawn(tab, "a four-poster bed") == 2
  tab.type("Height", "4")
  expect drawn(tab, "a flight of stairs") == 5
  tab.type("Family", "5")
  expect drawn(tab, "a four-poster bed") == 3 and drawn(tab, "uncle") == 1
  expect drawn(tab, "cook") == 1 and drawn(tab, "a spiral stair") == 3
  tab.type("Wealth", "0")
  expect drawn(tab, "a four-poster bed") == 0 and drawn(tab, "cook") == 0
  tab.type("Eccentricity", "1")
  expect drawn(tab, "a spiral stair") == 1 and drawn(tab, "a chandelier") > 0
  tab.type("Grandeur", "2")
  expect drawn(tab, "a chandelier") == 0
  expect tab.texts(css(".reading"))
    == ["Penniless", "Ten", "Quaint", "5 floors", "Handsome", "Busy"]
}

test "clutter moves no room" {
  tab = open_tab("/")
  before = labels(tab)
  expect drawn(tab, "cobwebs") == 0
  tab.type("Clutter", "5")
  expect drawn(tab, "cobwebs") > 0 and labels(tab) == before
}

test "turning a dial back brings the same house back" {
  tab = open_tab("/")
  first = labels(tab)
  tab.type("Wealth", "5")
  expect labels(tab) != first
  tab.type("Wealth", "3")
  expect labels(tab) == first
}

fn click_notch(tab: BrowserTab, dial: Dial, level: Int) {
  tab.hover(dial.title)  // This may scroll to the dial.
  slider = tab.bounding_box(dial.title)
  notch = tab.bounding_boxes(css(".dial:nth-child({Int(dial) + 1}) .notch"))[level]
  tab.point_at(
    dial.title,
    notch.x + notch.width / 2.0 - slider.x,
    notch.y + notch.height / 2.0 - slider.y,
  )
  tab.pointer_down()
  tab.pointer_up()
}

test "a click on a dial's last notch turns it all the way up" {
  tab = open_tab("/")
  click_notch(tab, :wealth, 5)
  expect tab.texts(css(".reading"))[0] == "Fabulous"
}

// A press on the slider's thumb doesn't move it, so this goes to each notch from both neighbors.
test "each notch of a dial gives its own level, in any window" {
  set_time_limit(120s)
  (width, dial) = each((320, Dial.clutter), (600, :family), (890, :wealth), (1280, :grandeur))
  tab = open_tale(Example.cottage.tale())
  tab.set_reduced_motion(true)
  tab.resize(width, 1000)
  for level in [0, 1, 2, 3, 4, 5, 4, 3, 2, 1, 0] {
    click_notch(tab, dial, level)
    expect tab.value(dial.title) == "{level}"
  }
}

test "a finger that scrolls the page from a dial doesn't turn it" {
  tab = open_on_phone()
  top = tab.bounding_box("Wealth").y
  tab.finger_down("Wealth", 20.0, 60.0)
  tab.finger_move("Wealth", 20.0, -60.0)
  tab.finger_up()
  expect tab.bounding_box("Wealth").y < top
  expect tab.value("Wealth") == "3" and tab.is_disabled("Undo")
}

// Each run takes seconds, so this draws its own few cases.
test "a finger turns a dial by a tap or a sideways drag, and never by scrolling" {
  set_time_limit(120s)
  dial = each(Dial.wealth, :family, :eccentricity)
  var rng = random.new(Int(dial))
  tab = open_on_phone()
  width = tab.bounding_box(dial.title).width

  // Up and then down again, from anywhere, and not quite straight.
  for rise in [70.0, -70.0, 70.0, -70.0] {
    (top, x) = (tab.bounding_box(dial.title).y, 2.0 + rng.float() * (width - 4.0))
    tab.finger_down(dial.title, x, 40.0)
    tab.finger_move(dial.title, x + F64(rng.between(-40, 40)), 40.0 - rise)
    tab.finger_up()
    expect tab.bounding_box(dial.title).y != top
    expect tab.value(dial.title) == "3" and tab.is_disabled("Undo")
  }

  // On a notch, and then beside the face.
  for (x, level) in [(width / 2.0 - 23.0, 1), (width - 4.0, 5)] {
    tab.finger_down(dial.title, x, 40.0)
    tab.finger_up()
    wait(1s)
    expect tab.texts(css(".reading"))[Int(dial)] == dial.words[level]
  }

  tab.finger_down(dial.title, width / 2.0, 40.0)
  tab.finger_move(dial.title, 4.0, 45.0)
  expect tab.texts(css(".reading"))[Int(dial)] == dial.words[0]
  tab.finger_up()
  tab.press_in(dial.title, "right")
  expect tab.value(dial.title) == "1"

  for level in ["0", "5", "1", "3"] {
    tab.press("ctrl+z")
    expect tab.value(dial.title) == level
  }
}
