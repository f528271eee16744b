// The claims are about a House. These tests measure what the browser draws of one.
import test_tabs { BoundingBox, BrowserTab, css, open_tab }
import ../helpers { drawn, room }

with test_tabs

fn boxes(tab: BrowserTab, name: Str) -> List<BoundingBox> {
  if drawn(tab, name) == 0 { [] } else { tab.bounding_boxes(css("[data-name='{name}']")) }
}

fn middle(box: BoundingBox) -> F64 { box.x + box.width / 2.0 }

fn spans(box: BoundingBox, x: F64) -> Bool { box.x < x < box.x + box.width }

fn stands_in(thing: BoundingBox, place: BoundingBox) -> Bool {
  spans(place, middle(thing)) and place.y < thing.y + thing.height / 2.0 < place.y + place.height
}

fn expect_sound_picture(tab: BrowserTab) {
  rooms = tab.bounding_boxes(css(".room"))
  (fires, flues) = (boxes(tab, "a fireplace"), boxes(tab, "a flue"))
  expect fires.size >= 3
  for fire in fires {
    above = rooms.filter(it => spans(it, middle(fire)))
    expect rooms.count(it => stands_in(fire, it)) == 1
    expect flues.any(
      flue => flue.overlaps(fire)
        and spans(flue, middle(fire))
        and above.all(it => flue.y < it.y - it.height / 2.0)
    )
  }

  shaft = boxes(tab, "the dumbwaiter")[0]
  for title in ["Kitchen", "Dining room"] {
    served = tab.bounding_box(room(title))
    expect spans(served, middle(shaft))
      and shaft.y < served.y + served.height / 2.0 < shaft.y + shaft.height
  }

  // A stair has its foot in one room, and the top of its rail in another.
  for stair in boxes(tab, "a spiral stair") + boxes(tab, "a flight of stairs") {
    foot = BoundingBox { ..stair, y: stair.y + stair.height * 0.8, height: 0.0 }
    head = BoundingBox { ..stair, height: 0.0 }
    expect rooms.count(it => stands_in(foot, it) or stands_in(head, it)) == 2
  }

  // There's one way into each room but the hall.
  ways = drawn(tab, "a doorway") + drawn(tab, "a flight of stairs") + drawn(tab, "a spiral stair")
  expect ways == rooms.size - 1
  expect stands_in(boxes(tab, "the front door")[0], tab.bounding_box(room("Front hall")))
}

test "the flues, the shaft and the doors are drawn where they lead" {
  set_time_limit(120s)
  tab = open_tab("/")
  for eccentricity in ["0", "4", "5"] {
    tab.type("Eccentricity", eccentricity)
    expect_sound_picture(tab)
    tab.click("Rebuild")
  }
}

test "the dumbwaiter's car travels the two floors from the kitchen to the dining room" {
  tab = open_tab("/")
  style = tab.attribute(css("[data-name='the dumbwaiter']"), "style") else ""
  expect style.contains("--travel: 268")
}

test "the residents are drawn in the rooms where they're said to be" {
  tab = open_tab("/")
  for (hour, title) in [("Dinner", "Dining room"), ("Midnight", "Nursery")] {
    tab.click(hour)
    expect stands_in(boxes(tab, "eldest son")[0], tab.bounding_box(room(title)))
  }
}

test "dragging a zoomed picture doesn't choose a room" {
  tab = open_tab("/")
  tab.click("Zoom in")
  tab.point_at(css(".stage"), 400.0, 450.0)
  tab.pointer_down()
  tab.point_at(css(".stage"), 500.0, 400.0)
  tab.pointer_up()
  expect tab.count(css(".trail")) == 0
  tab.pointer_down()
  tab.pointer_up()
  expect tab.count(css(".trail")) == 1
}
