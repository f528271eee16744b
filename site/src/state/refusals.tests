// What the page does when the builder can't make a change.
import json
import test_tabs { BrowserTab, css, wait }
import ../examples { Example }
import ../helpers { add_room, drag, labels, open_saved, warning }
import ../rules/plan { Level, Room, Stair }
import ../saved { Saved }

with test_tabs

const refusal = "That won’t fit around the locked rooms. Try unlocking one."

// A change to one of the builder's own houses is known to be refused only once the plot is full. So
// this one was changed by hand: it has a locked box room over the top landing, where the stairs of
// a taller house would go.
fn open_with_attic(height: Level) -> BrowserTab {
  var save = Saved.of(Example.cottage.tale())
  save.plan.rooms.push(Room { kind: :box_room, floor: 2, left: -2, width: 4, is_locked: true })
  save.plan.stairs.push(Stair { floor: 1, column: 0, is_spiral: true })
  save.brief.dials.height = height
  open_saved(json.encode(save))
}

test "a dial that's refused goes back, and the page says so and keeps its house" {
  tab = open_with_attic(1)
  tab.type("Wealth", "2")
  (rooms, save) = (labels(tab), tab.stored(:local, "tale"))
  expect not tab.is_visible(refusal)

  tab.type("Height", "2")
  expect tab.is_visible(refusal)
  expect labels(tab) == rooms and tab.stored(:local, "tale") == save
  expect tab.value("Height") == "1" and tab.texts(css(".reading"))[3] == "2 floors"

  // The refusal wasn't a step to undo.
  tab.click("Undo")
  expect tab.value("Wealth") == "0" and tab.is_disabled("Undo")

  // The advice works.
  wait(10s)
  tab.click("Unlock all")
  tab.type("Height", "2")
  expect labels(tab).count(name => name == "Landing") == 2 and not tab.is_visible(refusal)
}

test "a rebuild or a change to the list that's refused leaves all as it was" {
  tab = open_with_attic(2)
  (rooms, save) = (labels(tab), tab.stored(:local, "tale"))
  each(tab.click("Rebuild"), tab.click("Remove Parlor"), add_room(tab, "Study"))
  expect tab.is_visible(refusal)
  expect labels(tab) == rooms and tab.stored(:local, "tale") == save and tab.is_disabled("Undo")
  expect tab.count(css(".entries li")) == 4
}

test "dragging a dial through a refusal leaves it at the last level that fitted" {
  tab = open_with_attic(1)
  drag(tab, "Height", [0.2, 0.02, 0.5, 0.98])
  expect tab.value("Height") == "0" and tab.texts(css(".reading"))[3] == "1 floor"
  expect tab.count(warning) >= 1
}
