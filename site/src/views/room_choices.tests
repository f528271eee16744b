// What all of a card's choices have in common, and steps for the tests of each kind.
import test_tabs { BrowserTab, css, open_tab, wait }
import ../helpers { labels, room, saved_by, warning }
import ../rules/kinds { Kind }
import ../rules/plan { Room }

with test_tabs

fn choose(tab: BrowserTab, title: Str, choice: Str, option: Str) {
  tab.press_in("Find {title}", "enter")
  tab.type(choice, option)
}

pub fn grant(tab: BrowserTab, title: Str, choice: Str, option: Str) {
  choose(tab, title, choice, option)
  expect tab.count(warning) == 0 and shown(tab, choice) == option
}

pub fn shown(tab: BrowserTab, choice: Str) -> Text {
  position = ["Floor", "Wing", "Next to", "Fireplace"].find(choice) else panic("no such choice")
  tab.texts(css(".choices label:nth-child({position + 1}) option[value='{tab.value(choice)}']"))[0]
}

// Gives the message, and clears it away.
pub fn take_warning(tab: BrowserTab) -> Text {
  [message] = tab.texts(warning) else panic("expected one message")
  tab.click(css("[data-kind='warning'] button"))
  wait(1s)
  message
}

pub fn refuse(tab: BrowserTab, title: Str, choice: Str, option: Str) -> Text {
  tab.press_in("Find {title}", "enter")
  (save, rooms, was) = (tab.stored(:local, "tale"), labels(tab), tab.value(choice))
  tab.type(choice, option)
  expect tab.stored(:local, "tale") == save and labels(tab) == rooms and tab.value(choice) == was
  take_warning(tab)
}

// What the room's row says was asked.
pub fn asked(tab: BrowserTab, title: Str) -> List<Text> {
  tab.texts(css("li:has([aria-label='Find {title}']) .asked"))
}

pub fn built(tab: BrowserTab, kind: Kind) -> Room {
  saved_by(tab).plan.rooms.first_where(it => it.kind == kind and it.wish is not none)
    else panic("no such room")
}

test "only a listed room has choices, and their letters don't rebuild or lock" {
  tab = open_tab("/")
  tab.press_in(room("Museum"), "enter")
  expect not tab.is_visible("Floor")
  tab.press_in("Find Library", "enter")
  for letter in ["r", "l"] { tab.press_in("Floor", letter) }

  expect tab.is_visible("Floor") and tab.is_disabled("Undo")
}
