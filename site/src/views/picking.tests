// What's in sight once a room has been picked.
import random
import test_tabs { BoundingBox, BrowserTab, css, open_tab, role }
import ../brief { Brief, Dials }
import ../helpers {
  any_name, expect_whole_controls, fits_across, labels, open_on_phone, open_tale, room, window_of,
}
import ../rules/kinds { Kind }
import ../tale { Tale }

with test_tabs

fn is_within(thing: BoundingBox, place: BoundingBox) -> Bool {
  fits_across(thing, place)
    and place.y <= thing.y + 0.5
    and thing.y + thing.height <= place.y + place.height + 0.5
}

fn name_and_choices(tab: BrowserTab) -> List<BoundingBox> {
  tab.bounding_boxes(css(".room-card :is(h2, select)"))
}

// The picture shows, and so do the card's name and any choices that it has.
fn expect_card_in_sight(tab: BrowserTab, window: BoundingBox) {
  (card, stage) = (tab.bounding_box(css(".room-card")), tab.bounding_box(css(".stage")))
  expect is_within(stage, window)
  for part in name_and_choices(tab) {
    expect is_within(part, window) and is_within(part, card) and not part.overlaps(stage)
  }
}

// Find is for a listed room, so the card has all its choices. A laptop shows the list too.
fn expect_found(tab: BrowserTab, window: BoundingBox) {
  expect_card_in_sight(tab, window)
  parts = name_and_choices(tab)
  expect parts.size == if tab.texts(css(".room-card h2")) == ["Kitchen"] { 4 } else { 5 }
  expect not parts[0].overlaps(tab.bounding_box(css(".choices")))
  if window.width < 800.0 { return }

  (card, controls) = (tab.bounding_box(css(".room-card")), tab.bounding_box(css(".controls")))
  expect is_within(controls, window) and not controls.overlaps(card)
  expect is_within(tab.bounding_box(css(".entries .chosen")), controls)
  expect tab.bounding_boxes(css(".entries li")).count(row => is_within(row, controls)) >= 3
}

test "after Find, the card's name and choices are in sight, and on a laptop so are three rows" {
  set_time_limit(120s)
  (width, height) = each((390, 800), (1366, 650))
  tab = open_tab("/")
  tab.resize(width, height)
  for title in ["Observatory", "Kitchen", "Music room"] {
    tab.click("Find {title}")
    expect_found(tab, window_of(width, height))
    expect is_within(tab.bounding_box(css(".directions")), tab.bounding_box(css(".room-card")))
  }
}

test "that's so for a full list with long names and choices, and a card that was scrolled" {
  set_time_limit(120s)
  (width, height) = each((390, 800), (1366, 650))
  var tale = Tale("", Brief(1, Dials { height: 1 }, [Kind.study; 22]))
  for id in 2..24 {
    tale.rename_room(id, "The room where Sir Percival was last see")
    tale.ask(id, :storey(:second))
    tale.ask_for_fire(id, :yes)
    tale.ask(id, :next_to(if id == 2 { 3 } else { id - 1 }))
  }

  tab = open_tale(tale)
  tab.set_reduced_motion(true)
  tab.resize(width, height)
  for row in [1, 24, 12, 2] {
    tab.click(css(".entries li:nth-child({row}) [aria-label^='Find']"))
    expect_found(tab, window_of(width, height))
    expect_whole_controls(tab)
    tab.scroll_by(css(".room-card"), 0.0, 150.0)
  }
}

// How far the page has been scrolled down.
fn scrolled(tab: BrowserTab) -> F64 { -tab.bounding_box(css(".masthead")).y }

test "on a phone, a room that's picked in the picture or under Residents has its card in sight" {
  tab = open_on_phone()
  tab.tap(room("Library"))
  expect tab.texts(css(".room-card h2")) == ["Library"] and scrolled(tab) == 0.0
  expect_card_in_sight(tab, window_of(390, 800))

  tab.hover(css(".notebook .aside"))
  expect scrolled(tab) > 500.0
  tab.tap(room("Parlor"))
  expect tab.texts(css(".room-card h2")) == ["Parlor"] and name_and_choices(tab).size == 5
  expect_card_in_sight(tab, window_of(390, 800))

  tab.tap(role(:tab, "Residents"))
  tab.hover(css(".residents li:last-child"))
  tab.tap(css(".residents .place", text: "Bathroom"))
  expect tab.texts(css(".room-card h2")) == ["Bathroom"]
  expect_card_in_sight(tab, window_of(390, 800))
}

// Each run takes seconds, so this draws its own few cases.
test "however a room is picked, its card is in sight, and the page scrolls only if it has to" {
  set_time_limit(180s)
  (width, height) = each((390, 800), (320, 568), (390, 1100), (850, 480), (1366, 650))
  var rng = random.new(height)
  tab = open_tab("/")
  tab.set_reduced_motion(true)
  tab.resize(width, height)
  tab.type("Rename Library", any_name(edit rng))
  for _ in 0..16 {
    (section, ways) = [
      ("Rooms", ".room"),
      ("Rooms", "[aria-label^='Find']"),
      ("Residents", ".place"),
    ][rng.below(3)]
    tab.press_in(role(:tab, section), "enter")
    if rng.chance(0.5) { tab.press("escape") }
    way = css(":nth-child({rng.between(1, 7)} of :has(> {ways})) > {ways}")
    if rng.chance(0.7) { tab.focus(way) }
    tab.scroll_by(css(".room-card"), 0.0, F64(rng.below(100)))
    tab.scroll_by(css(".masthead"), 0.0, F64(rng.below(if rng.chance(0.7) { 200 } else { 900 })))

    // A real click would first scroll to the control.
    (top, stage) = (scrolled(tab), tab.bounding_box(css(".stage")))
    if ways == ".room" and tab.is_focused(way) {
      tab.press(["enter", "space"][rng.below(2)])
    } else {
      tab.fire_event(way, "click")
    }

    expect_card_in_sight(tab, window_of(width, height))
    moved = scrolled(tab) - top
    expect moved == 0.0
      or name_and_choices(tab)
        .any(it => it.y + moved < stage.y + stage.height or it.y + it.height + moved > F64(height))
  }
}

test "turning a dial or rebuilding doesn't scroll to the card" {
  tab = open_on_phone()
  tab.tap(room("Library"))
  tab.focus("Height")
  tab.hover(css(".notebook .aside"))
  top = scrolled(tab)
  for key in ["r", "right", "ctrl+z"] {
    before = labels(tab)
    tab.press(key)
    expect labels(tab) != before and scrolled(tab) == top
  }
}
