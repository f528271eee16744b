// Steps, questions and saves that the tests share.
import json
import random { Rng }
import test_tabs { BoundingBox, BrowserTab, css, open_blank_tab, role }
import unicode
import ./brief { Brief, Dials }
import ./rules/house { House }
import ./rules/kinds { Kind }
import ./rules/plan { Plan, Room, Shaft, Stair }
import ./saved { Saved }
import ./tale { Tale }

pub const warning = css("[data-kind='warning']")

// The names of the rooms in the picture, from the top left.
pub fn labels(tab: BrowserTab) -> List<Text> { tab.texts(css(".picture text")) }

pub fn drawn(tab: BrowserTab, name: Str) -> Int { tab.count(css("[data-name='{name}']")) }

pub fn room(title: Str) -> Text { css(".room[aria-label^='{title},']") }

pub fn add_room(tab: BrowserTab, title: Str) {
  tab.type("Add a room", title)
  tab.click(role(:option, title))
}

// Presses a dial at the first of these shares of its width, and lets go at the last.
pub fn drag(tab: BrowserTab, dial: Str, shares: [F64]) {
  width = tab.bounding_box(dial).width
  tab.point_at(dial, width * shares[0], 40.0)
  tab.pointer_down()
  for share in shares[1..] { tab.point_at(dial, width * share, 40.0) }
  tab.pointer_up()
}

// Each house on the shelf, from the top, as "A: 20 rooms".
pub fn shelved(tab: BrowserTab) -> List<Text> {
  tab.click(role(:tab, "Other houses"))
  sizes = tab.texts(css(".shelf small"))
  var rows = List<Text>()
  for i, name in tab.texts(css(".shelf strong")) { rows.push("{name}: {sizes[i]}") }

  rows
}

pub fn open_example(tab: BrowserTab, title: Str) {
  tab.click(role(:tab, "Other houses"))
  tab.click("Open {title}")
}

// The top row is row 0.
pub fn open_shelved(tab: BrowserTab, row: Int) {
  tab.click(role(:tab, "Other houses"))
  tab.click(css(".shelf li:nth-child({row + 1}) .plain"))
}

// Nine, Pepper Street, lowered around locked rooms, as an earlier version of the page saved it.
pub const stair_in_fireplace: Str = embed "old_saves/stair_in_fireplace.json"
pub const stair_in_shaft: Str = embed "old_saves/stair_in_shaft.json"

// Widow’s End with a crypt locked on its second floor, as an earlier version of the page saved it.
pub const crypt_upstairs: Str = embed "old_saves/crypt_upstairs.json"

pub const old_saves: [Str; 3] = [crypt_upstairs, stair_in_fireplace, stair_in_shaft]

// A save whose study has the shaft's column, a stair from below and a stair to the room above.
pub fn crowded_study() -> Text {
  rooms: List<Room> = [
    Room { kind: :box_room, floor: 2, left: 2, width: 3 },
    Room { kind: :study, floor: 1, left: 2, width: 3, aisles: [3, 4], wish: 2 },
    Room { kind: :hall, floor: 0, left: -2, width: 4 },
    Room { kind: :dining_room, floor: 0, left: 2, width: 5, wish: 1 },
    Room { kind: :cellar_stairs, floor: -1, left: -2, width: 4 },
    Room { kind: :kitchen, floor: -1, left: 2, width: 5, fireplace: 6, wish: 0 },
  ]
  stairs: List<Stair> = [
    Stair { floor: -1, column: 0 },
    Stair { floor: 0, column: 3, is_spiral: true },
    Stair { floor: 1, column: 4, is_spiral: true },
  ]
  plan = Plan { rooms, stairs, shaft: Shaft { column: 2, kitchen_floor: -1, dining_floor: 0 } }
  json.encode(Saved { title: "", brief: Brief(1, Dials {}, [:study]), plan, names: Map() })
}

pub fn open_saved(save: Str) -> BrowserTab {
  tab = open_blank_tab()
  tab.store(:local, "tale", save)
  tab.visit("/")
  tab
}

pub fn open_tale(tale: Tale) -> BrowserTab { open_saved(json.encode(Saved.of(tale))) }

pub fn open_on_phone() -> BrowserTab {
  tab = open_blank_tab()
  tab.add_touch_screen()
  tab.set_reduced_motion(true)
  tab.resize(390, 800)
  tab.visit("/")
  tab
}

pub fn saved_by(tab: BrowserTab) -> Saved {
  json.decode<Saved>(tab.stored(:local, "tale") else panic("nothing was saved"))
}

// Cuts the text short, or changes one of its digits, until it won't open.
pub fn spoiled(save: Str, edit rng: Rng, opens: fn(Str) -> Bool) -> Text {
  loop {
    var bytes: List<u8> = save.bytes
    at = rng.between(1, bytes.size - 1)
    if bytes[at].is_digit() {
      bytes[at] = '0' + u8(rng.below(10))
    } else if rng.chance(0.001) {
      bytes.truncate(at)
    }

    text = bytes.utf8_lossy()
    if not opens(text) { return text }
  }
}

pub fn window_of(width: Int, height: Int) -> BoundingBox {
  BoundingBox { x: 0.0, y: 0.0, width: F64(width), height: F64(height) }
}

pub fn fits_across(thing: BoundingBox, place: BoundingBox) -> Bool {
  place.x <= thing.x and thing.x + thing.width <= place.x + place.width
}

pub fn expect_whole_controls(tab: BrowserTab) {
  column = tab.bounding_box(css(".controls"))
  for control in tab.bounding_boxes(css(".controls :is(.dial, button, input, small)")) {
    expect fits_across(control, column)
  }

  expect not tab.overflows_horizontally(css("html, .controls, .dial, .entries li, .room-card"))
}

// Pieces of the names that someone might type, from the narrowest to the widest.
const syllables: [Str; 10] = [
  "il", "a  ", "Den ", "THE DOWAGER’S ", "m", "W", "Щи", "غرفة ", "👻", "‱",
]

pub fn any_name(edit rng: Rng) -> Text {
  word = "{syllables[rng.below(syllables.size)]}{syllables[rng.below(syllables.size)]}"
  unicode.first_graphemes(word.repeat(40), rng.between(1, 40))
}

// The position of the listed room of this kind.
pub fn position_of(house: House, kind: Kind) -> Size {
  house.rooms.find_where(it => it.kind == kind and it.wish is not none) else panic("no such room")
}

pub fn toggle_lock_of(edit tale: Tale, kind: Kind) {
  tale.toggle_lock(position_of(tale.house, kind))
}

// Toggles the locks of about this share of the rooms, or else of a random share, which is often
// small.
pub fn lock_at_random(edit house: House, edit rng: Rng, share: F64? = none) {
  chance = share else (rng.float() * rng.float())
  for position in 0..house.rooms.size {
    if rng.chance(chance) { house.toggle_lock(position) }
  }
}

pub fn lock_tale_at_random(edit tale: Tale, edit rng: Rng, share: F64) {
  var house = copy tale.house
  lock_at_random(edit house, edit rng, share: share)
  tale = Tale.of(tale.title, tale.brief, house, tale.names)
}
