// Steps and questions that the page tests share.
import test_tabs { BoundingBox, BrowserTab, css, role }

// The names of the rooms in the picture, from the top left.
pub fn labels(tab: BrowserTab) -> List<Text> { tab.texts(css(".picture text")) }

pub fn drawn(tab: BrowserTab, name: Str) -> Int { tab.count(css("[data-name='{name}']")) }

pub fn room(title: Str) -> Text { css(".room[aria-label^='{title},']") }

pub fn add_room(tab: BrowserTab, title: Str) {
  tab.type("Add a room", title)
  tab.click(role(:option, title))
}

pub fn fits_across(thing: BoundingBox, place: BoundingBox) -> Bool {
  place.x <= thing.x and thing.x + thing.width <= place.x + place.width
}
