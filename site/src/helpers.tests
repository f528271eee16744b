// Steps and questions that the page tests share.
import test_tabs { BoundingBox, BrowserTab, css, role }
import unicode

// The names of the rooms in the picture, from the top left.
pub fn labels(tab: BrowserTab) -> List<Text> { tab.texts(css(".picture text")) }

pub fn drawn(tab: BrowserTab, name: Str) -> Int { tab.count(css("[data-name='{name}']")) }

pub fn room(title: Str) -> Text { css(".room[aria-label^='{title},']") }

pub fn add_room(tab: BrowserTab, title: Str) {
  tab.type("Add a room", title)
  tab.click(role(:option, title))
}

pub fn fits_across(thing: BoundingBox, place: BoundingBox) -> Bool {
  place.x <= thing.x and thing.x + thing.width <= place.x + place.width
}

// Pieces of the names that someone might type, from the narrowest to the widest.
const syllables: [Str; 10] = [
  "il", "a  ", "Den ", "THE DOWAGER’S ", "m", "W", "Щи", "غرفة ", "👻", "‱",
]

type SyllableNumber = Int where 0 <= it < syllables.size
type NameLength = Int where 1 <= it <= 40

pub data AnyName { first: SyllableNumber, second: SyllableNumber, length: NameLength }

pub fn AnyName.text(self) -> Text {
  repeated = "{syllables[@first]}{syllables[@second]}".repeat(@length)
  unicode.first_graphemes(repeated, @length)
}
