// Picks a room, and does all the scrolling that goes with it. picking.css has the margins.
import page
import ../state/selection

// Afterward the card's name and choices are in sight. Find also gives the id of its own `row` in
// the list, which is kept in sight if the list is beside the picture.
pub action pick(position: Size, row: Text? = none) {
  restart if running

  selection.choose(position)
  Window.scroll("room-card", 0, 0)
  if is_below_picture() {
    // When the card grows, the browser may scroll to hold the controls still. This puts that back.
    Window.scroll("html", 0, (-box_of("html").y).round().to_int() else panic("a box is finite"))
    await next_draw()
    if not is_in_sight() { Window.scroll_into_view("room-card") }
  } else if row is some(id) {
    Window.scroll_into_view(id)
  }
}

// In a narrow window, style.css puts the card below the picture, and the whole page scrolls.
fn is_below_picture() -> Bool { Window.matches_media("(max-width: 56rem)") }

fn box_of(selector: Str) -> page.Rect { page.rect(selector) else panic("it has been drawn") }

fn is_in_sight() -> Bool {
  (picture, name) = (box_of(".stage"), box_of(".room-card h2"))
  last = page.rect(".choices > :last-child") else name
  picture.y + picture.height <= name.y and last.y + last.height <= F64(Window.size().1)
}
