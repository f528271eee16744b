// The answers here were read off a picture of the first house:
//
//             Observatory
//             Nursery                        Servants’ room
//             Bedroom      | Landing       | Bedroom | Bathroom
//   Parlor  | Dining room  | Landing       | Music room
//   Library | Conservatory | Front hall    | Museum  | Nook
//             Kitchen      | Cellar stairs | Laundry | Pantry
import test_tabs { css, open_tab, role }
import ../helpers { room }

with test_tabs

test "the card tells the way from the front door" {
  tab = open_tab("/")
  for (title, way) in [
    ("Front hall", "The front door opens into it."),
    ("Library", "From the front door, go left through the conservatory."),
    ("Pantry", "From the front door, go down 1 flight, then go right through the laundry."),
    (
      "Observatory",
      "From the front door, go up 2 flights, then go left into the bedroom, then climb the spiral stair through the nursery.",
    ),
  ] {
    tab.click(room(title))
    expect tab.texts(css(".room-card h2")) == [title] and tab.texts(css(".directions")) == [way]
  }
}

test "the card says which of two spiral stairs to climb" {
  tab = open_tab("/")
  for title in ["Parlor", "Dining room"] { tab.click("Lock {title}") }
  tab.type("Height", "0")
  for (title, way) in [
    ("Parlor", "into the library, then climb the left-hand spiral stair."),
    ("Dining room", "into the library, then climb the right-hand spiral stair."),
    ("Observatory", "and the library into the servants’ room, then climb the spiral stair."),
  ] {
    tab.click("Find {title}")
    expect tab.texts(css(".directions"))
      == ["From the front door, go left through the bathroom {way}"]
  }
}

test "the trail goes up the stairs, and goes when the card is closed" {
  tab = open_tab("/")
  tab.click("Find Parlor")
  expect tab.texts(css(".room-card small")) == ["Second floor"]
  expect tab.attribute(css(".trail :first-child"), "points") == "-75,-14 -35,-14 85,-148 -500,-148"
  tab.click("Close")
  expect tab.count(css(".trail")) == 0
}

test "the card says who is there and what is there" {
  tab = open_tab("/")
  tab.type("Eccentricity", "0")
  tab.click(role(:tab, "Residents"))
  tab.type("Rename Hester", "Jo")
  tab.click("Midnight")
  tab.press_in(room("Nursery"), "enter")
  expect tab.texts(css(".company")) == ["Jo and Barnaby are here."]
  expect tab.has_text(css(".inventory"), "Look for a fireplace, bunk beds, ")
  tab.click(room("Library"))
  expect tab.texts(css(".company")) == ["Nobody is here just now."]
}
