// The answers here were read off a picture of the first house:
//
//             Observatory
//             Nursery                        Servants’ room
//             Bedroom      | Landing       | Bedroom | Bathroom
//   Parlor  | Dining room  | Landing       | Music room
//   Library | Conservatory | Front hall    | Museum  | Nook
//             Kitchen      | Cellar stairs | Laundry | Pantry
import test_tabs { css, open_tab, role }
import ../brief { Dial }
import ../helpers { add_room, labels, room }

with test_tabs

test "the card tells the way from the front door" {
  tab = open_tab("/")
  for (title, way) in [
    ("Front hall", "The front door opens into it."),
    ("Library", "From the front door, go left through the conservatory."),
    ("Pantry", "From the front door, go down 1 flight, then go right through the laundry."),
    (
      "Observatory",
      "From the front door, go up 2 flights, then go left into the bedroom, then climb the spiral stair through the nursery.",
    ),
  ] {
    tab.click(room(title))
    expect tab.texts(css(".room-card h2")) == [title] and tab.texts(css(".directions")) == [way]
  }
}

test "the card says which of two spiral stairs to climb" {
  tab = open_tab("/")
  for title in ["Parlor", "Dining room"] { tab.click("Lock {title}") }
  tab.type("Height", "0")
  for (title, way) in [
    ("Parlor", "into the library, then climb the left-hand spiral stair."),
    ("Dining room", "into the library, then climb the right-hand spiral stair."),
    ("Observatory", "and the library into the servants’ room, then climb the spiral stair."),
  ] {
    tab.click("Find {title}")
    expect tab.texts(css(".directions"))
      == ["From the front door, go left through the bathroom {way}"]
  }
}

test "the trail goes up the stairs, and goes when the card is closed" {
  tab = open_tab("/")
  tab.click("Find Parlor")
  expect tab.texts(css(".room-card small")) == ["Second floor"]
  expect tab.attribute(css(".trail :first-child"), "points") == "-75,-14 -35,-14 85,-148 -500,-148"
  tab.click("Close")
  expect tab.count(css(".trail")) == 0
}

test "the card says who is there and what is there" {
  tab = open_tab("/")
  tab.type("Eccentricity", "0")
  tab.click(role(:tab, "Residents"))
  tab.type("Rename Hester", "Jo")
  tab.click("Midnight")
  tab.press_in(room("Nursery"), "enter")
  expect tab.texts(css(".company")) == ["Jo and Barnaby are here."]
  expect tab.has_text(css(".inventory"), "Look for a fireplace, bunk beds, ")
  tab.click(room("Library"))
  expect tab.texts(css(".company")) == ["Nobody is here just now."]
}

test "a locked room keeps its place and its furniture while all else changes" {
  tab = open_tab("/")
  piano = css("[data-name='a grand piano']")
  place = tab.attribute(piano, "transform")
  tab.click(room("Music room"))
  tab.click("Lock")
  for (dial, level) in [("Wealth", "0"), ("Height", "0"), ("Clutter", "5"), ("Height", "5")] {
    tab.type(dial, level)
    tab.click("Rebuild")
    expect tab.attribute(piano, "transform") == place
    expect tab.texts(css(".room-card h2")) == ["Music room"]
    expect not tab.has_text(css(".inventory"), "cobwebs")
  }

  tab.click("Unlock")
  tab.click("Rebuild")
  expect tab.attribute(piano, "transform") != place and tab.has_text(css(".inventory"), "cobwebs")
}

test "a locked room keeps its window when a flue comes through it" {
  tab = open_tab("/")
  tab.click(room("Observatory"))
  things = tab.texts(css(".inventory"))
  expect things[0].contains("window")
  tab.click("Lock")
  tab.type("Wealth", "4")
  expect tab.texts(css(".inventory")) == things
  tab.reload()
  tab.click(room("Observatory"))
  expect tab.texts(css(".inventory")) == things
}

test "locks are counted and can all be undone, and the stairs have none" {
  tab = open_tab("/")
  tab.click("Lock Kitchen")
  tab.click("Lock Library")
  expect tab.is_visible("Rebuilding keeps 2 locked rooms.") and tab.count(css(".padlock")) == 2
  tab.click("Unlock all")
  expect tab.count(css(".padlock")) == 0
  tab.click(room("Front hall"))
  expect not tab.is_visible("Lock")
}

test "a locked room can still be removed from the list" {
  tab = open_tab("/")
  tab.click("Find Library")
  tab.click("Lock")
  tab.click("Remove Library")
  expect not labels(tab).has("Library") and tab.count(css(".room-card h2")) == 0
  tab.click("Undo")
  expect tab.is_visible("Library, Ground floor, locked")
}

test "a listed crypt is in the cellar, even under a tall, thin house" {
  tab = open_tab("/")
  tab.click(role(:tab, "Other houses"))
  tab.click("Open Widow’s End")
  tab.click(role(:tab, "Rooms"))
  add_room(tab, "Crypt")
  tab.type("Height", "3")
  tab.click("Find Crypt")
  expect tab.texts(css(".room-card small")) == ["Cellar"]
}

test "the wine cellar that wealth brings is in the cellar" {
  tab = open_tab("/")
  tab.click(role(:tab, "Other houses"))
  tab.click("Open Nine, Pepper Street")
  tab.type("Wealth", "4")
  expect tab.is_visible("Wine cellar, Cellar")
}

test "the crypt and the wine cellar are in the cellar with every dial at the top" {
  tab = open_tab("/")
  for dial in Dial.all { tab.type(dial.title, "5") }

  expect tab.is_visible("Crypt, Cellar") and tab.is_visible("Wine cellar, Cellar")
}
