// Crypts and wine cellars go in the cellar. Those that were saved upstairs are in old_saves.tests.
import test_tabs { css, open_tab, role }
import ../brief { Brief, Dial, Dials }
import ../helpers { add_room, open_example }
import ../rules/kinds { Kind }
import ./builder { build, lock_and_rebuild_at_random }

test "a list may have any share of crypts and wine cellars" (seed: u32, picks: List<u8>) {
  kinds = [Kind.crypt, :wine_cellar, :pantry, :study]
  lock_and_rebuild_at_random(seed, picks.map(pick => kinds[pick % 4]))
}

test "a whole list of crypts and wine cellars fits in the cellar" {
  level = each(0, 3, 5)
  dials = Dials { wealth: level, eccentricity: level, grandeur: level, height: each(0, 5) }
  kinds = List.filled(11, Kind.crypt) + List.filled(11, Kind.wine_cellar)
  cellar = build(Brief(2, dials, kinds)).rooms.filter(room => room.floor == -1)
  expect cellar.count(room => room.kind is :crypt | :wine_cellar) == 22
}

test "a listed crypt is in the cellar, even under a tall, thin house" with test_tabs {
  tab = open_tab("/")
  open_example(tab, "Widow’s End")
  tab.click(role(:tab, "Rooms"))
  add_room(tab, "Crypt")
  tab.type("Height", "3")
  tab.click("Find Crypt")
  expect tab.texts(css(".room-card small")) == ["Cellar"]
}

test "the wine cellar that wealth brings is in the cellar" with test_tabs {
  tab = open_tab("/")
  open_example(tab, "Nine, Pepper Street")
  tab.type("Wealth", "4")
  expect tab.is_visible("Wine cellar, Cellar")
}

test "the crypt and the wine cellar are in the cellar with every dial at the top" with test_tabs {
  tab = open_tab("/")
  for dial in Dial.all { tab.type(dial.title, "5") }

  expect tab.is_visible("Crypt, Cellar") and tab.is_visible("Wine cellar, Cellar")
}
