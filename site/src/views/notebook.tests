import test_tabs { css, open_tab, role }

with test_tabs

test "the family comes down to dinner, and goes up to bed" {
  tab = open_tab("/")
  tab.click(role(:tab, "Residents"))
  expect tab.count(css(".residents li")) == 6 + 2 + 4
  tab.click("Dinner")
  expect tab.texts(css(".place"))[..7].join(", ") == "Dining room, ".repeat(6) + "Kitchen"
  tab.click("Midnight")
  expect tab.texts(css(".place"))[..7].join(", ")
    == "Bedroom, Bedroom, Nursery, Nursery, Bedroom, Bedroom, Servants’ room"
}
