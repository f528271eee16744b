import test_tabs { css, open_tab }

with test_tabs

test "the page fits a phone" {
  tab = open_tab("/")
  tab.resize(360, 740)
  tab.type("Rename Library", "W".repeat(40))
  tab.click("Find Library")
  expect not tab.overflows_horizontally(css("html"))
}

test "nothing panics when someone clicks at random" {
  set_time_limit(180s)
  open_tab("/").run_random_steps(40)
}
