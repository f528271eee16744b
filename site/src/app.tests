import test_tabs { css, open_tab }

test "the page draws a house" with test_tabs {
  tab = open_tab("/")
  expect tab.count(css("[data-name='a doorway']")) > 10
}
