import test_tabs { css, open_tab }

with test_tabs

test "dragging a zoomed picture doesn't choose a room" {
  tab = open_tab("/")
  tab.click("Zoom in")
  tab.point_at(css(".stage"), 400.0, 450.0)
  tab.pointer_down()
  tab.point_at(css(".stage"), 500.0, 400.0)
  tab.pointer_up()
  expect tab.count(css(".trail")) == 0
  tab.pointer_down()
  tab.pointer_up()
  expect tab.count(css(".trail")) == 1
}
