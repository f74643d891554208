import test_tabs { css, open_tab, wait }

test "a stroke leaves furrows" with test_tabs {
  tab = open_tab("/")
  level = tab.color_at(css("canvas"), 300.0, 196.0).g
  tab.point_at(css("canvas"), 200.0, 200.0)
  tab.pointer_down()
  tab.point_at(css("canvas"), 400.0, 200.0)
  tab.pointer_up()
  wait(100ms)
  expect tab.color_at(css("canvas"), 300.0, 196.0).g < level - 30
}
