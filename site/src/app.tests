import test_tabs { css, open_tab, wait }

test "the page opens on the deep sea" with test_tabs {
  tab = open_tab("/")
  wait(100ms)
  water = tab.color_at(css("canvas"), 300.0, 20.0)
  expect water.a == 255 and water.b > water.r
}
