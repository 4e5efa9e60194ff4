import test_tabs { css, open_tab, wait }

test "the tank is drawn at the foot of the cupboard" with test_tabs {
  tab = open_tab("/")
  wait(100ms)
  water = tab.color_at(css("#scene"), 620.0, 700.0)
  expect water.b > water.r + 60
}
