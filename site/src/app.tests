import test_tabs { css, open_tab, wait }

with test_tabs

test "the meadow has sky above and grass below, at any size" {
  tab = open_tab("/")
  tab.resize(each(390, 1280), 800)
  wait(100ms)
  (sky, grass) =
    (tab.color_at(css("#scenery"), 180.0, 2.0), tab.color_at(css("#scenery"), 340.0, 400.0))
  expect sky.b > sky.r
  expect grass.g > grass.r > grass.b
}
