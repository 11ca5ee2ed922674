import test_tabs { css, open_tab, wait }

with test_tabs

test "the page opens on a sunset" {
  tab = open_tab("/")
  tab.resize(1280, 720)
  wait(100ms)
  sky = tab.color_at(css("#stage"), 640.0, 250.0)
  expect sky.r > 200 and sky.r > sky.b
}
