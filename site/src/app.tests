import test_tabs { css, open_tab, wait }

with test_tabs

test "the page opens on a calm sea under a morning sky" {
  tab = open_tab("/")
  wait(100ms)
  waterline = tab.bounding_box(css("canvas")).height * 0.4
  for x in [20.0, 400.0, 800.0] {
    expect tab.color_at(css("canvas"), x, waterline - 4.0).r > 200
    expect tab.color_at(css("canvas"), x, waterline + 4.0).r < 120
  }
}
