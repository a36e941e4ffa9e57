import test_tabs { BrowserTab, TestColor, css, open_tab }

with test_tabs

// The color of one of the map's canvases, at a place that's given in the valley's own units.
fn color_on(tab: BrowserTab, canvas: Str, x: F64, y: F64) -> TestColor {
  scale = tab.bounding_box(css(canvas)).width / 1000.0
  tab.color_at(css(canvas), x * scale, y * scale)
}

fn is_green(color: TestColor) -> Bool { color.g > color.r and color.g > color.b + 15 }

test "mountains stand where the ridge is, and end where it does" {
  tab = open_tab("/")
  for (x, y) in [(530.0, 30.0), (512.0, 95.0), (495.0, 160.0), (505.0, 240.0), (515.0, 320.0)] {
    expect not is_green(color_on(tab, "#scenery", x, y))
  }

  expect is_green(color_on(tab, "#scenery", 517.0, 345.0))
}
