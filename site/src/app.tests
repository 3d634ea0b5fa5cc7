import shading { Vec2, vec2 }
import test_tabs { BrowserTab, TestColor, css, open_blank_tab, open_tab, wait }

with test_tabs

// In a window of this size a patch is 8 pixels wide, and the grid begins at (24, 40).
fn open_shore() -> BrowserTab {
  tab = open_blank_tab()
  tab.add_gpu()
  tab.resize(912, 608)
  tab.set_frame_rate(4)
  tab.visit("/")
  wait(500ms)
  tab
}

fn color_at(tab: BrowserTab, at: Vec2) -> TestColor {
  tab.color_at(css("canvas"), F64(at.x) * 8.0 + 24.0, F64(at.y) * 8.0 + 40.0)
}

test "a browser with no GPU is told what it needs" {
  expect open_tab("/").is_visible("This page needs WebGPU.")
}

test "the rock is drawn in sandstone" {
  stone = color_at(open_shore(), vec2(54, 33))
  expect stone.r > stone.g > stone.b > 80
}
