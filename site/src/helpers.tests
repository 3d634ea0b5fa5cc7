// What the page's tests share. They use a window of 912 by 608 pixels, in which a patch is 8 pixels
// wide and the grid begins at (24, 40).
import shading { Vec2 }
import test_tabs { BrowserTab, css, open_blank_tab, wait }
import ./life/shore { Shore }

// The controls work without a GPU, and are much quicker to test that way.
pub fn open_panels() -> BrowserTab {
  tab = open_blank_tab()
  tab.resize(912, 608)
  tab.set_frame_rate(4)
  tab.visit("/")
  wait(1s)
  tab
}

pub fn point_at(tab: BrowserTab, at: Vec2) {
  tab.point_at(css("canvas"), F64(at.x) * 8.0 + 24.0, F64(at.y) * 8.0 + 40.0)
}

pub fn click_at(tab: BrowserTab, at: Vec2) {
  point_at(tab, at)
  tab.pointer_down()
  tab.pointer_up()
}

pub fn drag(tab: BrowserTab, from: Vec2, to: Vec2) {
  point_at(tab, from)
  tab.pointer_down()
  point_at(tab, to)
}

// The dice have a fixed seed, so this one is just like the page's, that many seconds after it
// opens.
pub fn shore_after(seconds: Int) -> Shore {
  var world = Shore.established()
  for _ in 0..(seconds + 1) * 20 { world.step() }
  world
}
