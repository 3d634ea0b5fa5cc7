// What the page's tests share. Most use a window of 912 by 608 pixels, in which a patch is 8 pixels
// wide and the grid begins at (24, 40).
import shading { Vec2, vec2 }
import test_tabs { BoundingBox, BrowserTab, becomes_true, css, open_blank_tab, wait }
import ./life/terrain { middle }

// The controls work without a GPU, and are much quicker to test that way.
pub fn open_panels() -> BrowserTab {
  tab = open_blank_tab()
  tab.resize(912, 608)
  tab.set_frame_rate(4)
  tab.visit("/")
  wait(1s)
  tab
}

// The smallest windows that the page is for, some common ones, and those on each side of the widths
// and heights at which its styles change.
pub const windows: List<(Int, Int)> = [
  (320, 640), (360, 740), (500, 640), (501, 640), (640, 360), (640, 500), (640, 501), (700, 360),
  (701, 360), (701, 501), (800, 501), (801, 360), (801, 501), (844, 390), (768, 1024), (1100, 700),
  (1920, 1080), (2400, 360), (320, 1400), (639, 640), (640, 700), (801, 700),
]

// Opens the page and pauses it.
pub fn open_window(width: Int, height: Int, has_touch: Bool = false) -> BrowserTab {
  tab = open_fresh(width, height, has_touch)
  play(tab, 1s)
  tab
}

// The same, but it's paused before its first tick.
pub fn open_fresh(width: Int = 912, height: Int = 608, has_touch: Bool = false) -> BrowserTab {
  tab = open_blank_tab()
  if has_touch { tab.add_touch_screen() }
  tab.resize(width, height)
  tab.set_frame_rate(4)
  tab.visit("/")
  tab.click("Pause")
  tab
}

// Opens an owner's card.
pub fn choose(tab: BrowserTab, name: Str) {
  for _ in 0..15 {
    tab.click("Next owner")
    if tab.texts(css(".owner h2")) == [name] { return }
  }

  panic("{name} isn't on the shore")
}

// Lets a paused shore run at top speed, for a whole number of its frames of 2.5 seconds.
pub fn race(tab: BrowserTab, time: Duration) {
  tab.click("10×")
  wait(time / 10)
  tab.click("Pause")
}

pub fn race_until(tab: BrowserTab, condition: fn() -> Bool) {
  tab.click("10×")
  expect becomes_true(60s, condition)
  tab.click("Pause")
}

// Lets a paused shore run for a while.
pub fn play(tab: BrowserTab, time: Duration) {
  tab.click("1×")
  wait(time)
  tab.click("Pause")
}

pub fn is_inside(inner: BoundingBox, outer: BoundingBox) -> Bool {
  outer.x <= inner.x <= outer.x + outer.width - inner.width
    and outer.y <= inner.y <= outer.y + outer.height - inner.height
}

// Where a window shows the grid's corner, and how many pixels wide it shows a patch.
pub data Framing { window: Vec2, corner: Vec2, scale: F32 }

pub fn Framing.pixel_of(self, at: Vec2) -> Vec2 { @corner + at * @scale }

// The page places the keys' sight even while that's hidden, which tells how the view has shifted.
// The scale is the one that the page opens with, unless the test has zoomed and gives another.
pub fn framing(tab: BrowserTab, sight: Vec2 = middle, scale: F32? = none) -> Framing {
  canvas = tab.bounding_box(css("canvas"))
  window = vec2(F32(canvas.width), F32(canvas.height))
  patch = scale else min(window.y / 76, max(window.x / 114, 8))
  style = tab.attribute(css(".sight"), "style") else ""
  corner = vec2(pixels_in(style, "left: "), pixels_in(style, "top: ")) - sight * patch
  Framing { window, corner, scale: patch }
}

fn pixels_in(style: Str, property: Str) -> F32 {
  F32(style.cut_text(property).1?.cut('p').0.to_float() else panic("no {property}in {style}"))
}

pub fn Framing.point_at(self, tab: BrowserTab, at: Vec2) {
  tab.point_at(css("canvas"), F64(@pixel_of(at).x), F64(@pixel_of(at).y))
}

pub fn Framing.drag(self, tab: BrowserTab, from: Vec2, to: Vec2) {
  @point_at(tab, from)
  tab.pointer_down()
  @point_at(tab, to)
}

pub fn point_at(tab: BrowserTab, at: Vec2) {
  tab.point_at(css("canvas"), F64(at.x) * 8.0 + 24.0, F64(at.y) * 8.0 + 40.0)
}

pub fn click_at(tab: BrowserTab, at: Vec2) {
  point_at(tab, at)
  tab.pointer_down()
  tab.pointer_up()
}

pub fn drag(tab: BrowserTab, from: Vec2, to: Vec2) {
  point_at(tab, from)
  tab.pointer_down()
  point_at(tab, to)
}

// The sight begins in the middle of the rock, and each press moves it two patches. Returns where
// it ends up.
pub fn steer(tab: BrowserTab, from: Vec2, to: Vec2) -> ignorable Vec2 {
  presses = ((to - middle) / 2).map(x => x.round()) - ((from - middle) / 2).map(x => x.round())
  for _ in 0..presses.x.abs().to_int_clamped() {
    tab.press(if presses.x < 0 { "left" } else { "right" })
  }

  for _ in 0..presses.y.abs().to_int_clamped() {
    tab.press(if presses.y < 0 { "up" } else { "down" })
  }

  middle + ((to - middle) / 2).map(x => x.round()) * 2
}
