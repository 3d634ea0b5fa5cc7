// What the page's tests share.
import shading { Vec2, vec2 }
import test_tabs { BoundingBox, BrowserTab, becomes_true, css, open_blank_tab, wait }
import ./life/terrain { middle }

// The smallest windows that the page is for, some common ones, and those on each side of the widths
// and heights at which its styles change.
const windows: List<(Int, Int)> = [
  (320, 640), (360, 740), (500, 640), (501, 640), (640, 360), (640, 500), (640, 501), (700, 360),
  (701, 360), (701, 501), (800, 501), (801, 360), (801, 501), (844, 390), (768, 1024), (1100, 700),
  (1920, 1080), (2400, 360), (320, 1400), (639, 640), (640, 700), (801, 700), (390, 800),
  (667, 375), (720, 400), (1280, 720),
]

pub fn in_every_window(tab: BrowserTab, check: fn()) {
  for (width, height) in windows {
    tab.resize(width, height)
    check()
  }
}

// Opens the page, which has yet to tick. It has no GPU, since the controls work without one and are
// much quicker to test that way.
pub fn open_page(
  width: Int = 912,
  height: Int = 608,
  has_touch: Bool = false,
  is_paused: Bool = true,
) -> BrowserTab {
  tab = open_blank_tab()
  if has_touch { tab.add_touch_screen() }
  tab.resize(width, height)
  tab.set_frame_rate(4)
  tab.visit("/")
  if is_paused { tab.click("Pause") }
  tab
}

// Opens an owner's card.
pub fn choose(tab: BrowserTab, name: Str) {
  for _ in 0..15 {
    tab.click("Next owner")
    if tab.texts(css(".owner h2")) == [name] { return }
  }

  panic("{name} isn't on the shore")
}

// Chooses this many more owners in turn, and lifts each away.
pub fn lift_owners(tab: BrowserTab, count: Int) {
  for _ in 0..count {
    tab.click("Next owner")
    tab.click("Lift away")
  }
}

// Closes the card, which brings back the hints, and shows the one for the keys too.
pub fn show_hints(tab: BrowserTab) {
  tab.click("Close")
  tab.press_in("Pause", "shift+tab")
  expect tab.is_visible(css(".keys"))
}

// Lets a paused shore run at top speed, for a whole number of its frames of 2.5 seconds.
pub fn race(tab: BrowserTab, time: Duration) {
  tab.click("10×")
  wait(time / 10)
  tab.click("Pause")
}

pub fn race_until(tab: BrowserTab, condition: fn() -> Bool) {
  tab.click("10×")
  expect becomes_true(60s, condition)
  tab.click("Pause")
}

// Lets a paused shore run for a while.
pub fn play(tab: BrowserTab, time: Duration) {
  tab.click("1×")
  wait(time)
  tab.click("Pause")
}

// The notice about WebGPU only shows when there's no picture to hide.
pub fn panels_of(tab: BrowserTab) -> List<BoundingBox> {
  tab.bounding_boxes(css(".panel:not(.no-gpu)"))
}

pub fn middle_of(box: BoundingBox) -> Vec2 {
  vec2(F32(box.x + box.width / 2.0), F32(box.y + box.height / 2.0))
}

pub fn is_inside(inner: BoundingBox, outer: BoundingBox) -> Bool {
  outer.x <= inner.x <= outer.x + outer.width - inner.width
    and outer.y <= inner.y <= outer.y + outer.height - inner.height
}

// Where a window shows the grid's corner, and how many pixels wide it shows a patch.
pub data Framing { window: Vec2, corner: Vec2, scale: F32 }

pub fn Framing.pixel_of(self, at: Vec2) -> Vec2 { @corner + at * @scale }

pub fn Framing.place_under(self, pixel: Vec2) -> Vec2 { (pixel - @corner) / @scale }

// How a window of the usual size shows the rock, until the view moves.
pub const first_view: Framing = Framing { window: vec2(912, 608), corner: vec2(24, 40), scale: 8 }

// The page places the keys' sight even while that's hidden, which tells how the view has shifted.
// The scale is the one that the page opens with, unless the test has zoomed and gives another.
pub fn framing(tab: BrowserTab, sight: Vec2 = middle, scale: F32? = none) -> Framing {
  canvas = tab.bounding_box(css("canvas"))
  window = vec2(F32(canvas.width), F32(canvas.height))
  patch = scale else min(window.y / 76, max(window.x / 114, 8))
  style = tab.attribute(css(".sight"), "style") else ""
  corner = vec2(pixels_in(style, "left: "), pixels_in(style, "top: ")) - sight * patch
  Framing { window, corner, scale: patch }
}

fn pixels_in(style: Str, property: Str) -> F32 {
  F32(style.cut_text(property).1?.cut('p').0.to_float() else panic("no {property}in {style}"))
}

pub fn Framing.point_at(self, tab: BrowserTab, at: Vec2) {
  pixel = @pixel_of(at).to_f64()
  tab.point_at(css("canvas"), pixel.x, pixel.y)
}

pub fn Framing.click(self, tab: BrowserTab, at: Vec2) {
  @point_at(tab, at)
  tab.pointer_down()
  tab.pointer_up()
}

// This doesn't let go.
pub fn Framing.drag(self, tab: BrowserTab, from: Vec2, to: Vec2) {
  @point_at(tab, from)
  tab.pointer_down()
  @point_at(tab, to)
}

pub fn Framing.finger_down(self, tab: BrowserTab, at: Vec2, finger: Int = 1) {
  pixel = @pixel_of(at).to_f64()
  tab.finger_down(css("canvas"), pixel.x, pixel.y, finger: finger)
}

pub fn Framing.finger_move(self, tab: BrowserTab, to: Vec2, finger: Int = 1) {
  pixel = @pixel_of(to).to_f64()
  tab.finger_move(css("canvas"), pixel.x, pixel.y, finger: finger)
}

pub fn Framing.tap(self, tab: BrowserTab, at: Vec2) {
  @finger_down(tab, at)
  tab.finger_up()
}

// The sight begins in the middle of the rock, and each press moves it two patches. Returns where
// it ends up.
pub fn steer(tab: BrowserTab, from: Vec2, to: Vec2) -> ignorable Vec2 {
  presses = ((to - middle) / 2).map(x => x.round()) - ((from - middle) / 2).map(x => x.round())
  for _ in 0..presses.x.abs().to_int_clamped() {
    tab.press(if presses.x < 0 { "left" } else { "right" })
  }

  for _ in 0..presses.y.abs().to_int_clamped() {
    tab.press(if presses.y < 0 { "up" } else { "down" })
  }

  middle + ((to - middle) / 2).map(x => x.round()) * 2
}
