// The part of the shore that the window shows.
import page { Rect }
import shading { Camera2d, Vec2, clamp, vec2 }
import extra/gestures { Motion }
import ./life/terrain

// The rock is shown with this much sea around it, which leaves room for the controls.
const whole_shore: Vec2 = terrain.size + vec2(6, 10)

// Scales are in CSS pixels for each patch.
const readable_scale: F32 = 8
const closest_scale: F32 = 46

// `window` is in CSS pixels. Until the viewer zooms, the scale follows its size. The view
// stops at the edge of the whole shore, but for `shift`, which is how many patches farther out to
// sea it has gone to bring something out from under a panel.
pub type Viewport {
  window: Vec2 = vec2(1, 1),
  center: Vec2 = terrain.middle,
  chosen_scale: F32? = none,
  shift: Vec2 = Vec2.zero(),
}

// A circle on the rock, in patches.
pub data Spot { at: Vec2, radius: F32 }

// A rectangle in the window, in CSS pixels.
data Area { low: Vec2, high: Vec2 }

fn Area.of(box: Rect) -> Area {
  low = vec2(F32(box.x), F32(box.y))
  Area { low, high: low + vec2(F32(box.width), F32(box.height)) }
}

fn Area.grown(self, by_each_side: Vec2) -> Area {
  Area { low: @low - by_each_side, high: @high + by_each_side }
}

fn Area.has(self, at: Vec2) -> Bool { @low.x <= at.x <= @high.x and @low.y <= at.y <= @high.y }

// Unlike `has`, this leaves out the edges.
fn Area.covers(self, at: Vec2) -> Bool { @low.x < at.x < @high.x and @low.y < at.y < @high.y }

pub fn Viewport.new() -> Viewport { Viewport {} }

pub fn Viewport.resize(edit self, width: F64, height: F64) {
  @window = vec2(F32(max(width, 1.0)), F32(max(height, 1.0)))
}

// A narrow window starts with part of the rock, since all of it would be too small to make out.
fn Viewport.scale(self) -> F32 {
  fit = @window / whole_shore
  max(@chosen_scale else min(readable_scale, fit.y), min(fit.x, fit.y))
}

// Zooming in and back out may leave the scale a hair above where it began.
pub fn Viewport.is_zoomed_in(self) -> Bool {
  @scale() > Viewport { window: @window }.scale() * 1.01
}

// The nearest center at which the view doesn't pass the edge of the whole shore.
fn Viewport.limited(self, center: Vec2) -> Vec2 {
  slack = ((whole_shore - @window / @scale()) / 2).max(Vec2.zero())
  center.max(terrain.middle - slack).min(terrain.middle + slack)
}

pub fn Viewport.camera(self) -> Camera2d {
  size = @window / @scale()
  Camera2d { top_left: @limited(@center) + @shift - size / 2, size }
}

pub fn Viewport.place_under(self, x: F64, y: F64) -> Vec2 {
  @camera().top_left + vec2(F32(x), F32(y)) / @scale()
}

pub fn Viewport.pixel_of(self, at: Vec2) -> Vec2 { (at - @camera().top_left) * @scale() }

// Moving back toward the rock uses up the shift, and moving away doesn't add to it.
pub fn Viewport.center_on(edit self, at: Vec2) {
  @center = at
  @shift = (at - @limited(at)).max(@shift.min(Vec2.zero())).min(@shift.max(Vec2.zero()))
}

// Pans and zooms, so that what was under the gesture stays under it.
pub fn Viewport.follow(edit self, motion: Motion) {
  grabbed = @place_under(motion.x - motion.dx, motion.y - motion.dy)
  if motion.scale != 1.0 {
    before = @scale()
    @chosen_scale = clamp(before * F32(motion.scale), 0, closest_scale)

    // Zooming in doesn't magnify the extra sea, and zooming out brings back the whole rock.
    @shift = @shift * min(before / @scale(), F32(motion.scale))
  }

  @center_on(grabbed + (@window / 2 - vec2(F32(motion.x), F32(motion.y))) / @scale())
}

// Unless all of the spots are in the window and under no panel, moves the view as little as it
// takes. Returns false, and stays put, if there's no room for them.
pub fn Viewport.reveal(edit self, spots: [Spot], boxes: [Rect]) -> Bool {
  panels = boxes.filter(box => box.width > 0.0 and box.height > 0.0).map(Area.of)
  if spots.all(spot => @shows(spot, panels)) { return true }

  var low = spots[0].at, high = spots[0].at
  for spot in spots {
    (low, high) = (low.min(spot.at - spot.radius), high.max(spot.at + spot.radius))
  }

  middle = (low + high) / 2

  // If it can, it leaves room for the ring around a chosen owner.
  for margin in [F32(1.2), 0.02] {
    half = ((high - low) / 2 + margin) * @scale()
    pixel = @nearest_room(@pixel_of(middle), half, panels) else continue
    @center = middle + (@window / 2 - pixel) / @scale()
    @shift = @center - @limited(@center)
    return true
  }

  false
}

// Where a thing's middle can be, if it reaches this far each way and has to stay in the window.
fn Viewport.inset(self, half: Vec2) -> Area { Area { low: half, high: @window - half } }

fn Viewport.shows(self, spot: Spot, panels: [Area]) -> Bool {
  (pixel, radius) = (@pixel_of(spot.at), spot.radius * @scale())
  @inset(vec2(radius, radius)).has(pixel)
    and panels.all(panel => (pixel.max(panel.low).min(panel.high) - pixel).length() >= radius)
}

// The nearest place for the middle of a rectangle that reaches `half` each way. In each direction,
// that either stays where it is or just touches a panel or the window's edge.
fn Viewport.nearest_room(self, from: Vec2, half: Vec2, panels: [Area]) -> Vec2? {
  (allowed, barred) = (@inset(half), panels.map(panel => panel.grown(half)))
  stops = [from, allowed.low, allowed.high] + barred.flat_map(area => [area.low, area.high])
  stops
    .flat_map(across => stops.map(down => vec2(across.x, down.y)))
    .filter(at => allowed.has(at) and not barred.any(area => area.covers(at)))
    .min_by(at => (at - from).length())
}
