// The part of the shore that the window shows.
import shading { Camera2d, Vec2, clamp, vec2 }
import extra/gestures { Motion }
import ./life/terrain

// The rock is shown with this much sea around it, which leaves room for the controls.
const whole_shore: Vec2 = terrain.size + vec2(6, 10)

// Scales are in CSS pixels for each patch.
const readable_scale: F32 = 8
const closest_scale: F32 = 46

// `window` is in CSS pixels. Until the viewer zooms, the scale follows its size.
pub type Viewport {
  window: Vec2 = vec2(1, 1),
  center: Vec2 = terrain.middle,
  chosen_scale: F32? = none,
}

pub fn Viewport.new() -> Viewport { Viewport {} }

pub fn Viewport.resize(edit self, width: F64, height: F64) {
  @window = vec2(F32(max(width, 1.0)), F32(max(height, 1.0)))
}

// A narrow window starts with part of the rock, since all of it would be too small to make out.
fn Viewport.scale(self) -> F32 {
  fit = @window / whole_shore
  max(@chosen_scale else min(readable_scale, fit.y), min(fit.x, fit.y))
}

pub fn Viewport.camera(self) -> Camera2d {
  size = @window / @scale()
  slack = ((whole_shore - size) / 2).max(Vec2.zero())
  center = @center.max(terrain.middle - slack).min(terrain.middle + slack)
  Camera2d { top_left: center - size / 2, size }
}

pub fn Viewport.place_under(self, x: F64, y: F64) -> Vec2 {
  @camera().top_left + vec2(F32(x), F32(y)) / @scale()
}

pub fn Viewport.pixel_of(self, at: Vec2) -> Vec2 { (at - @camera().top_left) * @scale() }

pub fn Viewport.center_on(edit self, at: Vec2) { @center = at }

// Pans and zooms, so that what was under the gesture stays under it.
pub fn Viewport.follow(edit self, motion: Motion) {
  grabbed = @place_under(motion.x - motion.dx, motion.y - motion.dy)
  if motion.scale != 1.0 {
    @chosen_scale = clamp(@scale() * F32(motion.scale), 0, closest_scale)
  }

  @center = grabbed + (@window / 2 - vec2(F32(motion.x), F32(motion.y))) / @scale()
}
