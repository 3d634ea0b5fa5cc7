// The part of the shore that the window shows.
import shading { Camera2d, Vec2, vec2 }
import ./life/terrain

// The rock is shown with this much sea around it, which leaves room for the controls.
const whole_shore: Vec2 = terrain.size + vec2(6, 10)

// `window` is the window's size in CSS pixels.
pub type Viewport { window: Vec2 = vec2(1, 1) }

pub fn Viewport.new() -> Viewport { Viewport {} }

pub fn Viewport.resize(edit self, width: F64, height: F64) {
  @window = vec2(F32(max(width, 1.0)), F32(max(height, 1.0)))
}

fn Viewport.pixels_per_patch(self) -> F32 {
  min(@window.x / whole_shore.x, @window.y / whole_shore.y)
}

pub fn Viewport.camera(self) -> Camera2d {
  size = @window / @pixels_per_patch()
  Camera2d { top_left: terrain.middle - size / 2, size }
}
