// The algae on the stone, and the stitches that mark out each garden.
import shading { Rgb, Vec2, abs, noise, rgb, sin, smoothstep, vec2 }
import ./patterns { mottle, wobble }
import ./survey { Reading }

const thread: Rgb = rgb(1, 0.93, 0.68)

// Short algae is a speckled film, trimmed algae is a bright lawn, and tall algae is dark and
// shaggy. `blur` is the width of a pixel, and the finest grain only shows from close up.
pub fn cover(stone: Rgb, at: Vec2, here: Reading, blur: F32) -> Rgb {
  grain = mottle(at * 3.5) + (mottle(at * 14) - 0.5) * smoothstep(0.08, 0.03, blur) * 0.7
  shagginess = smoothstep(0.55, 1, here.height)
  strands = noise((at + wobble(at * 0.8) * 0.9).rotate(vec2(0.8, 0.6)) * vec2(9, 1.8))
  shaggy = here.green * rgb(0.3, 0.46, 0.5) * (0.65 + smoothstep(0.35, 0.65, strands) * 0.7)
  lawn = here.green.mix(shaggy, shagginess)

  // The stone's light and shade show through, so that the algae seems to lie on it.
  lit = lawn * (0.2 + stone.g * 2.15)
  coverage = smoothstep(0, 0.3, here.height) * 0.3
    + smoothstep(0.2, 0.26, here.height * (0.3 + grain * 1.4)) * 0.7
  stitched(stone.mix(lit, coverage) * (0.74 + grain * 0.52), here)
}

fn stitched(cloth: Rgb, here: Reading) -> Rgb {
  if here.inside < 0.01 { return cloth }
  angle = here.from_plot_center.y.atan2(here.from_plot_center.x)
  dash = smoothstep(-0.55, 0.1, sin(angle * 44))
  line = smoothstep(0.04, 0.022, abs(here.inside - 0.72))
  seam = smoothstep(0.98, 0.6, here.inside) * smoothstep(0.5, 0.62, here.inside)
  (cloth * (1 - seam * 0.36)).mix(thread, dash * line * 0.85)
}
