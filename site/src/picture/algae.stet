// The algae on the stone, and the stitches that mark out each garden.
import shading { Rgb, Vec2, abs, noise, rgb, sin, smoothstep, vec2 }
import ./patterns { mottle, wobble }
import ./survey { Reading }

const thread: Rgb = rgb(1, 0.93, 0.68)

// Short algae is a speckled film, trimmed algae is a bright lawn, and tall algae is dark and
// shaggy.
pub fn cover(stone: Rgb, at: Vec2, here: Reading) -> Rgb {
  grain = mottle(at * 4.5)
  bare = stone * (0.86 + grain * 0.28)
  shagginess = smoothstep(0.55, 1, here.height)
  strands = noise((at + wobble(at * 0.8) * 0.9).rotate(vec2(0.8, 0.6)) * vec2(8, 1.8))
  shaggy = here.green * rgb(0.3, 0.46, 0.5) * (0.5 + strands)
  lawn = (here.green * (0.85 + grain * 0.3)).mix(shaggy, shagginess)

  // The stone's light and shade show through, so that the algae seems to lie on it.
  lit = lawn * (0.2 + stone.g * 1.9)
  coverage = smoothstep(0.03, 0.42, here.height * (0.6 + grain * 0.8))
  stitched(bare.mix(lit, coverage), here)
}

fn stitched(cloth: Rgb, here: Reading) -> Rgb {
  if here.inside < 0.01 { return cloth }
  angle = here.from_plot_center.y.atan2(here.from_plot_center.x)
  dash = smoothstep(-0.55, 0.1, sin(angle * 44))
  line = smoothstep(0.04, 0.022, abs(here.inside - 0.72))
  seam = smoothstep(0.98, 0.6, here.inside) * smoothstep(0.5, 0.62, here.inside)
  (cloth * (1 - seam * 0.36)).mix(thread, dash * line * 0.85)
}
