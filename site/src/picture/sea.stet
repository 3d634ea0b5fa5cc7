// The water, which is laid over the finished picture of the rock.
import graphics { Texture }
import shading { Camera2d, Rgb, Vec2, abs, exp, fract, noise, rgb, saturate, sin, smoothstep, vec2 }
import ./patterns { mottle, net, wobble }
import ./sky { Sky }

const open_water: Rgb = rgb(0.004, 0.06, 0.12)
const shallows: Rgb = rgb(0.015, 0.3, 0.34)
pub const foam_white: Rgb = rgb(0.92, 0.98, 1)

// `level` is the tide's, and `time` is in seconds.
pub data Sea { camera: Camera2d, level: F32, time: F32, sky: Sky }

// `puddle` is how much splashed water lies here, from 0 to 1.
pub fn Sea.color_at(self, at: Vec2, elevation: F32, puddle: F32, dry_picture: Texture) -> Rgb {
  depth = @level + @swash(at, elevation) - elevation
  ripple = wobble(at * 0.33 + vec2(0.5, 0.3) * @time)
  seen_at = at + ripple * (0.1 + 0.9 * smoothstep(60, -100, elevation)) * smoothstep(0, 60, depth)
  dry = dry_picture.sample((seen_at - @camera.top_left) / @camera.size)
  floor = if puddle > 0 and elevation > 0 {
    @under_puddle(
      dry.rgb(),
      at + ripple * 1.6,
      puddle * smoothstep(0, 70, elevation) + ripple.x * 0.2,
    )
  } else {
    dry.rgb()
  }

  light = @sky.light.mix(@sky.highlight, dry.a)

  // The rock is darker where the last wave has wetted it.
  damp = floor * light * (1 - 0.25 * smoothstep(-26, -12, @level - elevation))
  if depth <= -1 { return damp }

  // Shells and weed stand up from the floor, so there's less water over them.
  murk = murk_at(depth, elevation) * (1 - dry.a * 0.72)
  water = @through_water(floor, at + ripple * 1.6, murk, elevation)
  surface = (water * light).mix(
    foam_white * @sky.light + @sky.glow,
    @foam(at + ripple * 1.2, depth, elevation),
  )
  damp.mix(surface, smoothstep(-1, 1, depth))
}

// Splashed water is bright with bubbles, so it shows even while the tide is over it.
fn Sea.under_puddle(self, floor: Rgb, at: Vec2, puddle: F32) -> Rgb {
  lace = net(at * 0.6 + vec2(0.2, -0.1) * @time)
  rim = smoothstep(0.55, 0.25, puddle)
  froth = smoothstep(0, 0.12, rim * 0.4 + 0.04 - lace)
  water =
    (floor * rgb(0.62, 1.08, 1.4) * (1 + exp(-lace * 8) * 0.8)).mix(rgb(0.05, 0.55, 0.75), 0.13)
  floor.mix(water.mix(foam_white, froth * 0.6), smoothstep(0.2, 0.25, puddle))
}

// Waves run up the rock and back, a little way on each side of the tide's level.
fn Sea.swash(self, at: Vec2, elevation: F32) -> F32 {
  surge = sin(@time * 1.5 - elevation * 0.02 + noise(at * 0.06) * 9)
  surge * 8 + (noise(at * 0.6 + @time * 0.4) - 0.5) * 6 + 4
}

// The water over the gardens is kept much clearer than its depth calls for, since high tide is when
// there's most to see.
fn murk_at(depth: F32, elevation: F32) -> F32 {
  0.1 + depth * 0.00016 + smoothstep(0, 90, depth) * max(85 - elevation, 0) / 150
}

fn Sea.through_water(self, floor: Rgb, at: Vec2, murk: F32, elevation: F32) -> Rgb {
  caustics = exp(-net(at * 0.3 + vec2(0.13, 0.2) * @time) * 9)
  glimmer = caustics * smoothstep(0.1, 0.8, noise(at * 0.09 - @time * 0.17))
  filtered = floor * rgb(1.14 * exp(-murk * 3), 1.14 * exp(-murk * 1.1), 1.24 * exp(-murk * 0.8))
    * (1 + glimmer * 0.9)
  swell = mottle(at * vec2(0.07, 0.11) + @time * 0.06)
  body =
    shallows.mix(open_water, smoothstep(40, -335, elevation)) * (0.65 + swell * 0.7 + glimmer * 0.3)
  body.mix(filtered, exp(-murk * 1.1))
}

// How much of the surface is foam. It gathers at the waterline, and trails behind each breaker.
fn Sea.foam(self, at: Vec2, depth: F32, elevation: F32) -> F32 {
  drift = mottle(at * 0.25 - @time * 0.12)
  behind = fract(@time * 0.11 - at.dot(vec2(0.006, 0.008)) + noise(at * 0.05) * 0.16 + drift * 0.03)
  breaker = smoothstep(0, 0.012, behind) * exp(-behind * 13) * smoothstep(480, 40, depth)

  // The top of the rock is so flat that the same depth of surf would hide whole gardens.
  surf_depth = 6 + 28 * smoothstep(330, 150, elevation) + 70 * smoothstep(130, 40, elevation)
  surf = exp(-depth / surf_depth) * 0.55 + exp(-depth * 8 / surf_depth) * 0.45
  reef = smoothstep(110, 0, abs(elevation + 40)) * 0.62 * drift
  amount = saturate(max(surf + reef * 0.3, breaker * 0.6 + reef))

  // Thick foam is solid, and as it thins it opens into lace.
  lace = net(at * 0.7 + wobble(at * 1.1) * 0.6) + drift * 0.5 - 0.05
  smoothstep(0, 0.16, amount - lace) * (0.12 + 0.75 * amount) + amount * amount * 0.1
}
