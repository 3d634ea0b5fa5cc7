// Day and night. They only change the light, since limpets go by the tide.
import math { tau }
import shading { Rgb, cos, rgb, smoothstep, white }

const day_ticks = 9000

// A visitor arrives a little before this tick, and so has a few minutes of daylight.
const first_noon = 5000

// `highlight` falls on shells and tooth marks, so that they stand out by moonlight. At night the
// plankton in broken water shine by themselves, and `glow` is their light.
pub data Sky { light: Rgb, highlight: Rgb, glow: Rgb }

pub fn Sky.at(tick: Int) -> Sky {
  // The sun is raised so that the nights are short.
  sun = cos(F32((tick - first_noon).floor_mod(day_ticks)) / F32(day_ticks) * tau) + 0.6
  (day, night) = (smoothstep(0.1, 0.7, sun), smoothstep(0.1, -0.2, sun))
  sunlight = rgb(1.15, 0.82, 0.66).mix(white, day)
  Sky {
    light: sunlight.mix(rgb(0.11, 0.24, 0.52), night),
    highlight: sunlight.mix(rgb(0.6, 0.8, 1.1), night),
    glow: rgb(0.02, 0.8, 0.75) * night,
  }
}

expect Sky.at(first_noon).glow.g == 0 and Sky.at(first_noon + day_ticks / 2).glow.g > 0.7
