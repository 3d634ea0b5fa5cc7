// The bare rock and the sea floor around it. They never change, so they're painted once.
import graphics { Fragment, Sampler, Texture }
import shading { Camera2d, Rgb, Rgba, Vec2, noise, rgb, sin, smoothstep, transparent, vec2 }
import ../life/terrain
import ./patterns { daylight, mottle, nearest_two, wobble }

// Beyond this area the sea is too deep to see through.
const area: Camera2d = Camera2d { top_left: vec2(-10, -10), size: terrain.size + 20 }

// The texture's alpha channel holds the elevation.
pub fn paint() -> Texture {
  graphics.create_texture_by_drawing(
    2048,
    1376,
    transparent,
    (edit pass) => {
      pass.camera = area
      pass.fill_with_alpha(:replace, pixel => lit_stone(pixel.position_2d()))
    },
    sampler: Sampler { repeats: false, mipmaps: false },
  )
}

pub fn sample(stone: Texture, at: Vec2) -> Rgba { stone.sample((at - area.top_left) / area.size) }

fn lit_stone(at: Vec2) -> Rgba {
  elevation = terrain.elevation_at(at)
  here = relief(at)
  lean = vec2(here - relief(at + vec2(0.06, 0)), here - relief(at + vec2(0, 0.06))) / 0.06
  crevices = 0.55 + 0.45 * smoothstep(0, 0.05, fissure(at))
  (color(at, elevation) * daylight(lean) * crevices).with_alpha(elevation)
}

// The height of the surface in patches, with the ledges and pits that the rules ignore.
fn relief(at: Vec2) -> F32 {
  elevation = terrain.elevation_at(at)
  pits = mottle(at * 0.7)
  ledges = sin(elevation * 0.085 + pits * 4) * (0.07 + 0.2 * smoothstep(150, 60, elevation))
  elevation * 0.017 + ledges + pits * 0.42 + smoothstep(0, 0.1, fissure(at)) * 0.16
}

// This is 0 along a crack. The noise closes most of them, so that they don't look like paving.
fn fissure(at: Vec2) -> F32 {
  distances = nearest_two(at * vec2(0.07, 0.11) + wobble(at * 0.45) * 0.13)
  distances.y - distances.x + smoothstep(0.35, 0.7, noise(at * 0.11 + 7)) * 0.11
}

// From the top down there's sandstone, a dark band, a crust of pink coralline algae, and sand.
fn color(at: Vec2, elevation: F32) -> Rgb {
  blotches = mottle(at * 0.45 + 11)
  band = elevation + (blotches - 0.5) * 70
  sandstone =
    rgb(0.29, 0.21, 0.18).mix(rgb(0.56, 0.38, 0.21), smoothstep(0.25, 0.7, mottle(at * 0.09)))
  crust = rgb(0.1, 0.075, 0.1).mix(rgb(0.42, 0.19, 0.22), smoothstep(0.47, 0.64, mottle(at * 0.8)))
  sand = rgb(0.55, 0.52, 0.38) * (0.9 + 0.1 * sin(elevation * 0.3 + blotches * 9))
  sandstone
    .mix(rgb(0.15, 0.125, 0.12), smoothstep(115, 75, band))
    .mix(crust, smoothstep(70, 40, band))
    .mix(sand, smoothstep(-85, -130, band))
}
