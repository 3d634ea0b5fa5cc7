// Textures and lighting that several shaders share.
import shading { Rgb, Rgba, Vec2, Vec3, floor, fract, noise, rgb, saturate, vec2, vec3 }

// The light comes from the top left, so shadows fall the other way.
pub const sunward: Vec3 = vec3(-0.45, -0.55, 0.7)

// The light on a surface that leans this way, which is about white on level ground.
pub fn daylight(lean: Vec2) -> Rgb {
  facing = saturate(Vec3.of(lean, 1).normalize_or_zero().dot(sunward))
  rgb(0.24, 0.29, 0.4) + rgb(1.12, 1.02, 0.82) * facing
}

// Noise at three scales, from 0 to 1. Each is turned from the last, which hides the noise's grid.
pub fn mottle(at: Vec2) -> F32 {
  noise(at.rotate(vec2(0.8, 0.6))) * 0.55
    + noise(at.rotate(vec2(0.9, 2.1))) * 0.3
    + noise(at.rotate(vec2(-4.6, 2.2))) * 0.15
}

// Two numbers from 0 to 1 that look random. It uses only floats, which are quick on a GPU.
pub fn scatter(cell: Vec2) -> Vec2 {
  seed = vec3(cell.x * 0.1031, cell.y * 0.103, cell.x * 0.0973).map(fract)
  mixed = seed + seed.dot(vec3(seed.y, seed.z, seed.x) + 33.33)
  vec2((mixed.x + mixed.y) * mixed.z, (mixed.x + mixed.z) * mixed.y).map(fract)
}

// Scatters points about 1 apart, and gives the distances to the nearest and the next nearest.
pub fn nearest_two(at: Vec2) -> Vec2 {
  var nearest: F32 = 9, second: F32 = 9
  for k in 0..9 {
    cell = at.map(floor) + vec2(F32(k % 3 - 1), F32(k / 3 - 1))
    distance = (cell + scatter(cell) - at).length()
    second = min(second, max(nearest, distance))
    nearest = min(nearest, distance)
  }

  vec2(nearest, second)
}

// A net with rounded holes. It's 0 on the threads, and rises toward 1 in the middle of a hole.
pub fn net(at: Vec2) -> F32 {
  distances = nearest_two(at)
  max((distances.y - distances.x) * 0.45 + (0.7 - distances.x) * 0.6, 0)
}

// A smooth random offset of up to half a unit each way, for bending straight lines.
pub fn wobble(at: Vec2) -> Vec2 { vec2(noise(at), noise(at + 31.7)) - 0.5 }

// A layer of color that hides this much of what's under it. It's premultiplied, as `over` needs.
pub fn paint(color: Rgb, coverage: F32) -> Rgba { color.opaque() * coverage }

pub fn over(top: Rgba, bottom: Rgba) -> Rgba { top + bottom * (1 - top.a) }
