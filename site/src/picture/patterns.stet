// Textures and lighting that several shaders share.
import shading { Rgb, Vec2, Vec3, floor, noise, random, rgb, saturate, vec2, vec3 }

// The light comes from the top left, so shadows fall the other way.
pub const sunward: Vec3 = vec3(-0.45, -0.55, 0.7)

// The light on a surface that leans this way, which is about white on level ground.
pub fn daylight(lean: Vec2) -> Rgb {
  facing = saturate(Vec3.of(lean, 1).normalize_or_zero().dot(sunward))
  rgb(0.24, 0.29, 0.4) + rgb(1.12, 1.02, 0.82) * facing
}

// Noise at three scales, from 0 to 1. Each is turned from the last, which hides the noise's grid.
pub fn mottle(at: Vec2) -> F32 {
  noise(at.rotate(vec2(0.8, 0.6))) * 0.55
    + noise(at.rotate(vec2(0.9, 2.1))) * 0.3
    + noise(at.rotate(vec2(-4.6, 2.2))) * 0.15
}

// Splits the plane into cells about 1 wide, and gives the distance to the nearest wall between two.
pub fn cell_walls(at: Vec2) -> F32 {
  var nearest: F32 = 9, second: F32 = 9
  for k in 0..9 {
    cell = at.map(floor) + vec2(F32(k % 3 - 1), F32(k / 3 - 1))
    seed = (cell.x * 2 + cell.y * 1574).to_int_clamped(-1_000_000_000, 1_000_000_000)
    distance = (cell + vec2(random(seed), random(seed + 1)) - at).length()
    second = min(second, max(nearest, distance))
    nearest = min(nearest, distance)
  }

  second - nearest
}

// A smooth random offset of up to half a unit each way, for bending straight lines.
pub fn wobble(at: Vec2) -> Vec2 { vec2(noise(at), noise(at + 31.7)) - 0.5 }
