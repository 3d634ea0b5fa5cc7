// The shape of the rock. Outside the rules, a place is a Vec2 that's measured in patches.
import shading { Vec2, noise, tanh, vec2 }
import ../rules/grid { columns, rows }

pub const size: Vec2 = vec2(F32(columns), F32(rows))
pub const middle: Vec2 = size / 2

// Algae grows above this level, and limpets keep to where it grows.
pub const turf_line: F32 = 95

// The height of the rock in the tide's levels. It's negative where the sea never leaves.
pub fn elevation_at(at: Vec2) -> F32 {
  offset = ((at - middle) / (middle - 1.5)).abs()
  coves = (noise(at * 0.075 + 3.7) - 0.5) * 0.17 + (noise(at * 0.27) - 0.5) * 0.045
  outward = (offset.x.powi(3) + offset.y.powi(3) + 0.0001).pow(1.0 / 3.0) + coves
  cliff = 105 * tanh((1 - outward) * 13)
  dome = 215 * (1 - outward * outward)
  cliff + dome + (noise(at * 0.13 + 20) - 0.5) * 34
}

expect elevation_at(middle) > turf_line

test "the turf ends before the grid does" {
  for x in 0..=columns {
    expect max(elevation_at(vec2(F32(x), 0)), elevation_at(vec2(F32(x), size.y))) < turf_line
  }

  for y in 0..=rows {
    expect max(elevation_at(vec2(0, F32(y))), elevation_at(vec2(size.x, F32(y)))) < turf_line
  }
}
