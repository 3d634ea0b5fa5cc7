// Converts between the rules' whole-number places and the Vec2s that animals steer by.
import shading { Vec2, vec2 }
import ../rules/grid { Patch, Point, columns, patch_width, rows }

pub fn place_of(point: Point) -> Vec2 { vec2(F32(point.x), F32(point.y)) / F32(patch_width) }

// A place beyond the grid gives the nearest point on its edge, which is always in the sea.
pub fn point_at(at: Vec2) -> Point {
  scaled = at * F32(patch_width)
  Point {
    x: scaled.x.round().to_int_clamped(0, columns * patch_width - 1),
    y: scaled.y.round().to_int_clamped(0, rows * patch_width - 1),
  }
}

pub fn patch_at(at: Vec2) -> Patch { point_at(at).patch() }

pub fn center_of(patch: Patch) -> Vec2 { vec2(F32(patch % columns), F32(patch / columns)) + 0.5 }

// The patches whose centers are inside a circle.
pub fn patches_near(at: Vec2, radius: F32) -> List<Patch> {
  (first, last) = (patch_at(at - radius), patch_at(at + radius))
  var found = List<Patch>()
  for row in first / columns..=last / columns {
    for column in first % columns..=last % columns {
      patch = row * columns + column
      if (center_of(patch) - at).length_squared() <= radius * radius { found.push(patch) }
    }
  }

  found
}

expect patches_near(vec2(2.5, 1.5), 1) == [2, 109, 110, 111, 218]
expect patches_near(vec2(-40, 900), 3).is_empty()

test "a point comes back from its place unchanged" (point: Point) {
  expect point_at(place_of(point)) == point
}
