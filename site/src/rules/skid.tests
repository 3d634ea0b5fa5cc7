// Two shells that touch have their middles less than 4.5 patches apart.
type Offset = Int where -4500 <= it <= 4500

const middle = Point { x: 50_000, y: 30_000 }

// Where a skid is after each of its ticks.
fn path(charger: Point, from: Point) -> List<Point> {
  var slide = Skid(charger, from), points = List<Point>()
  while slide.next() is some(next) {
    slide = next
    points.push(slide.at)
  }

  points
}

test "a skid goes four patches in 20 ticks, straight away from the charger, and ever slower" (
  across: Offset,
  down: Offset,
) {
  if (across, down) == (0, 0) { return }
  points = path(Point { x: middle.x - across, y: middle.y - down }, middle)
  expect points.size == 20

  gap = F64(across).hypot(F64(down))
  var covered = 0.0, speed = 4000.0
  for at in points {
    (x, y) = (at.x - middle.x, at.y - middle.y)
    (along, aside) = (F64(x * across + y * down) / gap, F64(x * down - y * across) / gap)
    expect aside.abs() < 1.5 and 0.0 < along - covered < speed
    (covered, speed) = (along, along - covered)
  }

  expect 3990.0 < covered <= 4000.0
}

test "a poacher that's caught right under its charger skids to the right" {
  expect path(middle, middle).last() == Point { x: 53_996, y: 30_000 }
}

test "a skid ends at the edge of the grid" {
  expect path(Point { x: 3000, y: 500 }, Point { x: 1000, y: 500 }).map(at => at.x) == [611, 241]
}
