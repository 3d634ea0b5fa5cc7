const home = Point { x: 50_000, y: 30_000 }

// A flat shore, on which the first tide has this many ticks left.
fn water_for(ticks: Int) -> Water {
  var sea = Water(_ => 200)
  for _ in 0..1160 - ticks { sea.step() }
  sea
}

test "an owner stays out with 21 ticks to spare, and starts home with 20" {
  away = Point { x: 56_000, y: 30_000 }
  var outing = Outing(home, away)
  expect outing.trip() == 60

  outing.advance(away, water_for(81))
  expect not outing.is_returning() and outing.at == away
  outing.advance(away, water_for(80))
  expect outing.is_returning() and outing.at == Point { x: 55_900, y: 30_000 }
}

test "an owner that always wants to go farther gets home with about a second left" {
  (across, down) = each((60, 0), (-40, 40), (13, -57))
  var outing = Outing(home, home), sea = water_for(400)
  loop {
    outing.advance(Point { x: outing.at.x + across, y: outing.at.y + down }, sea)
    sea.step()
    if outing.is_home() { break }
  }

  expect 19 <= sea.lasts(home.patch()) <= 20
}

test "an owner won't step from a splashed patch onto a dry one" {
  var outing = Outing(home, home), sea = water_for(0)
  sea.splash(home.patch())
  outing.advance(Point { x: 49_950, y: 30_000 }, sea)
  expect outing.is_home()
  outing.advance(Point { x: 50_050, y: 30_000 }, sea)
  expect outing.at.x == 50_050
}

test "the length of a trip is close to the straight line" (a: Point, b: Point) {
  straight = F64(a.x - b.x).hypot(F64(a.y - b.y)) / 100.0
  expect straight - 0.001 <= F64(ticks_between(a, b)) <= straight * 1.09 + 1.0
}

test "an owner goes by whichever patch of its way home will dry first" {
  away = Point { x: 56_000, y: 30_000 }
  higher = each(home, Point { x: 53_000, y: 30_000 }, away).patch()
  var sea = Water(patch => if patch == higher { 300 } else { 200 })
  for _ in 0..980 { sea.step() }

  var outing = Outing(home, away)
  expect outing.expected_water(sea) == 80
  outing.advance(away, sea)
  expect outing.is_returning()
}

test "dry rock beside the way home, or beyond either end of it, doesn't count" {
  away = Point { x: 56_000, y: 30_000 }
  var sea = Water(patch => if home.patch() <= patch <= away.patch() { 200 } else { 1000 })
  for _ in 0..980 { sea.step() }
  expect Outing(home, away).expected_water(sea) == 180
}
