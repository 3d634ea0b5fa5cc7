import shading { vec2 }

// One lush garden around (52, 30), on an otherwise bare rock, this many ticks into the first tide.
fn rock_with_garden(ticks: Int) -> Rock {
  var ground = Rock()
  ground.stake_around(7, plot_of(7).center, 12, 7)
  ground.sow()
  for _ in 0..ticks { ground.water.step() }
  ground
}

fn run(edit limpet: Wanderer, edit ground: Rock, ticks: Int) {
  var dice = random.new(1)
  for _ in 0..ticks { limpet.step(edit ground, edit dice) }
}

fn bare_garden_patches(ground: Rock) -> Int {
  patches_near(plot_of(7).center, 12)
    .count(patch => ground.turf.owners[patch] == 7 and ground.turf.heights[patch] == 0)
}

fn heading_for_garden(belly: Int) -> Wanderer {
  pose = Pose { at: vec2(41.5, 31), heading: vec2(1, 0) }
  Wanderer { number: 0, body: Body(pose, 0.8), course: pose.heading, belly }
}

test "a fed wanderer turns aside from a garden" {
  var ground = rock_with_garden(600), limpet = heading_for_garden(full_belly)
  run(edit limpet, edit ground, 400)
  expect bare_garden_patches(ground) == 0 and ground.turf.eaten_by(:wanderer(0)) > 0
}

test "a hungry wanderer goes in, and leaves a bare trail" {
  var ground = rock_with_garden(600), limpet = heading_for_garden(hungry_belly)
  run(edit limpet, edit ground, 400)
  expect bare_garden_patches(ground) > 15
}

test "on dry rock it clamps down and eats nothing" {
  var ground = rock_with_garden(0), limpet = heading_for_garden(full_belly)
  run(edit limpet, edit ground, 100)
  expect limpet.body.at() == vec2(41.5, 31) and ground.turf.eaten.size == 0
}

test "a starved wanderer is washed away" {
  var ground = rock_with_garden(600), limpet = heading_for_garden(1)
  run(edit limpet, edit ground, 100)
  expect limpet.is_gone()
}

test "a shoved wanderer is washed away only if it slides off the turf" {
  var ground = rock_with_garden(600), edge = vec2(19, 51)
  while ground.has_turf(patch_at(edge + vec2(0, 1))) { edge.y += 1 }

  is_seaward = each(false, true)
  var limpet = Wanderer(0, edge)
  limpet.be_shoved(vec2(0, if is_seaward { 1 } else { -1 }))
  run(edit limpet, edit ground, 100)
  expect limpet.is_gone() == is_seaward
}
