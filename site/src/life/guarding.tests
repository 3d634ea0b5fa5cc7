// Owners patrol their gardens, and shove wanderers out.
import random
import shading { vec2 }
import ./fixtures { PlotNumber, odette, truvy }

test "an owner shoves a trespasser all the way out of its garden" {
  var (limpet, ground) = in_garden(20s, has_algae: true)
  var others: List<Wanderer> = [Wanderer(0, limpet.plot().center + direction(F32(each(0..6))) * 4)]
  var dice = random.new(1)

  // The trespasser holds still, except for its slides, so it can't just walk out.
  for _ in 0..300 {
    limpet.step(edit ground, edit others)
    if others[0].is_sliding() { others[0].step(edit ground, edit dice) }
  }

  expect ground.owner_at(others[0].body.at()) is none
  expect limpet.evictions == 1 and others[0].mood == :fleeing
}

// Whether a trespasser that holds still, except for its slides, is out of the garden in 30 seconds.
fn is_evicted(number: Size, offset: Vec2) -> Bool {
  var (limpet, ground) = in_garden(20s, number: number, radius: 2.25)
  var dice = random.new(1)
  var others: List<Wanderer> = [Wanderer(0, limpet.plot().center + offset)]
  for _ in 0..600 {
    limpet.step(edit ground, edit others)
    if others[0].is_sliding() { others[0].step(edit ground, edit dice) }
  }

  ground.owner_at(others[0].body.at()) is none
}

test "a trespasser is shoved out even where the garden runs to the edge of the turf" {
  expect is_evicted(truvy, vec2(0, 7))
}

test "a trespasser is shoved out of any part of any garden" (
  number: PlotNumber,
  x: Offset,
  y: Offset,
) {
  set_time_limit(120s)
  expect is_evicted(number, vec2(F32(x), F32(y)))
}

test "an owner ignores a wanderer that's just outside its border" {
  var (limpet, ground) = in_garden(20s, has_algae: true)
  var others: List<Wanderer> = [Wanderer(0, limpet.plot().center + limpet.plot().axis * 9)]
  for _ in 0..500 {
    limpet.step(edit ground, edit others)
    expect limpet.activity != :shoving
  }
}

test "patrolling spreads a small garden, but never past the owner's reach" {
  var (limpet, ground) = in_garden(20s, staked: 3, has_algae: true)
  var nobody = List<Wanderer>()
  for _ in 0..8000 {
    // Nothing grows here, so it has to be fed if it's to last this long.
    limpet.reserve = Reserve()
    limpet.step(edit ground, edit nobody)
  }

  expect ground.owner_at(limpet.plot().center + limpet.plot().axis * 7) == odette
  expect ground.owner_at(limpet.plot().center + limpet.plot().axis * 9) is none
}
