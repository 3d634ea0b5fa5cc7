import random
import shading { vec2 }
import ./fixtures {
  PlotNumber, bob, coral, figaro, floyd, mabel, marcel, odette, one_tick, pixie, ticks_in,
}
import ./terrain

type Offset = Int where -10 <= it <= 10
type Second = Int where 0 <= it < 68

// An owner on its scar, in the only garden on the rock. The first tide has run for `time`, and
// stays there until the test steps it. The garden goes as far as the owner's reach, or else as
// `staked`.
pub fn in_garden(
  time: Duration,
  number: Size = odette,
  radius: F32 = 2,
  staked: F32? = none,
  has_algae: Bool = false,
) -> (Owner, Rock) {
  limpet = Owner(number, radius)
  var ground = Rock()
  ground.stake_around(number, limpet.plot().center, 12, staked else limpet.reach())
  if has_algae { ground.sow() }
  for _ in 0..ticks_in(time) { ground.water.step() }
  (limpet, ground)
}

// Odette has 20 mg left, and a small, bare garden.
fn hungry_in_garden(time: Duration) -> (Owner, Rock) {
  var (limpet, ground) = in_garden(time, radius: 2.25, staked: 5)
  limpet.reserve.step(0, 40_000)
  (limpet, ground)
}

// Gives an owner its turns, while the water stands still and nothing grows.
fn run_alone(edit limpet: Owner, edit ground: Rock, time: Duration) {
  var nobody = List<Wanderer>()
  for _ in 0..ticks_in(time) { limpet.step(edit ground, edit nobody) }
}

fn carry(edit limpet: Owner, to: Vec2) {
  limpet.lift()
  limpet.put_down(to)
}

test "an owner shoves a trespasser all the way out of its garden" {
  var (limpet, ground) = in_garden(20s, has_algae: true)
  var others: List<Wanderer> = [Wanderer(0, limpet.plot().center + direction(F32(each(0..6))) * 4)]
  var dice = random.new(1)

  // The trespasser holds still, except for its slides, so it can't just walk out.
  for _ in 0..300 {
    limpet.step(edit ground, edit others)
    if others[0].is_sliding() { others[0].step(edit ground, edit dice) }
  }

  expect ground.owner_at(others[0].body.at()) is none
  expect limpet.evictions == 1 and others[0].mood == :fleeing
}

// Whether a trespasser that holds still, except for its slides, is out of the garden in 30 seconds.
fn is_evicted(number: Size, offset: Vec2) -> Bool {
  var (limpet, ground) = in_garden(20s, number: number, radius: 2.25)
  var dice = random.new(1)
  var others: List<Wanderer> = [Wanderer(0, limpet.plot().center + offset)]
  for _ in 0..600 {
    limpet.step(edit ground, edit others)
    if others[0].is_sliding() { others[0].step(edit ground, edit dice) }
  }

  ground.owner_at(others[0].body.at()) is none
}

test "a trespasser is shoved out even where the garden runs to the edge of the turf" {
  expect is_evicted(10, vec2(0, 7))
}

test "a trespasser is shoved out of any part of any garden" (
  number: PlotNumber,
  x: Offset,
  y: Offset,
) {
  set_time_limit(120s)
  expect is_evicted(number, vec2(F32(x), F32(y)))
}

test "an owner ignores a wanderer that's just outside its border" {
  var (limpet, ground) = in_garden(20s, has_algae: true)
  var others: List<Wanderer> = [Wanderer(0, limpet.plot().center + limpet.plot().axis * 9)]
  for _ in 0..500 {
    limpet.step(edit ground, edit others)
    expect limpet.activity != :shoving
  }
}

test "an owner takes turns at patrolling and eating, and then goes home" {
  var (limpet, ground) = in_garden(20s, has_algae: true)
  var nobody = List<Wanderer>(), diary = List<Activity>(), ticks_out = 0

  // This high on the rock, it takes a splash to leave time for a second round.
  ground.splash(limpet.plot().center)
  for _ in 0..950 {
    limpet.step(edit ground, edit nobody)
    ground.step()
    if limpet.activity != :resting { ticks_out += 1 }
    if diary.last() != limpet.activity { diary.push(limpet.activity) }
  }

  expect diary == [:patrolling, :eating, :patrolling, :eating, :homing, :resting]
  expect limpet.spent.eating > limpet.spent.guarding > patrol_ticks > limpet.spent.homing > 0
  expect limpet.spent.eating + limpet.spent.guarding + limpet.spent.homing == ticks_out
}

test "patrolling spreads a small garden, but never past the owner's reach" {
  var (limpet, ground) = in_garden(20s, staked: 3, has_algae: true)
  var nobody = List<Wanderer>()
  for _ in 0..8000 {
    // Nothing grows here, so it has to be fed if it's to last this long.
    limpet.reserve = Reserve()
    limpet.step(edit ground, edit nobody)
  }

  expect ground.owner_at(limpet.plot().center + limpet.plot().axis * 7) == odette
  expect ground.owner_at(limpet.plot().center + limpet.plot().axis * 9) is none
}

test "an owner mows most of its garden to the set height, and none of it lower" {
  var (limpet, ground) = in_garden(20s, has_algae: true)
  set_height = each(100, 500, 900)
  ground.turf.change_set_height(set_height)

  // A second sowing takes all of the garden above the tallest setting.
  if set_height > 500 { ground.sow() }
  run_alone(edit limpet, edit ground, 200s)

  garden =
    patches_near(limpet.plot().center, 12).filter(patch => ground.turf.owners[patch] == odette)
  heights = garden.map(patch => ground.turf.heights[patch])
  expect heights.min() == set_height and ground.turf.set_height == set_height
  expect heights.count(height => height == set_height) > garden.size * 2 / 3
}

test "an owner dies after just 12 seconds on dry rock, and water doesn't bring it back" {
  var limpet = Owner(odette, 2), ground = Rock()
  carry(edit limpet, plot_of(marcel).center)
  run_alone(edit limpet, edit ground, one_tick * 239)
  expect limpet.activity == :homing
  run_alone(edit limpet, edit ground, one_tick)
  expect limpet.activity == :dried_out

  ground.splash(limpet.body.at())
  carry(edit limpet, limpet.body.at())
  run_alone(edit limpet, edit ground, 5s)
  expect limpet.activity == :dried_out and limpet.moisture == 0
}

test "a parched owner holds its moisture on a dry scar, and gets it back in the water" {
  var limpet = Owner(odette, 2), ground = Rock()
  carry(edit limpet, plot_of(marcel).center)
  run_alone(edit limpet, edit ground, one_tick * 201)
  carry(edit limpet, limpet.scar.at)
  run_alone(edit limpet, edit ground, 25s)
  expect limpet.moisture == 39

  carry(edit limpet, each(limpet.scar.at, plot_of(marcel).center))
  ground.splash(limpet.body.at())
  run_alone(edit limpet, edit ground, one_tick * 50)
  expect limpet.moisture == 239
  run_alone(edit limpet, edit ground, one_tick)
  expect limpet.moisture == 240
}

// Whether an owner that's carried to `place` is alive a tide later.
fn survives(number: Size, place: Vec2, second: Int, splashes: [Vec2]) -> Bool {
  var limpet = Owner(number, 2), ground = Rock()
  for _ in 0..second * 20 { ground.water.step() }
  carry(edit limpet, place)
  for at in splashes { ground.splash(at) }
  for _ in 0..1500 {
    run_alone(edit limpet, edit ground, one_tick)
    ground.water.step()
  }

  limpet.is_present()
}

test "an owner that would survive a drag survives it with splashes too" (
  number: PlotNumber,
  to: PlotNumber,
  second: Second,
  elsewhere: PlotNumber,
) {
  set_time_limit(120s)
  (place, scar) = (plot_of(to).center, Owner(number, 2).scar.at)
  expect survives(number, place, second, [place, place, scar, scar, plot_of(elsewhere).center])
    or not survives(number, place, second, [])
}

// The most ticks that an owner spends at work without getting half a patch from where it was.
fn longest_stall(number: Size, splashes: [Vec2], is_hungry: Bool = false) -> Int {
  var (limpet, ground) = in_garden(0s, number: number, has_algae: true)
  if is_hungry {
    // A second sowing makes about a third of the open rock worth poaching.
    ground.sow()
    limpet.reserve.step(0, 45_000)
  }

  for offset in splashes {
    for _ in 0..2 { ground.splash(limpet.scar.at + offset) }
  }

  var mark = limpet.body.at(), stall = 0, longest = 0
  for _ in 0..600 {
    run_alone(edit limpet, edit ground, one_tick)
    ground.step()
    stall += 1
    if limpet.activity == :resting or limpet.body.distance_to(mark) > 0.5 {
      (mark, stall) = (limpet.body.at(), 0)
    }

    longest = max(longest, stall)
  }

  longest
}

test "an owner doesn't freeze at the edge of a puddle" {
  expect longest_stall(pixie, [vec2(9, -4)]) < 3 * ticks_per_second
}

test "whatever the shape of the water, an owner at work keeps moving" (
  number: PlotNumber,
  splashes: [(Offset, Offset); 2],
) {
  set_time_limit(120s)
  offsets = splashes.map(((x, y)) => vec2(F32(x), F32(y)))
  for count in 1..=2 {
    expect longest_stall(number, offsets[..count]) < 3 * ticks_per_second
  }
}

test "whatever the shape of the water, a hungry owner keeps moving too" (
  number: PlotNumber,
  splashes: [(Offset, Offset); 3],
) {
  set_time_limit(120s)
  offsets = splashes.map(((x, y)) => vec2(F32(x), F32(y)))
  expect longest_stall(number, offsets, is_hungry: true) < 3 * ticks_per_second
}

test "a splash that's meant for an owner wets it, and in its garden is worth 15 seconds" (
  number: PlotNumber,
  x: Offset,
  y: Offset,
  is_far: Bool,
) {
  var (limpet, ground) = in_garden(0s, number: number, radius: 2.25)
  carry(edit limpet, limpet.plot().center + vec2(F32(x), F32(y)) * (if is_far { 5 } else { 1 }))
  ground.splash(limpet.splash_target())

  expect ground.water.lasts(patch_at(limpet.body.at())) == 15 * 20
  if ground.owner_at(limpet.body.at()) == number {
    expect limpet.outing.expected_water(ground.water) == 15 * 20
  }
}

test "a youngster burns 0.12 mg a second until it's full-grown, and then 0.36" {
  var limpet = Owner(odette, adult_radius(odette) - 99.5 * growth_per_tick), ground = Rock()
  run_alone(edit limpet, edit ground, 5s)
  expect limpet.reserve.amount == 60_000 - 5 * 120
  run_alone(edit limpet, edit ground, 5s)
  expect limpet.reserve.amount == 60_000 - 5 * 120 - 5 * 360
}

test "a hungry owner poaches algae of 0.3 mm or more, within 12 patches and outside its garden" {
  var (limpet, ground) = hungry_in_garden(25s)
  (distance, height) = (each(1, 11, 13), each(299, 300))
  patch = patch_at(limpet.scar.at + vec2(F32(distance), 0))
  ground.turf.grow(patch, height)
  if each(false, true) { ground.turf.stake(floyd, patch) }
  owners = copy ground.turf.owners

  run_alone(edit limpet, edit ground, one_tick)
  is_wanted = distance == 11 and height == 300
  expect limpet.activity == (if is_wanted { :poaching } else { :patrolling })
  if not is_wanted { return }

  while limpet.activity == :poaching {
    expect ground.turf.owners == owners and limpet.spent.eating < 160 and limpet.spent.guarding == 0
    run_alone(edit limpet, edit ground, one_tick)
  }

  expect ground.turf.heights[patch] == 0 and ground.turf.poached_by(odette) == 300
  expect limpet.spent.eating > 80
}

test "a poacher makes for the nearest algae, even if that's behind it and there's better ahead" {
  var (limpet, ground) = hungry_in_garden(25s)
  (near, far) =
    (limpet.scar.at - limpet.scar.heading * 9, limpet.scar.at + limpet.scar.heading * 11)
  ground.turf.grow(patch_at(near), 300)
  ground.turf.grow(patch_at(far), 1000)
  run_alone(edit limpet, edit ground, 7s)
  expect ground.turf.heights[patch_at(near)] == 0 and ground.turf.heights[patch_at(far)] == 1000
}

test "a hungry owner only sets out for algae if it has the water to get there and back" {
  var (limpet, ground) = hungry_in_garden(35s)
  patch = patch_at(limpet.scar.at + vec2(10, 0))
  ground.turf.grow(patch, 900)

  // The walk there and the dash home take about 210 ticks, and it turns back with 20 to spare.
  water = each(200, 270)
  while Outing(limpet.outing.home, point_at(center_of(patch))).expected_water(ground.water)
      > water {
    ground.water.step()
  }

  for _ in 0..400 {
    run_alone(edit limpet, edit ground, one_tick)
    ground.water.step()
    expect limpet.moisture == full_moisture and (water == 270 or limpet.activity != :poaching)
  }

  expect ground.turf.poached_by(odette) == (if water == 270 { 900 } else { 0 })
}

test "a poacher clears about as many patches a second as a mower trims" {
  var (poacher, ground) = hungry_in_garden(25s)
  ground.stake_around(7, poacher.plot().center, 12, 9)
  ground.turf.change_set_height(100)
  for patch in patches_near(poacher.plot().center, 30) { ground.turf.grow(patch, 300) }
  var mower = Owner(odette, 2.25), lawn = copy ground

  // By these times, each has got to where it eats.
  run_alone(edit mower, edit lawn, 15s)
  run_alone(edit poacher, edit ground, 5s)

  (trimmed, poached) =
    (lawn.turf.eaten_by(:owner(odette)) / 200, ground.turf.poached_by(odette) / 300)
  run_alone(edit mower, edit lawn, 7s)
  run_alone(edit poacher, edit ground, 7s)
  (mown, cleared) = (
    lawn.turf.eaten_by(:owner(odette)) / 200 - trimmed,
    ground.turf.poached_by(odette) / 300 - poached,
  )
  expect 25 <= mown <= 42 and 25 <= cleared <= 42
}

test "an owner charges a poacher in its garden before any meal or wanderer" {
  var (limpet, ground) = in_garden(20s, has_algae: true)
  inward = (limpet.plot().center - limpet.scar.at).normalize_or_zero()
  var others: List<Wanderer> = [Wanderer(0, limpet.scar.at - inward * 3)]
  limpet.routine = Routine { ticks_out: patrol_ticks, ticks_unfed: each(0, overdue_ticks) }
  poachers = [floyd, marcel].map(number => Poacher {
    number,
    at: limpet.scar.at + inward * F32(16 - number),
  })

  for _ in 0..40 {
    limpet.step(edit ground, edit others, poachers)
    expect limpet.activity == :shoving and limpet.quarry == marcel
  }

  expect limpet.body.distance_to(poachers[1].at) < 5 and others[0].mood == :roaming
}

test "an owner notices a poacher just where it would notice a wanderer" {
  var (limpet, ground) = in_garden(20s, has_algae: true)
  limpet.activity = each(Activity.eating, Activity.patrolling)
  var noticed = 0, nobody = List<Wanderer>()
  for patch in patches_near(limpet.scar.at, 14) {
    at = center_of(patch)
    var guard = copy limpet
    guard.step(edit ground, edit nobody, [Poacher { number: floyd, at }])
    expect (guard.quarry == floyd) == (limpet.trespasser([Wanderer(0, at)], ground) == 0)
    if guard.quarry == floyd { noticed += 1 }
  }

  expect noticed > 50
}

test "an owner that's poaching itself lets a poacher be" {
  var (limpet, ground) = hungry_in_garden(25s)
  var nobody = List<Wanderer>()
  has_prospects = each(false, true)
  if has_prospects {
    ground.turf.grow(patch_at(limpet.scar.at + vec2(11, 0)), 300)
  }

  limpet.step(edit ground, edit nobody, [Poacher { number: floyd, at: limpet.plot().center }])
  expect limpet.activity == (if has_prospects { :poaching } else { :shoving })
}

test "an owner starves where it is, in the very tick that its reserve runs out" {
  var (limpet, ground) = hungry_in_garden(25s)
  limpet.reserve.step(0, 20_000 - 100 * 18)
  run_alone(edit limpet, edit ground, one_tick * 99)
  expect limpet.activity == :patrolling
  run_alone(edit limpet, edit ground, one_tick)
  expect limpet.activity == :starved and not limpet.outing.is_home()

  at = limpet.body.at()
  ground.sow()
  carry(edit limpet, limpet.scar.at)
  run_alone(edit limpet, edit ground, 5s)
  expect limpet.activity == :starved and limpet.body.at() == at and limpet.reserve.amount == 0
}

test "an owner that would starve and dry out in the same tick dries out" {
  var (limpet, ground) = hungry_in_garden(0s)
  limpet.reserve.step(0, 20_000 - 240 * 18)
  carry(edit limpet, plot_of(marcel).center)
  run_alone(edit limpet, edit ground, 15s)
  expect limpet.activity == :dried_out and limpet.reserve.amount == 18
}

// Puts an owner at work at a place, and has it caught there by one that's three patches behind.
fn catch_at(edit limpet: Owner, at: Vec2, way: Vec2, ground: Rock) {
  carry(edit limpet, at)
  limpet.activity = :poaching
  limpet.be_caught(point_at(at - way * 3), ground.water.tide.number)
}

// Runs the owner and the tide until a turn in which it doesn't skid. Returns where the skid got to,
// and how many ticks that took.
fn run_skid(edit limpet: Owner, edit ground: Rock) -> (Vec2, Int) {
  var ticks = 0
  loop {
    at = limpet.body.at()
    run_alone(edit limpet, edit ground, one_tick)
    ground.water.step()
    if limpet.activity != :skidding { return (at, ticks) }
    ticks += 1
  }
}

test "a poacher that's caught two patches from the edge stops on the turf, and goes back" {
  var (limpet, ground) = in_garden(0s, number: each(figaro, mabel, marcel, bob, coral), staked: 3)
  while ground.water.tide.is_rising { ground.water.step() }
  seaward = (limpet.plot().center - terrain.middle).normalize_or_zero()
  var edge = limpet.plot().center
  while ground.has_turf(patch_at(edge)) { edge += seaward * 0.01 }

  catch_at(edit limpet, edge - seaward * 2, seaward, ground)
  (end, _) = run_skid(edit limpet, edit ground)
  expect ground.has_turf(patch_at(end)) and (end - edge).length() < 0.3

  for _ in 0..200 {
    if ground.owner_at(limpet.body.at()) == limpet.number { break }
    run_alone(edit limpet, edit ground, one_tick)
    ground.water.step()
    expect limpet.is_present() and limpet.activity != :skidding
  }

  expect ground.owner_at(limpet.body.at()) == limpet.number
}

test "a skid stops at the edge of a puddle" {
  var limpet = Owner(odette, 2), ground = Rock()
  for patch in patches_near(limpet.scar.at, 6) { ground.water.splash(patch) }
  catch_at(edit limpet, limpet.scar.at + vec2(4, 0), vec2(1, 0), ground)
  (end, _) = run_skid(edit limpet, edit ground)
  expect ground.water.lasts(patch_at(end)) > 0
  expect ground.water.lasts(patch_at(end + vec2(0.4, 0))) == 0
}

test "a skid gives way when it's time to start home, and the owner gets there wet" {
  var (limpet, ground) = hungry_in_garden(35s)
  at = limpet.scar.at + vec2(6, 0)
  (spare, skid_ticks) = each((20, 0), (21, 1), (40, 4), (100, 20))
  while limpet.outing.spare_at(point_at(at), ground.water) > spare { ground.water.step() }

  catch_at(edit limpet, at, vec2(1, 0), ground)
  expect run_skid(edit limpet, edit ground).1 == skid_ticks
  expect limpet.outing.is_returning() == (skid_ticks < 20)
  while not limpet.outing.is_home() {
    expect ground.water.lasts(limpet.outing.at.patch()) > 0 and limpet.activity != :skidding
    run_alone(edit limpet, edit ground, one_tick)
    ground.water.step()
  }
}

test "a skidding owner slides over algae, free turf and trespassers, and touches none of them" {
  var (limpet, ground) = in_garden(20s, staked: 3, has_algae: true)
  limpet.reserve.step(0, 40_000)
  way = direction(F32(each(0..6)))
  catch_at(edit limpet, limpet.plot().center, way, ground)
  var others: List<Wanderer> = [Wanderer(0, limpet.plot().center + way * 2)]
  before = copy ground
  for _ in 0..20 {
    limpet.step(edit ground, edit others, [Poacher { number: floyd, at: limpet.plot().center }])
    expect limpet.activity == :skidding and limpet.quarry is none
  }

  expect ground.turf == before.turf and ground.bites.count == 0
  expect others[0].mood == :roaming and limpet.evictions == 0 and limpet.spent == Timesheet {}
}

test "an owner that starves in a skid stops there" {
  var (limpet, ground) = hungry_in_garden(25s)
  limpet.reserve.step(0, 20_000 - 5 * 18)
  catch_at(edit limpet, limpet.scar.at, vec2(1, 0), ground)
  run_alone(edit limpet, edit ground, one_tick * 5)
  pose = limpet.body.pose
  expect limpet.activity == :starved and limpet.body.distance_to(limpet.scar.at) > 1
  run_alone(edit limpet, edit ground, 1s)
  expect limpet.body.pose == pose and limpet.skid is none
}

test "a poacher's strokes cross from side to side, raggedly, and are broader than a wanderer's" {
  var (limpet, ground) = hungry_in_garden(25s)
  for patch in patches_near(limpet.plot().center, 30) { ground.turf.grow(patch, 300) }
  run_alone(edit limpet, edit ground, 10s)
  strokes = ground.bites.since(0).map(bite => bite.to - bite.from)
  expect strokes.size > 20 and ground.bites.since(0).all(bite => bite.kind == :poach)
  for k in 1..strokes.size { expect strokes[k].dot(strokes[k - 1]) < 0 }

  // A wanderer's are just under one patch long.
  lengths = strokes.map(stroke => stroke.length())
  expect lengths.all(length => length > 1.4)
  expect lengths.any(length => length < 1.7) and lengths.any(length => length > 2.2)
}
