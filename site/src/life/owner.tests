// An owner's day as a whole. Each job's tests are beside its file, and share the helpers here.
import shading { vec2 }
import ./fixtures { PlotNumber, odette, one_tick, pixie, ticks_in }

type Offset = Int where -10 <= it <= 10

// An owner on its scar, in the only garden on the rock. The first tide has run for `time`, and
// stays there until the test steps it. The garden goes as far as the owner's reach, or else as
// `staked`.
pub fn in_garden(
  time: Duration,
  number: Size = odette,
  radius: F32 = 2,
  staked: F32? = none,
  has_algae: Bool = false,
) -> (Owner, Rock) {
  limpet = Owner(number, radius)
  var ground = Rock()
  ground.stake_around(number, limpet.plot().center, 12, staked else limpet.reach())
  if has_algae { ground.sow() }
  for _ in 0..ticks_in(time) { ground.water.step() }
  (limpet, ground)
}

// Odette has 20 mg left, and a small, bare garden.
fn hungry_in_garden(time: Duration) -> (Owner, Rock) {
  var (limpet, ground) = in_garden(time, radius: 2.25, staked: 5)
  limpet.reserve.step(0, 40_000)
  (limpet, ground)
}

// Gives an owner its turns, while the water stands still and nothing grows.
fn run_alone(edit limpet: Owner, edit ground: Rock, time: Duration) {
  var nobody = List<Wanderer>()
  for _ in 0..ticks_in(time) { limpet.step(edit ground, edit nobody) }
}

fn carry(edit limpet: Owner, to: Vec2) {
  limpet.lift()
  limpet.put_down(to)
}

test "an owner takes turns at patrolling and eating, and then goes home" {
  var (limpet, ground) = in_garden(20s, has_algae: true)
  var nobody = List<Wanderer>(), diary = List<Activity>(), ticks_out = 0

  // This high on the rock, it takes a splash to leave time for a second round.
  ground.splash(limpet.plot().center)
  for _ in 0..950 {
    limpet.step(edit ground, edit nobody)
    ground.step()
    if limpet.activity != :resting { ticks_out += 1 }
    if diary.last() != limpet.activity { diary.push(limpet.activity) }
  }

  expect diary == [:patrolling, :eating, :patrolling, :eating, :homing, :resting]
  expect limpet.spent.eating > limpet.spent.guarding > patrol_ticks > limpet.spent.homing > 0
  expect limpet.spent.eating + limpet.spent.guarding + limpet.spent.homing == ticks_out
}

// The most ticks that an owner spends at work without getting half a patch from where it was.
fn longest_stall(number: Size, splashes: [Vec2], is_hungry: Bool = false) -> Int {
  var (limpet, ground) = in_garden(0s, number: number, has_algae: true)
  if is_hungry {
    // A second sowing makes about a third of the open rock worth poaching.
    ground.sow()
    limpet.reserve.step(0, 45_000)
  }

  for offset in splashes {
    for _ in 0..2 { ground.splash(limpet.scar.at + offset) }
  }

  var mark = limpet.body.at(), stall = 0, longest = 0
  for _ in 0..600 {
    run_alone(edit limpet, edit ground, one_tick)
    ground.step()
    stall += 1
    if limpet.activity == :resting or limpet.body.distance_to(mark) > 0.5 {
      (mark, stall) = (limpet.body.at(), 0)
    }

    longest = max(longest, stall)
  }

  longest
}

test "an owner doesn't freeze at the edge of a puddle" {
  expect longest_stall(pixie, [vec2(9, -4)]) < 3 * ticks_per_second
}

test "whatever the shape of the water, an owner at work keeps moving" (
  number: PlotNumber,
  splashes: [(Offset, Offset); 2],
) {
  set_time_limit(120s)
  offsets = splashes.map(((x, y)) => vec2(F32(x), F32(y)))
  for count in 1..=2 {
    expect longest_stall(number, offsets[..count]) < 3 * ticks_per_second
  }
}

test "whatever the shape of the water, a hungry owner keeps moving too" (
  number: PlotNumber,
  splashes: [(Offset, Offset); 3],
) {
  set_time_limit(120s)
  offsets = splashes.map(((x, y)) => vec2(F32(x), F32(y)))
  expect longest_stall(number, offsets, is_hungry: true) < 3 * ticks_per_second
}
