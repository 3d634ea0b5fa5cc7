// The viewer splashes owners, lifts them and puts them down.
import random
import shading { vec2 }
import ./fixtures { PlotNumber, mabel, odette, one_tick, pearl, run_for, run_until_tide, truvy }
import ./shore { Shore }

test "a splash that's meant for an owner wets it, and in its garden is worth 15 seconds" (
  number: PlotNumber,
  x: Offset,
  y: Offset,
  is_far: Bool,
) {
  var (limpet, ground) = in_garden(0s, number: number, radius: 2.25)
  carry(edit limpet, limpet.plot().center + vec2(F32(x), F32(y)) * (if is_far { 5 } else { 1 }))
  ground.splash(limpet.splash_target())

  expect ground.water.lasts(patch_at(limpet.body.at())) == 15 * 20
  if ground.owner_at(limpet.body.at()) == number {
    expect limpet.outing.expected_water(ground.water) == 15 * 20
  }
}

test "a splash keeps an owner out for about 15 seconds longer" {
  var plain = Shore()
  run_for(edit plain, 35s)
  var splashed = copy plain
  splashed.splash(splashed.owners[odette].plot().center)

  while plain.owners[odette].activity != :resting { plain.step() }
  while splashed.owners[odette].activity != :resting { splashed.step() }
  expect 260 <= splashed.rock.water.now - plain.rock.water.now <= 340
}

test "splashes never lure an owner to where its way home will dry" {
  set_time_limit(120s)
  var shore = Shore(), dice = random.new(each(1, 2, 3))
  for _ in 0..12_000 {
    // A splash that lands beside an owner wets only part of its garden.
    if dice.below(30) == 0 {
      aside = direction(F32(dice.below(44))) * F32(dice.below(13))
      shore.splash(shore.owners[dice.below(15)].body.at() + aside)
    }

    shore.step()
    for limpet in shore.owners {
      expect limpet.is_present()
      if limpet.outing.is_home() { continue }
      expect shore.rock.water.lasts(limpet.outing.home.patch()) > 0
      expect shore.rock.water.lasts(limpet.outing.at.patch()) > 0
    }
  }
}

test "an owner can't be put down in the sea" {
  var shore = Shore()
  shore.lift(odette)
  shore.put_down(odette, each(vec2(1, 1), vec2(-50, 900)))
  expect shore.owners[odette].activity == :lifted
}

test "an owner that's moved across the rock at high tide finds its way home" {
  var shore = Shore()
  run_for(edit shore, 20s)
  shore.lift(pearl)
  shore.put_down(pearl, each(vec2(60, 20), vec2(70, 57), vec2(12, 14)))
  run_until_tide(edit shore, 1)
  expect shore.owners[pearl].activity == :resting and shore.owners[pearl].outing.is_home()
}

test "an owner that's left far from home at low water dries out, unless it's splashed" {
  is_splashed = each(false, true)
  var shore = Shore()
  shore.lift(odette)
  shore.put_down(odette, vec2(84, 30))
  run_for(edit shore, 6s)
  if is_splashed { shore.splash(shore.owners[odette].body.at()) }
  run_for(edit shore, 14s)
  expect (shore.owners[odette].activity == :dried_out) == not is_splashed
}

test "a dragged owner doesn't linger in a splash while the rock between it and its scar dries" {
  var shore = Shore()
  run_for(edit shore, 32s)
  shore.lift(truvy)
  shore.put_down(truvy, plots[mabel].center)
  for _ in 0..each(0, 1, 2) {
    shore.splash(shore.owners[truvy].body.at())
    shore.splash(shore.owners[truvy].scar.at)
  }

  run_for(edit shore, 75s)
  expect shore.owners[truvy].is_present()
}

type Second = Int where 0 <= it < 68

// Whether an owner that's carried to `place` is alive a tide later.
fn survives(number: Size, place: Vec2, second: Int, splashes: [Vec2]) -> Bool {
  var limpet = Owner(number, 2), ground = Rock()
  for _ in 0..second * 20 { ground.water.step() }
  carry(edit limpet, place)
  for at in splashes { ground.splash(at) }
  for _ in 0..1500 {
    run_alone(edit limpet, edit ground, one_tick)
    ground.water.step()
  }

  limpet.is_present()
}

test "an owner that would survive a drag survives it with splashes too" (
  number: PlotNumber,
  to: PlotNumber,
  second: Second,
  elsewhere: PlotNumber,
) {
  set_time_limit(120s)
  (place, scar) = (plot_of(to).center, Owner(number, 2).scar.at)
  expect survives(number, place, second, [place, place, scar, scar, plot_of(elsewhere).center])
    or not survives(number, place, second, [])
}
