// Owners live on their reserves and their moisture, and die when either runs out.
import ./fixtures {
  bob, buzz, floyd, marcel, odette, one_tick, pearl, run_for, run_until, shore_after,
}
import ./shore { Shore }

fn hungry(shore: Shore) -> List<Size> {
  shore.owners.filter(limpet => limpet.reserve.is_hungry).map(limpet => limpet.number)
}

test "when the page opens, the owners have lived on their reserves for three tides" {
  expect Shore().owners.all(limpet => limpet.reserve.amount == 60_000)
  shore = Shore.established()
  expect [pearl, buzz, odette, bob].map(plot => shore.owners[plot].reserve.amount / 1000)
    == [48, 35, 35, 51]
  expect hungry(shore).is_empty()
}

test "left alone, Floyd is the first to turn hungry, after 218.3 s" {
  var shore = shore_after(218s)
  expect run_until(edit shore, now => not hungry(now).is_empty()) == 6
  expect hungry(shore) == [floyd] and shore.rock.water.tide.number + 1 == 7
}

test "at 0.9 mm, Odette is the first to turn hungry, after 16.15 s" {
  var shore = Shore.established()
  shore.set_height(900)
  expect run_until(edit shore, now => not hungry(now).is_empty()) == 323
  expect hungry(shore) == [odette] and shore.owners[odette].reserve.amount / 1000 == 29
}

test "a lifted owner burns nothing, and its heir starts full and burns a third as fast" {
  var shore = Shore.established()
  kept = shore.owners[pearl].reserve
  shore.lift(pearl)
  run_for(edit shore, 120s)
  expect shore.owners[pearl].reserve == kept

  // June takes her first turn in the tick in which she settles.
  run_until(edit shore, now => now.owners[pearl].number == 20)
  expect shore.owners[pearl].reserve.amount == 60_000 - 6
  run_for(edit shore, one_tick * 199)
  expect shore.rock.turf.eaten_by(:owner(20)) == 0
  expect shore.owners[pearl].reserve.amount == 58_800
}

test "Buzz starves if he's only on the rock while his scar is dry, and Kip takes his plot" {
  set_time_limit(120s)
  var shore = Shore.established(), on_rock = 0, fed = 0
  scar = shore.owners[buzz].scar.at
  while shore.owners[buzz].is_alive() {
    if shore.rock.water.lasts(patch_at(scar)) > 0 {
      shore.lift(buzz)
    } else {
      shore.put_down(buzz, scar)
      on_rock += 1
      if not shore.owners[buzz].reserve.is_hungry { fed += 1 }
    }

    shore.step()
  }

  // That's 14.45 and 97.75 seconds.
  expect (fed, on_rock) == (289, 1955)
  shore.lift(buzz)
  expect shore.owners[buzz].activity == :starved and shore.owner_under(scar) is none

  expect run_until(edit shore, now => now.rock.garden_size(buzz) == 0) == 120 * 20 + 1
  expect shore.owners[buzz].body.at() == scar
  run_until(edit shore, now => now.owners[buzz].number != buzz)
  expect shore.take_news() == [:starved(buzz), :garden_lapsed(buzz), :succeeded(buzz, 21)]
  expect shore.rock.turf.eaten_by(:owner(buzz)) / 1000 == 58
  expect shore.rock.turf.poached_by(buzz) == 0
}

test "a youngster burns 0.12 mg a second until it's full-grown, and then 0.36" {
  var limpet = Owner(odette, adult_radius(odette) - 99.5 * growth_per_tick), ground = Rock()
  run_alone(edit limpet, edit ground, 5s)
  expect limpet.reserve.amount == 60_000 - 5 * 120
  run_alone(edit limpet, edit ground, 5s)
  expect limpet.reserve.amount == 60_000 - 5 * 120 - 5 * 360
}

test "an owner starves where it is, in the very tick that its reserve runs out" {
  var (limpet, ground) = hungry_in_garden(25s)
  limpet.reserve.step(0, 20_000 - 100 * 18)
  run_alone(edit limpet, edit ground, one_tick * 99)
  expect limpet.activity == :patrolling
  run_alone(edit limpet, edit ground, one_tick)
  expect limpet.activity == :starved and not limpet.outing.is_home()

  at = limpet.body.at()
  ground.sow()
  carry(edit limpet, limpet.scar.at)
  run_alone(edit limpet, edit ground, 5s)
  expect limpet.activity == :starved and limpet.body.at() == at and limpet.reserve.amount == 0
}

test "an owner dies after just 12 seconds on dry rock, and water doesn't bring it back" {
  var limpet = Owner(odette, 2), ground = Rock()
  carry(edit limpet, plot_of(marcel).center)
  run_alone(edit limpet, edit ground, one_tick * 239)
  expect limpet.activity == :homing
  run_alone(edit limpet, edit ground, one_tick)
  expect limpet.activity == :dried_out

  ground.splash(limpet.body.at())
  carry(edit limpet, limpet.body.at())
  run_alone(edit limpet, edit ground, 5s)
  expect limpet.activity == :dried_out and limpet.moisture == 0
}

test "a parched owner holds its moisture on a dry scar, and gets it back in the water" {
  var limpet = Owner(odette, 2), ground = Rock()
  carry(edit limpet, plot_of(marcel).center)
  run_alone(edit limpet, edit ground, one_tick * 201)
  carry(edit limpet, limpet.scar.at)
  run_alone(edit limpet, edit ground, 25s)
  expect limpet.moisture == 39

  carry(edit limpet, each(limpet.scar.at, plot_of(marcel).center))
  ground.splash(limpet.body.at())
  run_alone(edit limpet, edit ground, one_tick * 50)
  expect limpet.moisture == 239
  run_alone(edit limpet, edit ground, one_tick)
  expect limpet.moisture == 240
}

test "an owner that would starve and dry out in the same tick dries out" {
  var (limpet, ground) = hungry_in_garden(0s)
  limpet.reserve.step(0, 20_000 - 240 * 18)
  carry(edit limpet, plot_of(marcel).center)
  run_alone(edit limpet, edit ground, 15s)
  expect limpet.activity == :dried_out and limpet.reserve.amount == 18
}
