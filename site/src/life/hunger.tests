// Follows the owners' reserves on the shore that a visitor finds.
import ../rules/turf { Animal, Height }
import ./fixtures {
  bob, buzz, floyd, odette, one_tick, pearl, run_for, run_until, run_until_tide, shore_after,
}
import ./places { patch_at }
import ./shore { Shore }
import ./wanderer { Wanderer }

fn hungry(shore: Shore) -> List<Size> {
  shore.owners.filter(limpet => limpet.reserve.is_hungry).map(limpet => limpet.number)
}

test "when the page opens, the owners have lived on their reserves for three tides" {
  expect Shore().owners.all(limpet => limpet.reserve.amount == 60_000)
  shore = Shore.established()
  expect [pearl, buzz, odette, bob].map(plot => shore.owners[plot].reserve.amount / 1000)
    == [48, 35, 35, 51]
  expect hungry(shore).is_empty()
}

test "left alone, Floyd is the first to turn hungry, after 218.3 s" {
  var shore = shore_after(218s)
  expect run_until(edit shore, now => not hungry(now).is_empty()) == 6
  expect hungry(shore) == [floyd] and shore.rock.water.tide.number + 1 == 7
}

test "Floyd poaches in the tide in which he turns hungry, and is home before his scar dries" {
  var shore = Shore.established()
  run_until(edit shore, now => now.owners[floyd].reserve.is_hungry)
  shore.step()
  expect shore.owners[floyd].activity == :poaching

  var scraped = 0
  while shore.rock.water.lasts(shore.owners[floyd].outing.home.patch()) > 0 {
    (haul, bites_before) = (shore.rock.turf.poached_by(floyd), shore.rock.bites.count)
    shore.step()
    if shore.rock.turf.poached_by(floyd) == haul { continue }
    at = shore.owners[floyd].body.at()
    expect shore.rock.bites.since(bites_before)
      .any(bite => bite.kind == :poach and (bite.from.mix(bite.to, 0.5) - at).length() < 0.01)
    if shore.rock.owner_at(at) != floyd {
      expect shore.rock.turf.heights[patch_at(at)] < 10
      scraped += 1
    }
  }

  expect scraped >= 5 and shore.owners[floyd].outing.is_home()
}

test "at 0.9 mm, Odette is the first to turn hungry, after 16.15 s" {
  var shore = Shore.established()
  shore.set_height(900)
  expect run_until(edit shore, now => not hungry(now).is_empty()) == 323
  expect hungry(shore) == [odette] and shore.owners[odette].reserve.amount / 1000 == 29
}

// Gives an owner its next turn on a copy of the rock, so that whatever is cut there is its doing.
// Checks how that's cut and credited, and returns how much of it was the owner's own.
fn check_turn(shore: Shore, plot: Size, set_height: Int) -> Int {
  var (limpet, ground) = (copy shore.owners[plot], copy shore.rock)
  var nobody = List<Wanderer>(), trimmed = 0, poached = 0
  limpet.step(edit ground, edit nobody)
  for patch, was in shore.rock.turf.heights {
    left = ground.turf.heights[patch]
    if left == was { continue }
    if ground.turf.owners[patch] == limpet.number {
      expect left == set_height
      trimmed += was - left
    } else {
      expect left == 0
      poached += was
    }
  }

  (before, eater) = (shore.rock.turf, Animal.owner(limpet.number))
  expect ground.turf.poached_by(limpet.number) == before.poached_by(limpet.number) + poached
  expect ground.turf.eaten_by(eater) == before.eaten_by(eater) + trimmed + poached
  trimmed
}

test "Odette poaches until she has 45 mg, and cuts none of her own garden below 0.9 mm" {
  set_time_limit(120s)
  var shore = Shore.established(), trimmed = 0
  shore.set_height(900)
  run_until(edit shore, now => now.owners[odette].reserve.is_hungry)
  while shore.owners[odette].reserve.amount < 45_000 {
    expect shore.owners[odette].reserve.is_hungry and shore.rock.water.tide.number < 8
    expect shore.rock.water.tide.number == 3 or shore.rock.turf.poached_by(odette) > 0
    trimmed += check_turn(shore, odette, 900)
    shore.step()
  }

  expect not shore.owners[odette].reserve.is_hungry
  haul = shore.rock.turf.poached_by(odette)
  run_until(edit shore, now => now.rock.owner_at(now.owners[odette].body.at()) == odette)
  expect shore.rock.turf.poached_by(odette) == haul

  while shore.rock.water.tide.number < 9 {
    trimmed += check_turn(shore, odette, 900)
    shore.step()
  }

  expect trimmed > 0
}

test "in ten tides at 0.9 mm, each poacher that's caught goes back, and stops until the next tide" {
  set_time_limit(120s)
  var shore = Shore.established(), catches = 0, relapses = 0
  shore.set_height(900)

  // For each owner that has been caught: the tide and the tick, and what it had poached by then.
  var caught = Map<Size, (Size, Size, Int)>(), on_way_back = Set<Size>()
  while shore.rock.water.tide.number < 13 {
    (before, tide, tick) = (copy shore.owners, shore.rock.water.tide.number, shore.rock.water.now)
    shore.step()
    for plot, limpet in shore.owners {
      if limpet.number != before[plot].number or not limpet.is_alive() { continue }
      expect limpet.body.distance_to(before[plot].body.at()) < 0.102
        or (caught.get(limpet.number) is some((_, since, _)) and tick - since <= 20)
      haul = shore.rock.turf.poached_by(limpet.number)
      if caught.get(limpet.number) is some((then, since, had)) {
        expect tide > then or (haul == had and limpet.activity != :poaching)
        if tide == then + 1 and haul > had { relapses += 1 }
        if shore.rock.owner_at(limpet.body.at()) == limpet.number or limpet.outing.is_home() {
          _ = on_way_back.swap_remove(limpet.number)
        }

        expect tick - since < 20 * 20 or not on_way_back.has(limpet.number)
      }
    }

    for plot, charger in shore.owners {
      poacher = shore.owners[(charger.quarry else continue) % 15]
      was = before[poacher.number % 15]
      expect was.activity == :poaching and shore.rock.owner_at(was.body.at()) == charger.number
      is_caught = poacher.activity == :poaching
        and poacher.reserve.is_hungry
        and charger.body.distance_to(poacher.body.at()) < charger.body.radius + poacher.body.radius
      expect charger.activity == :shoving
      expect charger.evictions == before[plot].evictions + (if is_caught { 1 } else { 0 })
      expect (poacher.got_caught_in == tide) == is_caught
      if is_caught {
        caught[poacher.number] = (tide, tick, shore.rock.turf.poached_by(poacher.number))
        on_way_back.add(poacher.number)
        catches += 1
      }
    }
  }

  expect catches >= 1 and relapses >= 1
}

test "a fed owner that's put down in a neighbor's garden crawls through it in peace" {
  var shore = shore_after(10s)
  shore.lift(pearl)
  shore.put_down(pearl, shore.owners[buzz].body.at())
  expect shore.rock.owner_at(shore.owners[pearl].body.at()) == buzz
  while shore.rock.owner_at(shore.owners[pearl].body.at()) != pearl {
    shore.step()
    expect shore.owners[buzz].quarry is none and shore.rock.turf.poached_by(pearl) == 0
  }
}

test "a lifted owner burns nothing, and its heir starts full and burns a third as fast" {
  var shore = Shore.established()
  kept = shore.owners[pearl].reserve
  shore.lift(pearl)
  run_for(edit shore, 120s)
  expect shore.owners[pearl].reserve == kept

  // June takes her first turn in the tick in which she settles.
  run_until(edit shore, now => now.owners[pearl].number == 20)
  expect shore.owners[pearl].reserve.amount == 60_000 - 6
  run_for(edit shore, one_tick * 199)
  expect shore.rock.turf.eaten_by(:owner(20)) == 0
  expect shore.owners[pearl].reserve.amount == 58_800
}

test "Buzz starves if he's only on the rock while his scar is dry, and Kip takes his plot" {
  set_time_limit(120s)
  var shore = Shore.established(), on_rock = 0, fed = 0
  scar = shore.owners[buzz].scar.at
  while shore.owners[buzz].is_alive() {
    if shore.rock.water.lasts(patch_at(scar)) > 0 {
      shore.lift(buzz)
    } else {
      shore.put_down(buzz, scar)
      on_rock += 1
      if not shore.owners[buzz].reserve.is_hungry { fed += 1 }
    }

    shore.step()
  }

  // That's 14.45 and 97.75 seconds.
  expect (fed, on_rock) == (289, 1955)
  shore.lift(buzz)
  expect shore.owners[buzz].activity == :starved and shore.owner_under(scar) is none

  expect run_until(edit shore, now => now.rock.garden_size(buzz) == 0) == 120 * 20 + 1
  expect shore.owners[buzz].body.at() == scar
  run_until(edit shore, now => now.owners[buzz].number != buzz)
  expect shore.take_news() == [:starved(buzz), :garden_lapsed(buzz), :succeeded(buzz, 21)]
  expect shore.rock.turf.eaten_by(:owner(buzz)) / 1000 == 58
  expect shore.rock.turf.poached_by(buzz) == 0
}

test "over 40 tides, a set height of 0.9 mm brings far more poaching and ruin than 0.3 mm" {
  set_time_limit(600s)
  ((low_haul, low_ruins), (high_haul, high_ruins)) = (forty_tides(300), forty_tides(900))
  expect high_haul >= 5 * low_haul and high_haul > 0
  expect low_ruins < 30 and high_ruins >= 2 * 30
}

// Returns all that's poached, and the ruined gardens at the last 30 low waters, added up.
fn forty_tides(set_height: Height) -> (Int, Int) {
  var shore = Shore.established(), ruins = 0
  shore.set_height(set_height)
  for tide in 0..40 {
    run_until_tide(edit shore, 4 + tide)
    if tide < 10 { continue }
    ruins += shore.owners.count(limpet => {
      garden = shore.rock.garden(limpet.number)
      3 * garden.count(patch => shore.rock.turf.heights[patch] < 150) > garden.size
    })
  }

  (List.filled_by(1000, number => shore.rock.turf.poached_by(number)).sum(), ruins)
}
