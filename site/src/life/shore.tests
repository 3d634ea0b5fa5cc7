import ./fixtures { buzz, mabel, marcel, odette, pixie, run_for, run_until_tide }

test "left alone, every owner eats at each tide, guards unless it's hungry, and is never out dry" {
  set_time_limit(120s)
  var shore = Shore()
  for tide in 0..24 {
    before = copy shore.rock.turf
    var hungry = Set<Int>()
    while shore.rock.water.tide.number == tide {
      shore.step()
      for limpet in shore.owners {
        expect limpet.outing.is_home() or shore.rock.water.lasts(limpet.outing.home.patch()) > 0
        if limpet.reserve.is_hungry { hungry.add(limpet.number) }
        expect limpet.moisture == owner.full_moisture
        expect limpet.body.distance_to(limpet.body.last_pose.at) < 0.102
          or (limpet.activity == :skidding and limpet.got_caught_in == tide)
      }
    }

    for limpet in shore.owners {
      if limpet.activity == :starved { continue }
      expect limpet.spent.tide == tide and (limpet.spent.guarding > 0 or hungry.has(limpet.number))
      expect shore.rock.turf.eaten_by(:owner(limpet.number))
          > before.eaten_by(:owner(limpet.number))
        or (limpet.number == 27 and tide <= 18)
    }
  }

  // Pixie is caught in three tides running, and starves. For her heir's first two tides, her old
  // garden has nothing tall enough to trim.
  expect shore.take_news() == [:starved(pixie), :garden_lapsed(pixie), :succeeded(pixie, 27)]
}

test "at low water, each owner has turned to fit its scar" {
  var shore = Shore()
  run_until_tide(edit shore, 1)
  for limpet in shore.owners {
    expect limpet.body.at() == limpet.scar.at
    expect limpet.body.pose.heading.dot(limpet.scar.heading) > 0.999
  }
}

fn algae_around(shore: Shore, at: Vec2) -> Int {
  places.patches_near(at, 6).sum(patch => shore.rock.turf.heights[patch])
}

test "wanderers ruin a garden whose owner is lifted away" {
  number = each(1, 6, 13)
  var kept = Shore.established()
  var robbed = copy kept
  robbed.lift(number)
  run_for(edit kept, 90s)
  run_for(edit robbed, 90s)
  expect algae_around(robbed, plots[number].center) < algae_around(kept, plots[number].center) / 3
}

test "a missing owner's garden lapses, and a youngster starts a new one" {
  var shore = Shore()
  shore.lift(odette)
  run_for(edit shore, 119s)
  expect shore.rock.owner_at(plots[odette].center) == odette
  run_for(edit shore, 2s)
  expect not shore.rock.turf.owners.has(odette)

  run_for(edit shore, 500s)
  expect shore.find_owner(odette) is none and shore.rock.owner_at(plots[odette].center) == 22
  expect shore.rock.turf.eaten_by(:owner(22)) > 0

  // The youngster's garden can lapse in its turn.
  shore.lift(22)
  run_for(edit shore, 121s)
  expect not shore.rock.turf.owners.has(22)
}

test "news of the same tick comes in the order of the plots, whatever its kind" {
  var shore = Shore()
  for number in [mabel, marcel] { shore.lift(number) }
  run_for(edit shore, 40s)
  shore.lift(buzz)
  run_for(edit shore, 120s)
  _ = shore.take_news()
  shore.step()
  expect shore.take_news() == [:succeeded(mabel, 18), :garden_lapsed(buzz), :succeeded(marcel, 24)]
}

test "an owner that's put back after its garden has lapsed stakes it out again" {
  var shore = Shore()
  shore.lift(odette)
  run_for(edit shore, 130s)
  shore.put_down(odette, shore.owners[odette].scar.at)
  run_for(edit shore, 90s)
  expect shore.rock.turf.owners.count(holder => holder == odette) > 100
}

test "owners work to the last moment, so the average dash home takes over two seconds" {
  var shore = Shore()
  run_until_tide(edit shore, 1)
  expect shore.owners.sum(limpet => limpet.spent.homing) > 15 * 2 * ticks_per_second
}

test "the quilt comes back after every owner has been lifted away" {
  set_time_limit(120s)
  var shore = Shore()
  for number in 0..15 { shore.lift(number) }
  run_until_tide(edit shore, 12)
  for limpet in shore.owners {
    expect limpet.is_present() and shore.rock.garden_size(limpet.number) > 120
  }

  // It stays, and none of the heirs starves.
  run_until_tide(edit shore, 16)
  expect not shore.take_news().any(news => news is :starved(_))
  for limpet in shore.owners {
    expect limpet.is_present()
    expect shore.rock.garden_size(limpet.number) > 120
  }

  expect 20 <= shore.wanderers.size <= 50
}

test "each wanderer that settles has a number of its own, and no credit yet" {
  var shore = Shore(), ever_seen = Set<Int>()

  // That's three times as many as the rock can hold at once.
  while ever_seen.size < 150 {
    expect shore.rock.water.tide.number < 40
    before = shore.wanderers.map(limpet => limpet.number)
    shore.step()
    numbers = shore.wanderers.map(limpet => limpet.number)
    expect Set.of(numbers).size == numbers.size
    for number in numbers.filter(number => not before.has(number)) {
      expect not ever_seen.has(number) and shore.rock.turf.eaten_by(:wanderer(number)) == 0
      ever_seen.add(number)
    }
  }
}
