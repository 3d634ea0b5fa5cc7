// Hungry owners find algae outside their gardens, and scrape it bare.
import shading { vec2 }
import ../rules/turf { Animal, Height }
import ./fixtures { floyd, odette, one_tick, run_until, run_until_tide }
import ./shore { Shore }

test "a hungry owner poaches algae of 0.3 mm or more, within 12 patches and outside its garden" {
  var (limpet, ground) = hungry_in_garden(25s)
  (distance, height) = (each(1, 11, 13), each(299, 300))
  patch = patch_at(limpet.scar.at + vec2(F32(distance), 0))
  ground.turf.grow(patch, height)
  if each(false, true) { ground.turf.stake(floyd, patch) }
  owners = copy ground.turf.owners

  run_alone(edit limpet, edit ground, one_tick)
  is_wanted = distance == 11 and height == 300
  expect limpet.activity == (if is_wanted { :poaching } else { :patrolling })
  if not is_wanted { return }

  while limpet.activity == :poaching {
    expect ground.turf.owners == owners and limpet.spent.eating < 160 and limpet.spent.guarding == 0
    run_alone(edit limpet, edit ground, one_tick)
  }

  expect ground.turf.heights[patch] == 0 and ground.turf.poached_by(odette) == 300
  expect limpet.spent.eating > 80
}

test "a poacher makes for the nearest algae, even if that's behind it and there's better ahead" {
  var (limpet, ground) = hungry_in_garden(25s)
  (near, far) =
    (limpet.scar.at - limpet.scar.heading * 9, limpet.scar.at + limpet.scar.heading * 11)
  ground.turf.grow(patch_at(near), 300)
  ground.turf.grow(patch_at(far), 1000)
  run_alone(edit limpet, edit ground, 7s)
  expect ground.turf.heights[patch_at(near)] == 0 and ground.turf.heights[patch_at(far)] == 1000
}

test "a hungry owner only sets out for algae if it has the water to get there and back" {
  var (limpet, ground) = hungry_in_garden(35s)
  patch = patch_at(limpet.scar.at + vec2(10, 0))
  ground.turf.grow(patch, 900)

  // The walk there and the dash home take about 210 ticks, and it turns back with 20 to spare.
  water = each(200, 270)
  while Outing(limpet.outing.home, point_at(center_of(patch))).expected_water(ground.water)
      > water {
    ground.water.step()
  }

  for _ in 0..400 {
    run_alone(edit limpet, edit ground, one_tick)
    ground.water.step()
    expect limpet.moisture == full_moisture and (water == 270 or limpet.activity != :poaching)
  }

  expect ground.turf.poached_by(odette) == (if water == 270 { 900 } else { 0 })
}

test "a poacher clears about as many patches a second as a mower trims" {
  var (poacher, ground) = hungry_in_garden(25s)
  ground.stake_around(7, poacher.plot().center, 12, 9)
  ground.turf.change_set_height(100)
  for patch in patches_near(poacher.plot().center, 30) { ground.turf.grow(patch, 300) }
  var mower = Owner(odette, 2.25), lawn = copy ground

  // By these times, each has got to where it eats.
  run_alone(edit mower, edit lawn, 15s)
  run_alone(edit poacher, edit ground, 5s)

  (trimmed, poached) =
    (lawn.turf.eaten_by(:owner(odette)) / 200, ground.turf.poached_by(odette) / 300)
  run_alone(edit mower, edit lawn, 7s)
  run_alone(edit poacher, edit ground, 7s)
  (mown, cleared) = (
    lawn.turf.eaten_by(:owner(odette)) / 200 - trimmed,
    ground.turf.poached_by(odette) / 300 - poached,
  )
  expect 25 <= mown <= 42 and 25 <= cleared <= 42
}

test "a poacher's strokes cross from side to side, raggedly, and are broader than a wanderer's" {
  var (limpet, ground) = hungry_in_garden(25s)
  for patch in patches_near(limpet.plot().center, 30) { ground.turf.grow(patch, 300) }
  run_alone(edit limpet, edit ground, 10s)
  strokes = ground.bites.since(0).map(bite => bite.to - bite.from)
  expect strokes.size > 20 and ground.bites.since(0).all(bite => bite.kind == :poach)
  for k in 1..strokes.size { expect strokes[k].dot(strokes[k - 1]) < 0 }

  // A wanderer's are just under one patch long.
  lengths = strokes.map(stroke => stroke.length())
  expect lengths.all(length => length > 1.4)
  expect lengths.any(length => length < 1.7) and lengths.any(length => length > 2.2)
}

test "Floyd poaches in the tide in which he turns hungry, and is home before his scar dries" {
  var shore = Shore.established()
  run_until(edit shore, now => now.owners[floyd].reserve.is_hungry)
  shore.step()
  expect shore.owners[floyd].activity == :poaching

  var scraped = 0
  while shore.rock.water.lasts(shore.owners[floyd].outing.home.patch()) > 0 {
    (haul, bites_before) = (shore.rock.turf.poached_by(floyd), shore.rock.bites.count)
    shore.step()
    if shore.rock.turf.poached_by(floyd) == haul { continue }
    at = shore.owners[floyd].body.at()
    expect shore.rock.bites.since(bites_before)
      .any(bite => bite.kind == :poach and (bite.from.mix(bite.to, 0.5) - at).length() < 0.01)
    if shore.rock.owner_at(at) != floyd {
      expect shore.rock.turf.heights[patch_at(at)] < 10
      scraped += 1
    }
  }

  expect scraped >= 5 and shore.owners[floyd].outing.is_home()
}

// Gives an owner its next turn on a copy of the rock, so that whatever is cut there is its doing.
// Checks how that's cut and credited, and returns how much of it was the owner's own.
fn check_turn(shore: Shore, plot: Size, set_height: Int) -> Int {
  var (limpet, ground) = (copy shore.owners[plot], copy shore.rock)
  var nobody = List<Wanderer>(), trimmed = 0, poached = 0
  limpet.step(edit ground, edit nobody)
  for patch, was in shore.rock.turf.heights {
    left = ground.turf.heights[patch]
    if left == was { continue }
    if ground.turf.owners[patch] == limpet.number {
      expect left == set_height
      trimmed += was - left
    } else {
      expect left == 0
      poached += was
    }
  }

  (before, eater) = (shore.rock.turf, Animal.owner(limpet.number))
  expect ground.turf.poached_by(limpet.number) == before.poached_by(limpet.number) + poached
  expect ground.turf.eaten_by(eater) == before.eaten_by(eater) + trimmed + poached
  trimmed
}

test "Odette poaches until she has 45 mg, and cuts none of her own garden below 0.9 mm" {
  set_time_limit(120s)
  var shore = Shore.established(), trimmed = 0
  shore.set_height(900)
  run_until(edit shore, now => now.owners[odette].reserve.is_hungry)
  while shore.owners[odette].reserve.amount < 45_000 {
    expect shore.owners[odette].reserve.is_hungry and shore.rock.water.tide.number < 8
    expect shore.rock.water.tide.number == 3 or shore.rock.turf.poached_by(odette) > 0
    trimmed += check_turn(shore, odette, 900)
    shore.step()
  }

  expect not shore.owners[odette].reserve.is_hungry
  haul = shore.rock.turf.poached_by(odette)
  run_until(edit shore, now => now.rock.owner_at(now.owners[odette].body.at()) == odette)
  expect shore.rock.turf.poached_by(odette) == haul

  while shore.rock.water.tide.number < 9 {
    trimmed += check_turn(shore, odette, 900)
    shore.step()
  }

  expect trimmed > 0
}

test "over 40 tides, a set height of 0.9 mm brings far more poaching and ruin than 0.3 mm" {
  set_time_limit(600s)
  ((low_haul, low_ruins), (high_haul, high_ruins)) = (forty_tides(300), forty_tides(900))
  expect high_haul >= 5 * low_haul and high_haul > 0
  expect low_ruins < 30 and high_ruins >= 2 * 30
}

// Returns all that's poached, and the ruined gardens at the last 30 low waters, added up.
fn forty_tides(set_height: Height) -> (Int, Int) {
  var shore = Shore.established(), ruins = 0
  shore.set_height(set_height)
  for tide in 0..40 {
    run_until_tide(edit shore, 4 + tide)
    if tide < 10 { continue }
    ruins += shore.owners.count(limpet => {
      garden = shore.rock.garden(limpet.number)
      3 * garden.count(patch => shore.rock.turf.heights[patch] < 150) > garden.size
    })
  }

  (List.filled_by(1000, number => shore.rock.turf.poached_by(number)).sum(), ruins)
}
