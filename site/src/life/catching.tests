// Owners charge poachers and catch them, and the poachers skid.
import shading { vec2 }
import ../rules/turf { Height }
import ./fixtures {
  bob, buzz, coral, figaro, floyd, mabel, marcel, odette, one_tick, pearl, run_for, shore_after,
  sweeney,
}
import ./shore { Shore }
import ./terrain

test "an owner charges a poacher in its garden before any meal or wanderer" {
  var (limpet, ground) = in_garden(20s, has_algae: true)
  inward = (limpet.plot().center - limpet.scar.at).normalize_or_zero()
  var others: List<Wanderer> = [Wanderer(0, limpet.scar.at - inward * 3)]
  limpet.routine = Routine { ticks_out: patrol_ticks, ticks_unfed: each(0, overdue_ticks) }
  poachers = [floyd, marcel].map(number => Poacher {
    number,
    at: limpet.scar.at + inward * F32(16 - number),
  })

  for _ in 0..40 {
    limpet.step(edit ground, edit others, poachers)
    expect limpet.activity == :shoving and limpet.quarry == marcel
  }

  expect limpet.body.distance_to(poachers[1].at) < 5 and others[0].mood == :roaming
}

test "an owner notices a poacher just where it would notice a wanderer" {
  var (limpet, ground) = in_garden(20s, has_algae: true)
  limpet.activity = each(Activity.eating, Activity.patrolling)
  var noticed = 0, nobody = List<Wanderer>()
  for patch in patches_near(limpet.scar.at, 14) {
    at = center_of(patch)
    var guard = copy limpet
    guard.step(edit ground, edit nobody, [Poacher { number: floyd, at }])
    expect (guard.quarry == floyd) == (limpet.trespasser([Wanderer(0, at)], ground) == 0)
    if guard.quarry == floyd { noticed += 1 }
  }

  expect noticed > 50
}

test "an owner that's poaching itself lets a poacher be" {
  var (limpet, ground) = hungry_in_garden(25s)
  var nobody = List<Wanderer>()
  has_prospects = each(false, true)
  if has_prospects {
    ground.turf.grow(patch_at(limpet.scar.at + vec2(11, 0)), 300)
  }

  limpet.step(edit ground, edit nobody, [Poacher { number: floyd, at: limpet.plot().center }])
  expect limpet.activity == (if has_prospects { :poaching } else { :shoving })
}

test "a fed owner that's put down in a neighbor's garden crawls through it in peace" {
  var shore = shore_after(10s)
  shore.lift(pearl)
  shore.put_down(pearl, shore.owners[buzz].body.at())
  expect shore.rock.owner_at(shore.owners[pearl].body.at()) == buzz
  while shore.rock.owner_at(shore.owners[pearl].body.at()) != pearl {
    shore.step()
    expect shore.owners[buzz].quarry is none and shore.rock.turf.poached_by(pearl) == 0
  }
}

test "in ten tides at 0.9 mm, each poacher that's caught goes back, and stops until the next tide" {
  set_time_limit(120s)
  var shore = Shore.established(), catches = 0, relapses = 0
  shore.set_height(900)

  // For each owner that has been caught: the tide and the tick, and what it had poached by then.
  var caught = Map<Size, (Size, Size, Int)>(), on_way_back = Set<Size>()
  while shore.rock.water.tide.number < 13 {
    (before, tide, tick) = (copy shore.owners, shore.rock.water.tide.number, shore.rock.water.now)
    shore.step()
    for plot, limpet in shore.owners {
      if limpet.number != before[plot].number or not limpet.is_alive() { continue }
      expect limpet.body.distance_to(before[plot].body.at()) < 0.102
        or (caught.get(limpet.number) is some((_, since, _)) and tick - since <= 20)
      haul = shore.rock.turf.poached_by(limpet.number)
      if caught.get(limpet.number) is some((then, since, had)) {
        expect tide > then or (haul == had and limpet.activity != :poaching)
        if tide == then + 1 and haul > had { relapses += 1 }
        if shore.rock.owner_at(limpet.body.at()) == limpet.number or limpet.outing.is_home() {
          _ = on_way_back.swap_remove(limpet.number)
        }

        expect tick - since < 20 * 20 or not on_way_back.has(limpet.number)
      }
    }

    for plot, charger in shore.owners {
      poacher = shore.owners[(charger.quarry else continue) % 15]
      was = before[poacher.number % 15]
      expect was.activity == :poaching and shore.rock.owner_at(was.body.at()) == charger.number
      is_caught = poacher.activity == :poaching
        and poacher.reserve.is_hungry
        and charger.body.distance_to(poacher.body.at()) < charger.body.radius + poacher.body.radius
      expect charger.activity == :shoving
      expect charger.evictions == before[plot].evictions + (if is_caught { 1 } else { 0 })
      expect (poacher.got_caught_in == tide) == is_caught
      if is_caught {
        caught[poacher.number] = (tide, tick, shore.rock.turf.poached_by(poacher.number))
        on_way_back.add(poacher.number)
        catches += 1
      }
    }
  }

  expect catches >= 1 and relapses >= 1
}

// The shore just after the tick of its first catch, which has to come after this many ticks.
fn first_catch(set_height: Height, ticks: Int) -> Shore {
  var shore = shore_after(one_tick * (ticks - 1), set_height: set_height)
  expect shore.owners.all(limpet => limpet.got_caught_in is none)
  evictions = shore.owners.map(limpet => limpet.evictions)
  shore.step()
  charger =
    shore.owners.first_where(limpet => limpet.last_catch_made is not none) else panic("no catch")
  expect charger.evictions == evictions[charger.number] + 1
  shore
}

// That's after 222.65 seconds.
fn floyd_caught() -> Shore { first_catch(500, 4453) }

// That's after 23.3 seconds.
fn odette_caught() -> Shore { first_catch(900, 466) }

fn is_at(shore: Shore, plot: Size, place: Vec2) -> Bool {
  shore.owners[plot].body.distance_to(place) < 0.1
}

test "Odette sends Floyd spinning onto the open rock, and he crawls into his own garden" {
  var shore = floyd_caught()
  caught = copy shore.owners[floyd]
  expect shore.rock.water.tide.number + 1 == 7 and is_at(shore, floyd, vec2(55.7, 28.5))
  expect shore.owners[odette].quarry == floyd and shore.owners[odette].evictions == 7

  var strides = List<F32>(), spin: F32 = 0
  for _ in 0..20 {
    shore.step()
    (was, now) = (shore.owners[floyd].body.last_pose, shore.owners[floyd].body.pose)
    expect shore.owners[floyd].activity == :skidding
    strides.push((now.at - was.at).length())
    spin += was.heading.cross(now.heading).atan2(was.heading.dot(now.heading))
    expect shore.owners[odette].body.distance_to(shore.owners[odette].body.last_pose.at) < 0.102
  }

  expect strides[..10].sum() > 2 * strides[10..].sum() and spin > 6
  expect is_at(shore, floyd, vec2(59.6, 28)) and shore.rock.owner_at(vec2(59.6, 28)) is none
  expect shore.rock.turf.eaten_by(:owner(floyd)) / 1000 == 132
  expect shore.rock.turf.poached_by(floyd) / 1000 == 11
  expect shore.owners[floyd].reserve.amount == caught.reserve.amount - 360
  expect shore.owners[floyd].spent == caught.spent and shore.owners[odette].evictions == 7

  while shore.rock.owner_at(shore.owners[floyd].body.at()) != floyd {
    shore.step()
    expect shore.owners[floyd].activity is :eating | :patrolling | :shoving
  }
}

test "at 0.9 mm, Odette's skid ends in Sweeney's garden, and he lets her be for that tide" {
  var shore = odette_caught()
  tide = shore.rock.water.tide.number
  expect is_at(shore, odette, vec2(51.1, 16.7))
  expect shore.owners[sweeney].quarry == odette and shore.owners[sweeney].evictions == 8

  var ticks = 0
  while shore.rock.water.tide.number == tide {
    shore.step()
    ticks += 1
    expect shore.owners[sweeney].quarry != odette
      and shore.rock.turf.poached_by(odette) / 1000 == 13
    expect (shore.owners[odette].activity == :skidding) == (ticks <= 20)
    if ticks == 20 {
      expect is_at(shore, odette, vec2(49.7, 20.4))
      expect shore.rock.owner_at(shore.owners[odette].body.at()) == sweeney
    }
  }
}

test "lifting Floyd ends his skid, even before it has begun, and doesn't undo the catch" {
  var shore = floyd_caught()
  (scar, haul) = (shore.owners[floyd].scar.at, shore.rock.turf.poached_by(floyd))
  run_for(edit shore, one_tick * each(0, 5))
  shore.lift(floyd)
  shore.put_down(floyd, scar)
  expect shore.owners[floyd].body.at() == scar

  while shore.rock.water.tide.number + 1 == 7 {
    shore.step()
    limpet = shore.owners[floyd]
    expect limpet.activity is not :skidding | :poaching
    expect limpet.body.distance_to(limpet.body.last_pose.at) < 0.102
  }

  expect shore.rock.turf.poached_by(floyd) == haul
}

test "a skid slides past an owner that's in the way, and neither is turned aside" {
  var alone = floyd_caught()
  alone.lift(figaro)
  alone.put_down(figaro, vec2(58, 28.2))
  var (crossed, unmet) = (copy alone, copy alone)
  alone.lift(figaro)
  unmet.lift(floyd)

  run_for(edit crossed, one_tick * 5)
  expect crossed.owners[figaro].body.distance_to(crossed.owners[floyd].body.at()) < 1
  run_for(edit crossed, one_tick * 15)
  run_for(edit alone, 1s)
  run_for(edit unmet, 1s)
  expect crossed.owners[floyd].body.at() == alone.owners[floyd].body.at()
  expect crossed.owners[figaro].body.at() == unmet.owners[figaro].body.at()
}

// Puts an owner at work at a place, and has it caught there by one that's three patches behind.
fn catch_at(edit limpet: Owner, at: Vec2, way: Vec2, ground: Rock) {
  carry(edit limpet, at)
  limpet.activity = :poaching
  limpet.be_caught(point_at(at - way * 3), ground.water.tide.number)
}

// Runs the owner and the tide until a turn in which it doesn't skid. Returns where the skid got to,
// and how many ticks that took.
fn run_skid(edit limpet: Owner, edit ground: Rock) -> (Vec2, Int) {
  var ticks = 0
  loop {
    at = limpet.body.at()
    run_alone(edit limpet, edit ground, one_tick)
    ground.water.step()
    if limpet.activity != :skidding { return (at, ticks) }
    ticks += 1
  }
}

test "a poacher that's caught two patches from the edge stops on the turf, and goes back" {
  var (limpet, ground) = in_garden(0s, number: each(figaro, mabel, marcel, bob, coral), staked: 3)
  while ground.water.tide.is_rising { ground.water.step() }
  seaward = (limpet.plot().center - terrain.middle).normalize_or_zero()
  var edge = limpet.plot().center
  while ground.has_turf(patch_at(edge)) { edge += seaward * 0.01 }

  catch_at(edit limpet, edge - seaward * 2, seaward, ground)
  (end, _) = run_skid(edit limpet, edit ground)
  expect ground.has_turf(patch_at(end)) and (end - edge).length() < 0.3

  for _ in 0..200 {
    if ground.owner_at(limpet.body.at()) == limpet.number { break }
    run_alone(edit limpet, edit ground, one_tick)
    ground.water.step()
    expect limpet.is_present() and limpet.activity != :skidding
  }

  expect ground.owner_at(limpet.body.at()) == limpet.number
}

test "a skid stops at the edge of a puddle" {
  var limpet = Owner(odette, 2), ground = Rock()
  for patch in patches_near(limpet.scar.at, 6) { ground.water.splash(patch) }
  catch_at(edit limpet, limpet.scar.at + vec2(4, 0), vec2(1, 0), ground)
  (end, _) = run_skid(edit limpet, edit ground)
  expect ground.water.lasts(patch_at(end)) > 0
  expect ground.water.lasts(patch_at(end + vec2(0.4, 0))) == 0
}

test "a skid gives way when it's time to start home, and the owner gets there wet" {
  var (limpet, ground) = hungry_in_garden(35s)
  at = limpet.scar.at + vec2(6, 0)
  (spare, skid_ticks) = each((20, 0), (21, 1), (40, 4), (100, 20))
  while limpet.outing.spare_at(point_at(at), ground.water) > spare { ground.water.step() }

  catch_at(edit limpet, at, vec2(1, 0), ground)
  expect run_skid(edit limpet, edit ground).1 == skid_ticks
  expect limpet.outing.is_returning() == (skid_ticks < 20)
  while not limpet.outing.is_home() {
    expect ground.water.lasts(limpet.outing.at.patch()) > 0 and limpet.activity != :skidding
    run_alone(edit limpet, edit ground, one_tick)
    ground.water.step()
  }
}

test "a skidding owner slides over algae, free turf and trespassers, and touches none of them" {
  var (limpet, ground) = in_garden(20s, staked: 3, has_algae: true)
  limpet.reserve.step(0, 40_000)
  way = direction(F32(each(0..6)))
  catch_at(edit limpet, limpet.plot().center, way, ground)
  var others: List<Wanderer> = [Wanderer(0, limpet.plot().center + way * 2)]
  before = copy ground
  for _ in 0..20 {
    limpet.step(edit ground, edit others, [Poacher { number: floyd, at: limpet.plot().center }])
    expect limpet.activity == :skidding and limpet.quarry is none
  }

  expect ground.turf == before.turf and ground.bites.count == 0
  expect others[0].mood == :roaming and limpet.evictions == 0 and limpet.spent == Timesheet {}
}

test "an owner that starves in a skid stops there" {
  var (limpet, ground) = hungry_in_garden(25s)
  limpet.reserve.step(0, 20_000 - 5 * 18)
  catch_at(edit limpet, limpet.scar.at, vec2(1, 0), ground)
  run_alone(edit limpet, edit ground, one_tick * 5)
  pose = limpet.body.pose
  expect limpet.activity == :starved and limpet.body.distance_to(limpet.scar.at) > 1
  run_alone(edit limpet, edit ground, 1s)
  expect limpet.body.pose == pose and limpet.skid is none
}
