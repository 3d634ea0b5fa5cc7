// Follows the first catch on the shore that a visitor finds.
import shading { vec2 }
import ../rules/turf { Height }
import ./fixtures { figaro, floyd, odette, one_tick, run_for, shore_after, sweeney }
import ./shore { Shore }

// The shore just after the tick of its first catch, which has to come after this many ticks.
fn first_catch(set_height: Height, ticks: Int) -> Shore {
  var shore = shore_after(one_tick * (ticks - 1), set_height: set_height)
  expect shore.owners.all(limpet => limpet.got_caught_in is none)
  evictions = shore.owners.map(limpet => limpet.evictions)
  shore.step()
  charger =
    shore.owners.first_where(limpet => limpet.last_catch_made is not none) else panic("no catch")
  expect charger.evictions == evictions[charger.number] + 1
  shore
}

// That's after 222.65 seconds.
fn floyd_caught() -> Shore { first_catch(500, 4453) }

// That's after 23.3 seconds.
fn odette_caught() -> Shore { first_catch(900, 466) }

fn is_at(shore: Shore, plot: Size, place: Vec2) -> Bool {
  shore.owners[plot].body.distance_to(place) < 0.1
}

test "Odette sends Floyd spinning onto the open rock, and he crawls into his own garden" {
  var shore = floyd_caught()
  caught = copy shore.owners[floyd]
  expect shore.rock.water.tide.number + 1 == 7 and is_at(shore, floyd, vec2(55.7, 28.5))
  expect shore.owners[odette].quarry == floyd and shore.owners[odette].evictions == 7

  var strides = List<F32>(), spin: F32 = 0
  for _ in 0..20 {
    shore.step()
    (was, now) = (shore.owners[floyd].body.last_pose, shore.owners[floyd].body.pose)
    expect shore.owners[floyd].activity == :skidding
    strides.push((now.at - was.at).length())
    spin += was.heading.cross(now.heading).atan2(was.heading.dot(now.heading))
    expect shore.owners[odette].body.distance_to(shore.owners[odette].body.last_pose.at) < 0.102
  }

  expect strides[..10].sum() > 2 * strides[10..].sum() and spin > 6
  expect is_at(shore, floyd, vec2(59.6, 28)) and shore.rock.owner_at(vec2(59.6, 28)) is none
  expect shore.rock.turf.eaten_by(:owner(floyd)) / 1000 == 132
  expect shore.rock.turf.poached_by(floyd) / 1000 == 11
  expect shore.owners[floyd].reserve.amount == caught.reserve.amount - 360
  expect shore.owners[floyd].spent == caught.spent and shore.owners[odette].evictions == 7

  while shore.rock.owner_at(shore.owners[floyd].body.at()) != floyd {
    shore.step()
    expect shore.owners[floyd].activity is :eating | :patrolling | :shoving
  }
}

test "at 0.9 mm, Odette's skid ends in Sweeney's garden, and he lets her be for that tide" {
  var shore = odette_caught()
  tide = shore.rock.water.tide.number
  expect is_at(shore, odette, vec2(51.1, 16.7))
  expect shore.owners[sweeney].quarry == odette and shore.owners[sweeney].evictions == 8

  var ticks = 0
  while shore.rock.water.tide.number == tide {
    shore.step()
    ticks += 1
    expect shore.owners[sweeney].quarry != odette
      and shore.rock.turf.poached_by(odette) / 1000 == 13
    expect (shore.owners[odette].activity == :skidding) == (ticks <= 20)
    if ticks == 20 {
      expect is_at(shore, odette, vec2(49.7, 20.4))
      expect shore.rock.owner_at(shore.owners[odette].body.at()) == sweeney
    }
  }
}

test "lifting Floyd ends his skid, even before it has begun, and doesn't undo the catch" {
  var shore = floyd_caught()
  (scar, haul) = (shore.owners[floyd].scar.at, shore.rock.turf.poached_by(floyd))
  run_for(edit shore, one_tick * each(0, 5))
  shore.lift(floyd)
  shore.put_down(floyd, scar)
  expect shore.owners[floyd].body.at() == scar

  while shore.rock.water.tide.number + 1 == 7 {
    shore.step()
    limpet = shore.owners[floyd]
    expect limpet.activity is not :skidding | :poaching
    expect limpet.body.distance_to(limpet.body.last_pose.at) < 0.102
  }

  expect shore.rock.turf.poached_by(floyd) == haul
}

test "a skid slides past an owner that's in the way, and neither is turned aside" {
  var alone = floyd_caught()
  alone.lift(figaro)
  alone.put_down(figaro, vec2(58, 28.2))
  var (crossed, unmet) = (copy alone, copy alone)
  alone.lift(figaro)
  unmet.lift(floyd)

  run_for(edit crossed, one_tick * 5)
  expect crossed.owners[figaro].body.distance_to(crossed.owners[floyd].body.at()) < 1
  run_for(edit crossed, one_tick * 15)
  run_for(edit alone, 1s)
  run_for(edit unmet, 1s)
  expect crossed.owners[floyd].body.at() == alone.owners[floyd].body.at()
  expect crossed.owners[figaro].body.at() == unmet.owners[figaro].body.at()
}
