// Meddles with the shore for several tides, and checks the spec's rules after every tick. The
// checks go by what can be seen from outside, and by their own numbers.
import random
import shading { Vec2, vec2 }
import ../rules/grid { patch_count }
import ../rules/turf { Animal }
import ../rules/water { Water }
import ./fixtures { Notch, PlotNumber, buzz, figaro, floyd, odette, pixie }
import ./owner { Owner, adult_radius }
import ./places { center_of, patch_at }
import ./shore { Shore }
import ./trail { Trail }

type Offset = Int where -8 <= it <= 8

// A splash is aimed from the plot's owner, and a drag from its scar. The last two go anywhere on
// the grid or off it, and `put_down` doesn't lift the owner first.
type Meddling =
  | splash(PlotNumber, Offset, Offset)
  | drag(PlotNumber, Offset, Offset)
  | lift(PlotNumber)
  | slide(Notch)
  | splash_anywhere(u8, u8)
  | put_down(PlotNumber, u8, u8)

// Where a poacher was caught, the way that leads from its charger, and how long it has skidded.
data Shove { from: Vec2, way: Vec2, ticks: Int = 0 }

// `set_height` is what the viewer last asked for. `shoves` has the owners that may skid in the next
// tick, and `full_skids` counts those that have gone all the way.
type Visit {
  shore: Shore = Shore(),
  first_plot: Size = buzz,
  set_height: Int = 500,
  shoves: Map<Size, Shove> = Map(),
  full_skids: Int = 0,
  trails: Map<Size, Trail> = Map(),
}

// Only three plots are meddled with, from `first_plot` on, so the steps often meet the same owner.
fn Visit.owner_for(self, plot: PlotNumber) -> Owner {
  @shore.owners[@first_plot + (plot - @first_plot).floor_mod(3)]
}

fn Visit.meddle(edit self, meddling: Meddling) {
  match meddling {
    :splash(plot, x, y) => @shore.splash(@owner_for(plot).body.at() + vec2(F32(x), F32(y)) * 1.5)
    :drag(plot, x, y) => {
      (number, scar) = (@owner_for(plot).number, @owner_for(plot).scar.at)
      @lift(number)
      @shore.put_down(number, scar + vec2(F32(x) * 6, F32(y) * 4))
    }
    :lift(plot) => @lift(@owner_for(plot).number)
    :slide(notch) => {
      @set_height = notch * 100
      @shore.set_height(notch * 100)
    }
    :splash_anywhere(x, y) => @shore.splash(vec2(F32(x) / 2 - 10, F32(y) / 3 - 10))
    :put_down(plot, x, y) => @shore.put_down(@owner_for(plot).number, vec2(F32(x) / 2, F32(y) / 3))
  }
}

fn Visit.lift(edit self, number: Size) {
  @shore.lift(number)
  _ = @shoves.swap_remove(number)
}

fn Visit.watch(edit self, seconds: Int) {
  for _ in 0..seconds * 20 {
    before = copy @shore
    @shore.step()
    expect_grazing_rule(before, @shore, @set_height)
    expect_homing_rule(before, @shore)
    expect_gardens_kept(before, @shore)
    expect_all_credited(before, @shore)
    expect_reserves_kept(before, @shore)
    @expect_only_the_caught_pushed(before)
    for limpet in @shore.owners {
      expect @trails.get_or_insert(limpet.number, Trail()).add(limpet) <= 5 * 20
    }
  }

  algae = @shore.rock.turf
  expect algae.heights.sum() + algae.eaten.values().sum() == algae.grown
}

fn meal(animal: Animal, before: Shore, after: Shore) -> Int {
  after.rock.turf.eaten_by(animal) - before.rock.turf.eaten_by(animal)
}

fn haul(owner: Int, before: Shore, after: Shore) -> Int {
  after.rock.turf.poached_by(owner) - before.rock.turf.poached_by(owner)
}

// A patch gets shorter only if its owner trims it, or a wanderer or some other hungry owner scrapes
// it. Whichever it is, that animal is close by, and is credited.
fn expect_grazing_rule(before: Shore, after: Shore, set_height: Int) {
  expect after.rock.turf.set_height == set_height
  heights_before = before.rock.turf.heights
  for patch, height in after.rock.turf.heights {
    if height >= heights_before[patch] { continue }
    (lost, place) = (heights_before[patch] - height, center_of(patch))
    is_trimmed = height >= set_height
      and after.owners.any(
        limpet => before.rock.turf.owners[patch] == limpet.number
          and limpet.body.distance_to(place) < 4
          and meal(:owner(limpet.number), before, after) >= lost
      )
    is_scraped = height < 10
      and before.wanderers.any(
        limpet => limpet.body.distance_to(place) < 1.3
          and meal(:wanderer(limpet.number), before, after) >= min(lost, set_height)
      )
    is_poached = height < 10
      and before.owners.any(
        limpet => limpet.reserve.is_hungry
          and before.rock.turf.owners[patch] != limpet.number
          and limpet.body.distance_to(place) < 2.6
          and haul(limpet.number, before, after) >= min(lost, set_height)
      )
    expect is_trimmed or is_scraped or is_poached
  }
}

// The least and the most that the driest patch on the way could have. They differ where the
// straight line grazes a patch, since a crawl in whole steps may or may not set foot on that.
fn water_between(from: Vec2, to: Vec2, sea: Water) -> (Int, Int) {
  at_ends = min(sea.lasts(patch_at(from)), sea.lasts(patch_at(to)))
  steps = ((to - from).length() * 10).ceil()
  slack = 0.052 + steps * 0.0003
  var least = at_ends, most = at_ends
  for step in 0..steps.to_int_clamped() {
    at = from.mix(to, (F32(step) + 0.5) / steps)
    var wettest = 0
    for corner in [vec2(-1, -1), vec2(1, -1), vec2(-1, 1), vec2(1, 1)] {
      lasts = sea.lasts(patch_at(at + corner * slack))
      (least, wettest) = (min(least, lasts), max(wettest, lasts))
    }

    most = min(most, wettest)
  }

  (least, most)
}

fn expect_homing_rule(before: Shore, after: Shore) {
  for plot, was in before.owners {
    if not was.is_present() { continue }
    now = after.owners[plot]
    expect now.scar == was.scar

    straight_trip = was.body.distance_to(was.scar.at) * 10
    (least_water, most_water) = water_between(was.body.at(), was.scar.at, before.rock.water)
    if was.outing.is_returning() or F32(most_water) <= straight_trip + 20 {
      expect now.body.at() == now.scar.at
        or (now.outing.is_returning() and now.body.distance_to(now.scar.at) * 10 < straight_trip)
    } else if F32(least_water) > straight_trip * 1.09 + 21 {
      expect not now.outing.is_returning()

      // It's at work, too, unless it's on its scar with under four seconds of water.
      expect now.activity is :eating | :poaching | :skidding | :patrolling | :shoving | :starved
        or (was.outing.is_home() and most_water < 80)
    }
  }
}

fn expect_gardens_kept(before: Shore, after: Shore) {
  if after.rock.turf.owners == before.rock.turf.owners { return }
  for patch in 0..patch_count {
    (was, now) = (before.rock.turf.owners[patch], after.rock.turf.owners[patch])
    if now == was { continue }
    if was is some(loser) { expect before.find_owner(loser)?.ticks_absent == 120 * 20 }
    if now is some(taker) {
      expect after.owners.any(
        limpet => limpet.number == taker and limpet.body.distance_to(center_of(patch)) < 4
      )
    }
  }
}

// What has gone was credited, and to animals that were on the rock.
fn expect_all_credited(before: Shore, after: Shore) {
  owners_ate = before.owners.sum(limpet => if limpet.is_present() {
    meal(:owner(limpet.number), before, after)
  } else {
    0
  })

  wanderers_ate = before.wanderers.sum(limpet => meal(:wanderer(limpet.number), before, after))
  grown = after.rock.turf.grown - before.rock.turf.grown
  expect owners_ate + wanderers_ate
    == before.rock.turf.heights.sum() + grown - after.rock.turf.heights.sum()
}

fn expect_reserves_kept(before: Shore, after: Shore) {
  for plot, was in before.owners {
    now = after.owners[plot]
    if now.number != was.number { continue }
    eaten = meal(:owner(was.number), before, after)
    burned = if not was.is_present() or now.activity == :dried_out {
      0
    } else if was.body.radius < adult_radius(was.number) {
      120 / 20
    } else {
      360 / 20
    }

    left = now.reserve.amount
    expect left == (was.reserve.amount + eaten - burned).clamp(0, 60_000)
    expect (now.activity == :starved) == (left == 0)
    expect now.reserve.is_hungry == (left < 30_000 or (was.reserve.is_hungry and left < 45_000))
    expect haul(was.number, before, after) == 0
      or (was.reserve.is_hungry and haul(was.number, before, after) == eaten)
  }
}

// No owner outruns one that's hurrying home, except in an unbroken skid that begins with a catch.
fn Visit.expect_only_the_caught_pushed(edit self, before: Shore) {
  for plot, was in before.owners {
    if not was.is_present() { continue }
    now = @shore.owners[plot]
    is_fast = now.body.distance_to(was.body.at()) >= 0.102
    shove = @shoves.swap_remove(was.number)
    if is_fast or now.activity == :skidding {
      going = shove else panic("owner {was.number} was pushed without having just been caught")
      expect now.activity is :skidding | :starved
      expect_skid(going, was, before, @shore)
      if going.ticks == 19 {
        @full_skids += 1
      } else {
        @shoves[was.number] = Shove { ..going, ticks: going.ticks + 1 }
      }
    }

    if now.got_caught_in != was.got_caught_in {
      charger = @shore.owners.first_where(
        other => other.quarry == now.number and other.body.touches(now.body)
      ) else panic("nobody caught owner {now.number}")
      expect now.activity == :poaching
      way = (now.body.at() - charger.body.at()).normalize_or_zero()
      @shoves[now.number] = Shove { from: now.body.at(), way }
    }
  }
}

fn expect_skid(shove: Shove, was: Owner, before: Shore, after: Shore) {
  now = after.owners[was.number % 15]
  slid = now.body.at() - shove.from
  expect slid.length() <= 4 and slid.cross(shove.way).abs() < 0.002
  expect (now.body.at() - was.body.at()).dot(shove.way) > 0
  expect after.rock.has_turf(patch_at(now.body.at()))
  expect before.rock.water.lasts(patch_at(now.body.at())) > 0

  expect meal(:owner(was.number), before, after) == 0
  expect after.rock.garden(was.number) == before.rock.garden(was.number)
  expect now.evictions == was.evictions and now.quarry is none
  expect now.spent == was.spent or now.spent.eating + now.spent.guarding + now.spent.homing == 0
}

test "in 13 tides at 0.9 mm, owners only skid in the second after a catch, and eat nothing then" {
  set_time_limit(240s)
  var visit = Visit { shore: Shore.established() }
  visit.meddle(:slide(9))
  while visit.shore.rock.water.tide.number < 16 { visit.watch(1) }
  expect visit.full_skids >= 20
}

test "the rules hold through a death, a lapse, a late return and an heir" {
  set_time_limit(120s)
  var visit = Visit {}
  visit.meddle(:drag(buzz, 8, 0))
  visit.meddle(:lift(odette))
  visit.watch(30)
  visit.meddle(:slide(9))
  visit.meddle(:splash(floyd, 5, 0))
  visit.watch(65)
  visit.meddle(:slide(1))
  visit.watch(40)
  visit.meddle(:drag(odette, 0, 0))
  visit.watch(30)
  visit.meddle(:slide(7))
  visit.watch(100)
  expect visit.shore.take_news()
    == [:dried_out(buzz), :garden_lapsed(odette), :garden_lapsed(buzz), :succeeded(buzz, 21)]
  expect visit.shore.rock.garden_size(odette) > 0 and visit.shore.rock.garden_size(21) > 0
}

test "whatever the viewer does for three tides, the rules hold at every tick" (
  meddlings: [Meddling; 16],
) {
  set_time_limit(600s)
  var visit = Visit {}

  // This neighbor is never put back, so that every run has a lapse and an heir.
  visit.shore.lift(pixie)
  for meddling in meddlings {
    visit.meddle(meddling)
    visit.watch(12)
  }

  expect visit.shore.rock.water.tide.number == 3 and visit.shore.rock.garden_size(27) > 0
}

test "whatever the viewer does in quick succession, the rules hold, and no patch is lost" (
  meddlings: [Meddling; 12],
) {
  set_time_limit(600s)
  var visit = Visit { first_plot: figaro }
  for meddling in meddlings {
    visit.meddle(meddling)
    before = copy visit.shore.rock.turf.owners
    visit.watch(4)
    after = visit.shore.rock.turf.owners
    for patch, holder in before { expect holder is none or after[patch] == holder }
  }
}

test "whatever the viewer does among hungry owners, the rules hold at every tick" {
  set_time_limit(240s)
  var visit = Visit { shore: Shore.established() }, dice = random.new(each(1, 2, 3, 4))
  visit.meddle(:slide(9))
  for _ in 0..130 {
    (plot, x, y) = (6 + dice.below(3), dice.below(17) - 8, dice.below(17) - 8)
    visit.meddle(match dice.below(24) {
      0 => :lift(plot)
      1..=3 => :drag(plot, x / 2, y / 2)
      4 => :slide(7 + dice.below(3))
      else => :splash(plot, x, y)
    })

    visit.watch(3)
  }

  expect visit.shore.owners.count(limpet => visit.shore.rock.turf.poached_by(limpet.number) > 0)
    >= 8
  expect visit.full_skids > 0
}
