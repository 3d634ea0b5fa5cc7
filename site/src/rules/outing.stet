// Where an owner is, and when it has to start home. The owner only proposes each step, and this
// module decides whether there's water enough to take it.
import ./grid { Patch, Point, squared }
import ./tide { ticks_per_second }
import ./water { Water }

// How far a hurrying owner crawls in one tick.
pub const stride = 100

// The water "only just" covers a trip when there's no more than this to spare.
pub const margin = ticks_per_second

// While an owner is on its way home, `arrives_in` counts down the ticks that are left.
pub type Outing { pub readonly home: Point, pub readonly at: Point, arrives_in: Size = 0 }
  claim @arrives_in == 0 or is_within(@at, @home, @arrives_in * stride)

spec fn is_within(a: Point, b: Point, reach: Int) -> Bool {
  -reach <= a.x - b.x <= reach and -reach <= a.y - b.y <= reach
}

// Whether this many ticks are enough to hurry along the straight line from `a` to `b`.
spec fn is_enough(ticks: Int, a: Point, b: Point) -> Bool {
  ticks >= 0 and squared(ticks * stride) >= squared(a.x - b.x) + squared(a.y - b.y)
}

// Whether they're more than that line needs, by over 9% and a tick.
spec fn is_ample(ticks: Int, a: Point, b: Point) -> Bool {
  ticks > 1
    and squared(100 * (ticks - 1) * stride)
      > squared(109) * (squared(a.x - b.x) + squared(a.y - b.y))
}

pub fn Outing.new(home: Point, at: Point) -> Outing { Outing { home, at } }

pub fn Outing.is_home(self) -> Bool { @at == @home and @arrives_in == 0 }

pub fn Outing.is_returning(self) -> Bool { @arrives_in > 0 }

// How many ticks it takes to hurry home from here.
pub fn Outing.trip(self) -> Int {
  // The estimate is never less than the crawl needs.
  claim is_within(@at, @home, result * stride)
  claim (result == 0) == @is_home()

  // Until it sets off, and the countdown takes over, that's close to the straight line's time.
  claim if not @is_returning() {
    is_enough(result, @at, @home) and not is_ample(result, @at, @home)
  }

  if @is_returning() { @arrives_in } else { ticks_between(@at, @home) }
}

// The longer side plus 5/12 of the shorter is at most 9% over the true distance.
fn ticks_between(a: Point, b: Point) -> Size {
  claim is_enough(result, a, b)
  claim not is_ample(result, a, b)

  (across, down) = ((a.x - b.x).abs(), (a.y - b.y).abs())
  (long, short) = (max(across, down), min(across, down))
  ticks = (12 * long + 5 * short).ceil_div(12 * stride)
  prove squared(long) + squared(short) == squared(a.x - b.x) + squared(a.y - b.y)
  proof is_near_the_diagonal(long, short, ticks)
  ticks
}

proof fn is_near_the_diagonal(long: Int, short: Int, ticks: Int) {
  require 0 <= short <= long
  require 12 * (ticks - 1) * stride < 12 * long + 5 * short <= 12 * ticks * stride
  claim squared(ticks * stride) >= squared(long) + squared(short)
  claim ticks <= 1
    or squared(100 * (ticks - 1) * stride) <= squared(109) * (squared(long) + squared(short))

  // The estimate is from 12/12 to 13/12 of the diagonal.
  prove squared(12 * long + 5 * short) >= 144 * (squared(long) + squared(short))
  prove squared(12 * long + 5 * short) + squared(5 * long - 12 * short)
    == 169 * (squared(long) + squared(short))
}

// Where one tick of hurrying home would leave it.
pub fn Outing.nearer(self) -> Outing {
  claim result.home == @home and result.trip() == max(@trip() - 1, 0)
  claim (result.is_returning() or result.is_home()) and is_within(result.at, @at, stride)

  if @is_home() { return self }
  ticks = @trip()
  at = Point { x: approach(@at.x, @home.x, ticks), y: approach(@at.y, @home.y, ticks) }
  Outing { home: @home, at, arrives_in: ticks - 1 }
}

// Whether it would stand on this patch, now or later, if it hurried home from here.
spec fn Outing.crosses(self, patch: Patch) -> Bool {
  decreases @trip()

  @at.patch() == patch or (not @is_home() and @nearer().crosses(patch))
}

// Whether all of the way home has at least this many ticks of water.
pub spec fn Outing.has_water_for(self, ticks: Int, water: Water) -> Bool {
  every patch: Patch {
    if @crosses(patch) { water.lasts(patch) >= ticks }
  }
}

// An owner counts on the water at whichever patch of its way home will dry first.
pub fn Outing.expected_water(self, water: Water) -> Int {
  claim @has_water_for(result, water)
  claim any patch: Patch { @crosses(patch) and water.lasts(patch) == result }
  claim result <= water.lasts(@at.patch()) and result <= water.lasts(@home.patch())

  var rest = self, driest = @at.patch()
  while not rest.is_home() {
    decreases rest.trip()
    invariant water.lasts(driest) <= water.lasts(rest.at.patch())
    invariant every patch: Patch {
      if rest.crosses(patch) { @crosses(patch) }
    }

    invariant every patch: Patch {
      if @crosses(patch) {
        rest.crosses(patch) or water.lasts(patch) >= water.lasts(driest)
      }
    }

    rest = rest.nearer()
    if water.lasts(rest.at.patch()) < water.lasts(driest) { driest = rest.at.patch() }
  }

  water.lasts(driest)
}

// How much of that water would be left over, if it started home from `place` now.
pub fn Outing.spare_at(self, place: Point, water: Water) -> Int {
  spec set_aside = Outing(@home, place).expected_water(water) - result
  claim is_enough(set_aside, place, @home) and not is_ample(set_aside, place, @home)

  there = Outing(@home, place)
  there.expected_water(water) - there.trip()
}

// Whether `advance` would take it to `wish`, and not send it home or hold it back.
pub fn Outing.can_step_to(self, wish: Point, water: Water) -> Bool {
  not @is_returning() and @spare_at(@at, water) > margin and @spare_at(wish, water) > 0
}

// The homing rule, for a tick that began with `before` and `water`. An owner heads home as soon as
// the water only just covers the trip, and no sooner. Then it gets a tick nearer, and can't turn
// back.
pub spec fn Outing.obeys_homing_rule(self, before: Outing, water: Water) -> Bool {
  is_time = before.expected_water(water) <= before.trip() + ticks_per_second
  @home == before.home
    and if is_time or before.is_returning() {
      @trip() == max(before.trip() - 1, 0)
        and (@is_returning() or @is_home())
        and is_within(@at, before.at, stride)
    } else {
      not @is_returning()
    }
}

// Spends one tick, either on a step to `wish` or on the way home.
pub fn Outing.advance(edit self, wish: Point, water: Water) {
  spec before = old self
  spec is_time = before.expected_water(water) <= before.trip() + margin

  claim @obeys_homing_rule(before, water)

  // Until it's time, it goes where it wishes, unless it couldn't get back from there.
  claim if not is_time and not before.is_returning() {
    not @is_returning() and @at == (if before.spare_at(wish, water) > 0 { wish } else { before.at })
  }

  // Going by the straight line, and not by the owner's own reckoning: it isn't sent home while it
  // has ample water and a second more, nor kept from a place that has ample water.
  spec water_here = before.expected_water(water)
  spec water_there = Outing(before.home, wish).expected_water(water)
  claim if not before.is_returning()
      and is_ample(water_here - ticks_per_second, before.at, before.home) {
    not @is_returning() and (@at == wish or not is_ample(water_there, wish, before.home))
  }

  // Whatever it wishes, an owner that can get home before any of the way dries can still do so a
  // tick later.
  claim if before.has_water_for(before.trip(), water) or not @is_returning() {
    @is_home() or @has_water_for(@trip() + 1, water)
  }

  claim @home == before.home

  if not @is_returning() and @spare_at(@at, water) > margin {
    if @spare_at(wish, water) > 0 { @at = wish }
  } else {
    self = @nearer()
  }
}

// Goes one tick's share of the way from one coordinate to another.
fn approach(from: Size, to: Size, ticks: Size) -> Int {
  proved require ticks > 0 and -ticks * stride <= to - from <= ticks * stride
  claim min(from, to) <= result <= max(from, to) and -stride <= result - from <= stride
  claim (1 - ticks) * stride <= to - result <= (ticks - 1) * stride

  from + (to - from) / ticks
}
