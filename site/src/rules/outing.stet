// Where an owner is, and when it has to start home. The owner only proposes each step, and this
// module decides whether there's water enough to take it.
import ./grid { Point }
import ./tide { ticks_per_second }
import ./water { Water }

// How far a hurrying owner crawls in one tick.
pub const stride = 100

// The water "only just" covers a trip when there's no more than this to spare.
pub const margin = ticks_per_second

// While an owner is on its way home, `arrives_in` counts down the ticks that are left.
pub type Outing { pub readonly home: Point, pub readonly at: Point, arrives_in: Size = 0 }
  claim @arrives_in == 0 or is_within(@at, @home, @arrives_in * stride)

spec fn is_within(a: Point, b: Point, reach: Int) -> Bool {
  -reach <= a.x - b.x <= reach and -reach <= a.y - b.y <= reach
}

pub fn Outing.new(home: Point, at: Point) -> Outing { Outing { home, at } }

pub fn Outing.is_home(self) -> Bool { @at == @home and @arrives_in == 0 }

pub fn Outing.is_returning(self) -> Bool { @arrives_in > 0 }

// How many ticks it takes to hurry home from here.
pub fn Outing.trip(self) -> Int {
  // The estimate is never less than the crawl needs.
  claim is_within(@at, @home, result * stride)
  claim (result == 0) == @is_home()

  if @is_returning() { @arrives_in } else { ticks_between(@at, @home) }
}

// The longer side plus 5/12 of the shorter is at most 9% over the true distance.
fn ticks_between(a: Point, b: Point) -> Size {
  (across, down) = ((a.x - b.x).abs(), (a.y - b.y).abs())
  (12 * max(across, down) + 5 * min(across, down)).ceil_div(12 * stride)
}

// An owner counts on the water at whichever end of its trip will dry first.
pub fn Outing.expected_water(self, water: Water) -> Int {
  min(water.lasts(@at.patch()), water.lasts(@home.patch()))
}

// How much of that water would be left over, if it started home from `place` now.
pub fn Outing.spare_at(self, place: Point, water: Water) -> Int {
  there = Outing(@home, place)
  there.expected_water(water) - there.trip()
}

// Spends one tick, either on a step to `wish` or on the way home.
pub fn Outing.advance(edit self, wish: Point, water: Water) {
  spec before = old self
  spec is_time = before.expected_water(water) <= before.trip() + margin

  // It heads home as soon as the water only just covers the trip, and doesn't turn back.
  claim if is_time or before.is_returning() {
    @trip() == max(before.trip() - 1, 0)
      and (@is_returning() or @is_home())
      and is_within(@at, before.at, stride)
  }

  // Until then it goes where it wishes, unless it couldn't get back from there.
  claim if not is_time and not before.is_returning() {
    not @is_returning() and @at == (if before.spare_at(wish, water) > 0 { wish } else { before.at })
  }

  // Whatever it wishes, an owner that can get home before its scar dries can still do so a tick
  // later.
  claim if before.trip() <= water.lasts(@home.patch()) {
    @is_home() or @trip() <= water.lasts(@home.patch()) - 1
  }

  claim @home == before.home

  if not @is_returning() and @spare_at(@at, water) > margin {
    if @spare_at(wish, water) > 0 { @at = wish }
  } else if not @is_home() {
    ticks = @trip()
    @at = Point { x: approach(@at.x, @home.x, ticks), y: approach(@at.y, @home.y, ticks) }
    @arrives_in = ticks - 1
  }
}

// Goes one tick's share of the way from one coordinate to another.
fn approach(from: Size, to: Size, ticks: Size) -> Int {
  proved require ticks > 0 and -ticks * stride <= to - from <= ticks * stride
  claim min(from, to) <= result <= max(from, to) and -stride <= result - from <= stride
  claim (1 - ticks) * stride <= to - result <= (ticks - 1) * stride

  from + (to - from) / ticks
}
