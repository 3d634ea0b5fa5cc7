// How an owner defends its garden: it walks the border, and rams any trespasser that it notices.
part of owner

const patrol_stops = 14
const charging_speed: F32 = 0.1

// The stops that it has reached or skipped on all its patrols, which tells it the next one.
data Guarding { stops_made: Size = 0 }

// What an owner can see of another that's poaching.
pub data Poacher { number: Size, at: Vec2 }

// Where and when an owner's shell touched a poacher's.
pub data Catch { at: Vec2, tick: Size }

// With its head down to eat, an owner only notices what's close by.
fn Owner.sight(self) -> F32 {
  if @activity == :eating { 5 } else { 12 }
}

// The nearest trespasser that it can see and has time to reach, as a position in `wanderers`.
fn Owner.trespasser(self, wanderers: [Wanderer], ground: Rock) -> Size? {
  var nearest: Size? = none, distance = @sight()
  for index, other in wanderers {
    at = other.body.at()
    if @body.distance_to(at) < distance and other.mood != :leaving and @can_visit(at, ground) {
      (nearest, distance) = (index, @body.distance_to(at))
    }
  }

  nearest
}

fn Owner.charge(edit self, edit trespasser: Wanderer, ground: Rock) {
  proved require @skid is none

  @crawl_to(trespasser.body.at(), charging_speed, ground)
  if not @body.touches(trespasser.body) or trespasser.is_skidding() { return }

  if trespasser.mood != :fleeing { @evictions += 1 }
  ahead = (trespasser.body.at() - @body.at()).normalize_or_zero()
  outward = (trespasser.body.at() - @plot().center).normalize_or_zero()
  trespasser.be_shoved((ahead + outward * 0.8).normalize_or_zero())
}

// The nearest poacher that it can see and has time to reach.
fn Owner.poacher_in_sight(self, poachers: [Poacher], ground: Rock) -> Poacher? {
  poachers
    .filter(other => @body.distance_to(other.at) < @sight() and @can_visit(other.at, ground))
    .min_by(other => @body.distance_to(other.at))
}

pub fn Owner.has_reached(self, other: Owner, tide_number: Size) -> Bool {
  @activity == :shoving
    and @quarry == other.number
    and other.is_poaching(tide_number)
    and @body.touches(other.body)
}

pub fn Owner.evict(edit self, poacher_at: Vec2, tick: Size) {
  claim identical(self, Owner {
    ..old self,
    evictions: old @evictions + 1,
    last_catch: @last_catch,
  })

  @evictions += 1
  rim = @body.at() + (poacher_at - @body.at()).normalize_or_zero() * @body.radius
  @last_catch = Catch { at: rim, tick }
}

pub spec fn Owner.differs_only_in_catches(self, before: Owner) -> Bool {
  identical(self, Owner {
    ..before,
    evictions: @evictions,
    last_catch: @last_catch,
    caught_in: @caught_in,
    skid: @skid,
  })
}

// On its rounds it also takes over any free turf that's within its reach.
fn Owner.patrol(edit self, edit ground: Rock) {
  proved require @skid is none

  goal = @border_stop(ground)
  is_clear = @crawl_to(goal, walking_speed, ground)
  if @body.distance_to(goal) < 1 or not is_clear { @guarding.stops_made += 1 }
  if ground.water.now % 5 == 0 { ground.stake_around(@number, @body.at(), 3.6, @reach()) }
}

// The stops go around the scar like the hours on a clock, each a little inside the border, or
// inside the edge of the water.
fn Owner.border_stop(self, ground: Rock) -> Vec2 {
  hour = (@guarding.stops_made + @number * 5) % patrol_stops
  outward = direction(F32(hour) * tau / F32(patrol_stops))
  var stop = @scar.at
  while @can_visit(stop + outward * 2.2, ground) { stop += outward * 0.5 }
  stop
}
