// How an owner defends its garden: it walks the border, and rams any wanderer that it notices.
// What it does about a poacher is in catching.stet.
part of owner

const patrol_stops = 14
const charging_speed: F32 = 0.1

// The stops that it has reached or skipped on all its patrols, which tells it the next one.
data Guarding { stops_made: Size = 0 }

// With its head down to eat, an owner only notices what's close by.
fn Owner.sight(self) -> F32 {
  if @activity == :eating { 5 } else { 12 }
}

// The nearest trespasser that it can see and has time to reach, as a position in `wanderers`.
fn Owner.trespasser(self, wanderers: [Wanderer], ground: Rock) -> Size? {
  var nearest: Size? = none, distance = @sight()
  for index, other in wanderers {
    at = other.body.at()
    if @body.distance_to(at) < distance and other.mood != :leaving and @can_visit(at, ground) {
      (nearest, distance) = (index, @body.distance_to(at))
    }
  }

  nearest
}

fn Owner.charge_wanderer(edit self, edit trespasser: Wanderer, ground: Rock) {
  proved require @skid is none

  @crawl_to(trespasser.body.at(), charging_speed, ground)
  if not @body.touches(trespasser.body) or trespasser.is_sliding() { return }

  // Shoving one that's still running from the last shove isn't another eviction.
  if trespasser.mood != :fleeing { @evictions += 1 }
  ahead = (trespasser.body.at() - @body.at()).normalize_or_zero()
  outward = (trespasser.body.at() - @plot().center).normalize_or_zero()
  trespasser.be_shoved((ahead + outward * 0.8).normalize_or_zero())
}

// On its rounds it also takes over any free turf that's within its reach.
fn Owner.patrol(edit self, edit ground: Rock) {
  proved require @skid is none

  goal = @border_stop(ground)
  is_clear = @crawl_to(goal, walking_speed, ground)
  if @body.distance_to(goal) < 1 or not is_clear { @guarding.stops_made += 1 }
  if ground.water.now % 5 == 0 { ground.stake_around(@number, @body.at(), 3.6, @reach()) }
}

// The stops go around the scar like the hours on a clock, each a little inside the border, or
// inside the edge of the water.
fn Owner.border_stop(self, ground: Rock) -> Vec2 {
  hour = (@guarding.stops_made + @number * 5) % patrol_stops
  outward = direction(F32(hour) * tau / F32(patrol_stops))
  var stop = @scar.at
  while @can_visit(stop + outward * 2.2, ground) { stop += outward * 0.5 }
  stop
}
