// How a poacher slides once it has been caught.
part of owner

// It has a skid only if that has gone on by one tick since `before`, or if it has just been caught
// poaching, for the first time in this tide. Every catch gives it one.
pub spec fn Owner.skids_only_if_caught(self, before: Owner, tide_number: Size) -> Bool {
  if @caught_in == before.caught_in {
    @has_kept_to_skid(before)
  } else {
    @is_newly_caught(tide_number)
  }
}

// It's a poacher that's marked as caught, with a skid that has yet to begin from where it is.
pub spec fn Owner.is_newly_caught(self, tide_number: Size) -> Bool {
  @caught_in == tide_number
    and @activity == :poaching
    and @reserve.is_hungry
    and @skid is some(fresh)
    and (fresh.from, fresh.ticks) == (@outing.at, 0)
}

// Either it's skidding, one tick further along the skid that it had, or it has none.
pub spec fn Owner.has_kept_to_skid(self, before: Owner) -> Bool {
  if @activity != :skidding { return @skid is none }
  before.skid is some(earlier) and @skid is not none and @skid == earlier.next()
}

// Its skid a tick later, unless that's over. Even a shove can't wash an owner away, or keep it from
// getting home in time.
fn Owner.next_skid(self, ground: Rock) -> Skid? {
  claim if result is some(next) {
    @skid is some(earlier) and earlier.next() == next and ground.has_turf(next.at.patch())
  }

  // Only the edge of the turf and the homing rule cut it short.
  claim if @skid is some(earlier) and earlier.next() is some(next) {
    (result is not none)
      == (ground.has_turf(next.at.patch())
        and not @outing.is_returning()
        and @outing.expected_water(ground.water) > @outing.trip() + ticks_per_second
        and @outing.spare_at(next.at, ground.water) > 0)
  }

  next = try (try @skid).next()
  if ground.has_turf(next.at.patch()) and @outing.can_step_to(next.at, ground.water) {
    next
  } else {
    none
  }
}

fn Owner.slide(edit self, next: Skid, ground: Rock) {
  proved require @is_present() and next.ticks > 0 and @outing.can_step_to(next.at, ground.water)
  claim @has_moved_safely(old self, ground.water)

  @outing.advance(next.at, ground.water)
  @body.spin(@body.distance_to(place_of(@outing.at)))
  @body.pose.at = place_of(@outing.at)
  (@activity, @skid) = (:skidding, next)
}
