// A catch, from beginning to end:
// 1. Before the owners take their turns, the shore lists the `poachers_among` them.
// 2. In its turn, an owner that has a `poacher_in_sight` goes to `charge_poacher`.
// 3. After all their turns, `catch_poachers` finds each charger that `has_reached` its quarry.
// 4. In each of its next turns the poacher has to `skid_on`, for as long as it has a `next_skid`.
part of owner

// What an owner can see of another that's poaching.
pub data Poacher { number: Size, at: Vec2 }

// Where and when an owner's shell touched a poacher's.
pub data Catch { at: Vec2, tick: Size }

pub fn poachers_among(owners: [Owner], tide_number: Size) -> List<Poacher> {
  owners
    .filter(limpet => limpet.is_poaching(tide_number))
    .map(limpet => Poacher { number: limpet.number, at: limpet.body.at() })
}

// The nearest poacher that it can see and has time to reach.
fn Owner.poacher_in_sight(self, poachers: [Poacher], ground: Rock) -> Poacher? {
  poachers
    .filter(other => @body.distance_to(other.at) < @sight() and @can_visit(other.at, ground))
    .min_by(other => @body.distance_to(other.at))
}

fn Owner.charge_poacher(edit self, poacher: Poacher, ground: Rock) {
  proved require @skid is none

  @quarry = poacher.number
  @crawl_to(poacher.at, charging_speed, ground)
}

// This waits until every owner has moved, so it doesn't matter which of the two moves first.
pub fn catch_poachers(edit owners: [Owner], water: Water) {
  proved require owners.size == plots.size

  // Nobody moves until the next tick, and no reserve changes.
  claim every index, limpet in old owners { owners[index].differs_only_in_catches(limpet) }

  // An owner gets a new skid just if it's caught now, and that's away from one that has reached it.
  claim every index, limpet in old owners {
    now = owners[index]
    if now.got_caught_in == limpet.got_caught_in {
      now.skid == limpet.skid
    } else {
      now.is_newly_caught(water.tide.number) and any charger in old owners {
        charger.has_reached(limpet, water.tide.number)
          and now.skid == Skid(charger.outing.at, limpet.outing.at)
      }
    }
  }

  claim every index, limpet in old owners {
    owners[index].is_safe(water, 1) == limpet.is_safe(water, 1)
  }

  (tide_number, now) = (water.tide.number, water.now)
  for charger in 0..plots.size {
    poacher = plot_number(owners[charger].quarry else continue)
    if owners[charger].has_reached(owners[poacher], tide_number) {
      (at, charger_at) = (owners[poacher].body.at(), owners[charger].outing.at)
      owners[charger].make_catch(at, now)
      owners[poacher].be_caught(charger_at, tide_number)
    }
  }
}

fn Owner.has_reached(self, other: Owner, tide_number: Size) -> Bool {
  @activity == :shoving
    and @quarry == other.number
    and other.is_poaching(tide_number)
    and @body.touches(other.body)
}

fn Owner.make_catch(edit self, poacher_at: Vec2, tick: Size) {
  claim identical(self, Owner {
    ..old self,
    evictions: old @evictions + 1,
    last_catch_made: @last_catch_made,
  })

  @evictions += 1
  rim = @body.at() + (poacher_at - @body.at()).normalize_or_zero() * @body.radius
  @last_catch_made = Catch { at: rim, tick }
}

fn Owner.be_caught(edit self, charger: Point, tide_number: Size) {
  proved require @is_poaching(tide_number)
  claim identical(self, Owner {
    ..old self,
    got_caught_in: tide_number,
    skid: Skid(charger, @outing.at),
  })

  (@got_caught_in, @skid) = (tide_number, Skid(charger, @outing.at))
}

// Its skid a tick later, unless that's over. Even a shove can't wash an owner away, or keep it from
// getting home in time.
fn Owner.next_skid(self, ground: Rock) -> Skid? {
  claim if result is some(next) {
    @skid is some(earlier) and earlier.next() == next and ground.has_turf(next.at.patch())
  }

  // Only the edge of the turf and the homing rule cut it short.
  claim if @skid is some(earlier) and earlier.next() is some(next) {
    (result is not none)
      == (ground.has_turf(next.at.patch())
        and not @outing.is_returning()
        and @outing.expected_water(ground.water) > @outing.trip() + ticks_per_second
        and @outing.spare_at(next.at, ground.water) > 0)
  }

  next = try (try @skid).next()
  if ground.has_turf(next.at.patch()) and @outing.can_step_to(next.at, ground.water) {
    next
  } else {
    none
  }
}

fn Owner.skid_on(edit self, next: Skid, ground: Rock) {
  proved require @is_present() and next.ticks > 0 and @outing.can_step_to(next.at, ground.water)
  claim @has_moved_safely(old self, ground.water)

  @outing.advance(next.at, ground.water)
  @body.spin(@body.distance_to(place_of(@outing.at)))
  @body.pose.at = place_of(@outing.at)
  (@activity, @skid) = (:skidding, next)
}

spec fn Owner.differs_only_in_catches(self, before: Owner) -> Bool {
  identical(self, Owner {
    ..before,
    evictions: @evictions,
    last_catch_made: @last_catch_made,
    got_caught_in: @got_caught_in,
    skid: @skid,
  })
}

// It has a skid only if that has gone on by one tick since `before`, or if it has just been caught
// poaching, for the first time in this tide. Every catch gives it one.
pub spec fn Owner.skids_only_if_caught(self, before: Owner, tide_number: Size) -> Bool {
  if @got_caught_in == before.got_caught_in {
    @has_kept_to_skid(before)
  } else {
    @is_newly_caught(tide_number)
  }
}

// It's a poacher that's marked as caught, with a skid that has yet to begin from where it is.
spec fn Owner.is_newly_caught(self, tide_number: Size) -> Bool {
  @got_caught_in == tide_number
    and @activity == :poaching
    and @reserve.is_hungry
    and @skid is some(fresh)
    and (fresh.from, fresh.ticks) == (@outing.at, 0)
}

// Either it's skidding, one tick further along the skid that it had, or it has none.
pub spec fn Owner.has_kept_to_skid(self, before: Owner) -> Bool {
  if @activity != :skidding { return @skid is none }
  before.skid is some(earlier) and @skid is not none and @skid == earlier.next()
}
