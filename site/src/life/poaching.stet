// How a hungry owner eats outside its garden: whatever is nearest, and down to the rock.
part of owner

const poaching_sight: F32 = 12
const worth_poaching = 300

// That's how long a mower takes over each bite.
const ticks_per_scrape = 6

// Algae that's this near is as good as under its shell, and it scrapes as it goes.
const underfoot: F32 = 2.5

// The ticks that it has spent with algae to poach underfoot, which time its bites.
data Poaching { ticks_scraping: Size = 0 }

fn Owner.may_poach(self, tide_number: Size) -> Bool {
  @reserve.is_hungry and @got_caught_in != tide_number
}

// This ends as soon as it's fed or caught, though its activity only changes at its next turn.
pub fn Owner.is_poaching(self, tide_number: Size) -> Bool {
  @activity == :poaching and @may_poach(tide_number)
}

// The nearest algae that it would poach, if it may. Of what's underfoot, it takes whatever is
// most nearly ahead, or it would do little but turn on the spot.
fn Owner.next_to_poach(self, ground: Rock) -> Vec2? {
  if not @may_poach(ground.water.tide.number) { return none }
  ahead = @body.at() + @body.pose.heading * underfoot
  patches_near(@body.at(), poaching_sight)
    .filter(
      patch => ground.turf.heights[patch] >= worth_poaching and ground.turf.owners[patch] != @number
    )
    .map(center_of)
    .filter(place => @might_reach(place, ground))
    .sorted_by(place => (max(@body.distance_to(place), underfoot), (place - ahead).length()))
    .first_where(place => @can_reach(place, ground))
}

// It needs more water than this to spare at a place, or it would turn for home before it got there.
fn Owner.water_to_reach(self, place: Vec2) -> Int {
  (@body.distance_to(place) / walking_speed).to_int_clamped() + outing.margin
}

// A quick guess from the two ends of the way home, which saves following that from every patch.
fn Owner.might_reach(self, place: Vec2, ground: Rock) -> Bool {
  there = Outing(@outing.home, point_at(place))
  min(ground.water.lasts(there.at.patch()), ground.water.lasts(there.home.patch())) - there.trip()
    > @water_to_reach(place)
}

// Whether it could walk straight to a place, and get home from there or from anywhere on the way.
fn Owner.can_reach(self, place: Vec2, ground: Rock) -> Bool {
  stops = @body.distance_to(place).to_int_clamped() + 1
  for stop in reverse 1..=stops {
    at = @body.at().mix(place, F32(stop) / F32(stops))
    if @outing.spare_at(point_at(at), ground.water) <= @water_to_reach(at) { return false }
  }

  true
}

fn Owner.poach(edit self, goal: Vec2, edit ground: Rock) {
  proved require @is_present() and @skid is none
  claim ground.turf.has_fed_only(:owner(@number), old ground.turf)
  claim ground.turf.is_only_poached(@number, old ground.turf)
  claim @has_moved_safely(old self, ground.water) and identical(ground.water, old ground.water)

  if @body.distance_to(goal) > underfoot {
    @crawl_to(goal, walking_speed, ground)
    return
  }

  @crawl_to(goal, grazing_speed, ground)
  @poaching.ticks_scraping += 1
  if @poaching.ticks_scraping % ticks_per_scrape == 0 { @scrape_bare(edit ground) }
}

// Like a mower, it bites under the middle of its shell.
fn Owner.scrape_bare(edit self, edit ground: Rock) {
  claim ground.turf.has_fed_only(:owner(@number), old ground.turf)
  claim ground.turf.is_only_poached(@number, old ground.turf)

  for patch in patches_near(@body.at(), bite_radius) {
    if ground.turf.owners[patch] != @number { _ = ground.turf.scrape(:owner(@number), patch) }
  }

  // No two strokes are the same length, so the zigzag is ragged.
  width = 1.4 + shading.random(ground.bites.count) * 1.1
  (from, to) = @body.swing_mouth(width, bite_spacing)
  back = @body.at() - @body.mouth()
  ground.bites.add(Bite {
    from: from + back,
    to: to + back,
    tick: F32(ground.water.now),
    kind: :poach,
  })
}
