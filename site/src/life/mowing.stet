// How an owner eats: row by row, like a lawnmower.
part of owner

const grazing_speed: F32 = 0.085
const bite_spacing: F32 = 0.5
const bite_radius: F32 = 1.45

// `progress` is how far it has got along its plot's rows, where it carries on after any
// interruption.
data Mowing { progress: F32, given_up: GivenUp? = none }

// A spot where it trimmed for as long as it may, and which it leaves be for the rest of that tide.
data GivenUp { at: Vec2, tide: Size }

// This takes in all that it could have been circling over.
const given_up_radius: F32 = 3

fn Owner.mow(edit self, goal: Vec2, edit ground: Rock) {
  proved require @is_present() and @skid is none
  claim ground.turf.has_fed_only(:owner(@number), old ground.turf)
  claim ground.turf.is_only_trimmed(@number, old ground.turf)
  claim @has_moved_safely(old self, ground.water) and identical(ground.water, old ground.water)

  if @body.distance_to(goal) > 0.8 {
    if not @crawl_to(goal, walking_speed, ground) { @move_on(1) }
    return
  }

  bites_before = floor(@mowing.progress / bite_spacing)
  @move_on(grazing_speed)
  @crawl_to(goal, grazing_speed, ground)
  if floor(@mowing.progress / bite_spacing) != bites_before { @trim(edit ground) }
}

fn Owner.move_on(edit self, distance: F32) {
  @mowing.progress = modulo(@mowing.progress + distance, plot.route_length)
}

// Skips ahead along the rows, past whatever is too short to trim, can't be visited or has been
// given up on.
fn Owner.next_to_mow(edit self, ground: Rock) -> Vec2? {
  claim identical(self, Owner {
    ..old self,
    mowing: Mowing { ..old @mowing, progress: @mowing.progress },
  })

  if not @stay.allows_trimming() { return none }
  for _ in 0..plot.route_length.to_int_clamped() {
    place = @plot().along_rows(@mowing.progress)
    if @can_trim(place, ground) and not @has_given_up(place, ground) and @can_visit(place, ground) {
      return place
    }

    @move_on(1)
  }

  none
}

// It leaves a hedge around the edge of its garden.
fn Owner.can_trim(self, place: Vec2, ground: Rock) -> Bool {
  outward = (place - @plot().center).normalize_or_zero()
  ground.turf.heights[patch_at(place)] >= ground.turf.set_height
    and ground.owner_at(place + outward * 1.2) == @number
}

fn Owner.has_given_up(self, place: Vec2, ground: Rock) -> Bool {
  @mowing.given_up is some(spot)
    and spot.tide == ground.water.tide.number
    and (place - spot.at).length() < given_up_radius
}

// Adds this turn to its stay, and gives up on the spot if that was the last trimming it may do
// there.
fn Owner.note_stay(edit self, tide_number: Size) {
  proved require @activity != :eating or @stay.allows_trimming()
  claim identical(self, Owner {
    ..old self,
    stay: @stay,
    mowing: Mowing { ..old @mowing, given_up: @mowing.given_up },
  })

  @stay.step(@outing.at, @activity == :eating)
  if @activity == :eating and not @stay.allows_trimming() {
    @mowing.given_up = GivenUp { at: @body.at(), tide: tide_number }
  }
}

fn Owner.trim(edit self, edit ground: Rock) {
  claim ground.turf.has_fed_only(:owner(@number), old ground.turf)
  claim ground.turf.is_only_trimmed(@number, old ground.turf)

  (from, to) = @stroke()
  for patch in patches_near(from.mix(to, 0.5), bite_radius) {
    if ground.turf.owners[patch] == @number { _ = ground.turf.scrape(:owner(@number), patch) }
  }

  @routine.count_bite()
  ground.bites.add(Bite { from, to, tick: F32(ground.water.now), kind: :trim })
}

// The strokes are laid out along the rows, so each mowing retraces the last and the zigzags stay
// neat.
fn Owner.stroke(self) -> (Vec2, Vec2) {
  bite = floor(@mowing.progress / bite_spacing)
  aside = @plot().axis.perpendicular() * (if modulo(bite, 2) < 1 { 0.8 } else { -0.8 })
  start = @plot().along_rows((bite + 0.01) * bite_spacing)
  end = @plot().along_rows((bite + 0.99) * bite_spacing)
  (start - aside, end + aside)
}
