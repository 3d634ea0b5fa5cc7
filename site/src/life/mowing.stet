// How an owner eats: row by row, like a lawnmower.
part of owner

const grazing_speed: F32 = 0.075
const ticks_per_bite = 6

fn Owner.mow(edit self, edit ground: Rock) {
  goal = @next_to_mow(ground) else @body.at()
  if @body.distance_to(goal) > 0.8 { return @crawl_to(goal, walking_speed, ground) }

  @mown += grazing_speed
  @crawl_to(goal, grazing_speed, ground)
  if ground.water.now % ticks_per_bite == 0 { @trim(edit ground) }
}

// Skips ahead along the rows to a place that it can visit.
fn Owner.next_to_mow(edit self, ground: Rock) -> Vec2? {
  for _ in 0..80 {
    place = @plot().along_rows(@mown)
    outward = (place - @plot().center).normalize_or_zero()
    if @can_visit(place + outward * 1.4, ground) { return place }
    @mown = (@mown + 0.5).floor_mod(plot.route_length)
  }

  none
}

fn Owner.trim(edit self, edit ground: Rock) {
  for patch in patches_near(@body.mouth(), 1.3) {
    if ground.turf.owners[patch] == @number { _ = ground.turf.scrape(:owner(@number), patch) }
  }

  // Its teeth pass over anything that's shorter than the set height, and leave no mark.
  (from, to) = @body.swing_mouth(1.6, grazing_speed * F32(ticks_per_bite))
  if ground.turf.heights[patch_at(@body.mouth())] >= ground.turf.set_height {
    ground.bites.add(Bite { from, to, tick: F32(ground.water.now), is_trim: true })
  }
}
