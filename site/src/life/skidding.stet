// How a poacher slides once it has been caught.
part of owner

// Its skid a tick later, unless that's over. Even a shove can't wash an owner away, or keep it from
// getting home in time.
fn Owner.next_skid(self, ground: Rock) -> Skid? {
  next = try (try @skid).next()
  if ground.has_turf(next.at.patch()) and @outing.can_step_to(next.at, ground.water) {
    next
  } else {
    none
  }
}

fn Owner.slide(edit self, next: Skid, ground: Rock) {
  @outing.advance(next.at, ground.water)
  @body.spin(@body.distance_to(place_of(@outing.at)))
  @body.pose.at = place_of(@outing.at)
  (@activity, @skid) = (:skidding, next)
}
