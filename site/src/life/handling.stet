// What the viewer can do with an owner: look for it, splash it, lift it and put it down.
part of owner

// Where to look for it. All that's left of a lifted owner is its scar.
pub fn Owner.whereabouts(self) -> Vec2 {
  if @activity == :lifted { @scar.at } else { @body.at() }
}

// A splash only gives an owner more time if it wets all of the way home, so it's aimed halfway.
// From farther off than one splash can span, it's kept near enough to wet the owner.
pub fn Owner.splash_target(self) -> Vec2 {
  homeward = @scar.at - @body.at()
  @body.at() + homeward.normalize_or_zero() * min(homeward.length() / 2, rock.splash_radius - 3)
}

pub fn Owner.lift(edit self) {
  if @is_present() {
    (@activity, @skid, @was_ever_lifted) = (:lifted, none, proof_only(true))
  }
}

// From here it has to find its own way home.
pub fn Owner.put_down(edit self, at: Vec2) {
  if @activity != :lifted { return }
  @outing = Outing(@outing.home, point_at(at))
  @body = Body(Pose { ..@body.pose, at: place_of(@outing.at) }, @body.radius)
  (@activity, @ticks_absent) = (if @outing.is_home() { :resting } else { :homing }, 0)
}
