// What can befall an owner once the viewer interferes.
part of owner

// An owner survives this long on dry rock, unless it's sealed onto its scar.
pub const full_moisture = 12 * ticks_per_second

pub fn Owner.is_alive(self) -> Bool { @activity is not :dried_out | :starved }

// Whether it's on the rock and alive.
pub fn Owner.is_present(self) -> Bool { @activity is not :lifted | :dried_out | :starved }

// Where to look for it. All that's left of a lifted owner is its scar.
pub fn Owner.whereabouts(self) -> Vec2 {
  if @activity == :lifted { @scar.at } else { @body.at() }
}

// It's safe from drying out. Either it's on the rock, and even if it waited for `delay` ticks it
// could get home before any of the way dries, or else it has starved.
pub spec fn Owner.is_safe(self, water: Water, delay: Int) -> Bool {
  @activity == :starved
    or (@is_present()
      and (@outing.is_home() or @outing.has_water_for(@outing.trip() + delay, water)))
}

// A splash only gives an owner more time if it wets all of the way home, so it's aimed halfway.
// From farther off than one splash can span, it's kept near enough to wet the owner.
pub fn Owner.splash_target(self) -> Vec2 {
  homeward = @scar.at - @body.at()
  @body.at() + homeward.normalize_or_zero() * min(homeward.length() / 2, rock.splash_radius - 3)
}

pub fn Owner.lift(edit self) {
  if @is_present() {
    (@activity, @skid, @was_ever_lifted) = (:lifted, none, proof_only(true))
  }
}

// From here it has to find its own way home.
pub fn Owner.put_down(edit self, at: Vec2) {
  if @activity != :lifted { return }
  @outing = Outing(@outing.home, point_at(at))
  @body = Body(Pose { ..@body.pose, at: place_of(@outing.at) }, @body.radius)
  (@activity, @ticks_absent) = (if @outing.is_home() { :resting } else { :homing }, 0)
}

// Water restores moisture four times as fast as dry rock takes it, and a scar holds it in.
spec fn moisture_after(moisture: Int, outing: Outing, ground: Rock) -> Int {
  if ground.water.lasts(outing.at.patch()) > 0 { return min(moisture + 4, 12 * ticks_per_second) }
  if outing.is_home() { moisture } else { moisture - 1 }
}

fn Owner.soak_or_dry(edit self, ground: Rock) {
  proved require @is_present() and (@skid is none or ground.water.lasts(@outing.at.patch()) > 0)

  if ground.water.lasts(@outing.at.patch()) > 0 {
    @moisture = min(@moisture + 4, full_moisture)
  } else if not @outing.is_home() {
    @moisture -= 1
    if @moisture == 0 { @activity = :dried_out }
  }
}
