// What keeps an owner alive: its moisture, and its reserve of food.
part of owner

// An owner survives this long on dry rock, unless it's sealed onto its scar.
pub const full_moisture = 12 * ticks_per_second

// These are for each second, in the reserve's units.
const adult_burn = 360
const young_burn = 120

// It's safe from drying out. Either it's on the rock, and even if it waited for `delay` ticks it
// could get home before any of the way dries, or else it has starved.
pub spec fn Owner.is_safe(self, water: Water, delay: Int) -> Bool {
  @activity == :starved
    or (@is_present()
      and (@outing.is_home() or @outing.has_water_for(@outing.trip() + delay, water)))
}

// Water restores moisture four times as fast as dry rock takes it, and a scar holds it in.
spec fn moisture_after(moisture: Int, outing: Outing, ground: Rock) -> Int {
  if ground.water.lasts(outing.at.patch()) > 0 { return min(moisture + 4, 12 * ticks_per_second) }
  if outing.is_home() { moisture } else { moisture - 1 }
}

fn Owner.soak_or_dry(edit self, ground: Rock) {
  proved require @is_present() and (@skid is none or ground.water.lasts(@outing.at.patch()) > 0)

  if ground.water.lasts(@outing.at.patch()) > 0 {
    @moisture = min(@moisture + 4, full_moisture)
  } else if not @outing.is_home() {
    @moisture -= 1
    if @moisture == 0 { @activity = :dried_out }
  }
}

// Since `before`, its reserve has changed by just this meal and one tick's burning. It burns
// nothing while it's lifted, or once it has dried out.
pub spec fn Owner.has_lived_on(self, before: Owner, meal: Int) -> Bool {
  burns = before.is_present() and @activity != :dried_out
  @reserve.follows(
    before.reserve,
    meal,
    if not burns { 0 } else if before.is_young() { 6 } else { 18 },
  )
}

fn Owner.digest(edit self, eaten: Size) {
  proved require @activity != :starved

  burn = if not @is_present() { 0 } else if @is_young() { young_burn } else { adult_burn }
  @reserve.step(eaten, burn / ticks_per_second)
  if @reserve.amount == 0 { (@activity, @skid) = (:starved, none) }
}
