// How an owner lives on what it eats.
part of owner

// These are for each second, in the reserve's units.
const adult_burn = 360
const young_burn = 120

// Since `before`, its reserve has changed by just this meal and one tick's burning. It burns
// nothing while it's lifted, or once it has dried out.
pub spec fn Owner.has_lived_on(self, before: Owner, meal: Int) -> Bool {
  burns = before.is_present() and @activity != :dried_out
  @reserve.follows(
    before.reserve,
    meal,
    if not burns { 0 } else if before.is_young() { 6 } else { 18 },
  )
}

fn Owner.digest(edit self, eaten: Size) {
  proved require @activity != :starved

  burn = if not @is_present() { 0 } else if @is_young() { young_burn } else { adult_burn }
  @reserve.step(eaten, burn / ticks_per_second)
  if @reserve.amount == 0 { (@activity, @skid) = (:starved, none) }
}
