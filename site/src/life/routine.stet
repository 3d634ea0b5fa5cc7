// How an owner divides its time in its garden between meals and guarding. This goes by the clock
// and by its bites, and never by its reserve.
part of owner

// It patrols for this long when it sets out, and again after each meal.
const patrol_ticks = 5 * ticks_per_second
const meal_ticks = 17 * ticks_per_second

// After this much work that no bite has made up for, a meal comes before any wanderer or patrol.
const overdue_ticks = 11 * ticks_per_second

// A bite takes about 6 ticks, and has to make up for more than that, or an owner would fall behind
// even while it ate. At this rate an overdue meal is 14 bites, or about four seconds of trimming.
const ticks_made_up_per_bite = 16

data Routine {
  // How long it has worked since it last rested.
  ticks_out: Size = 0,
  // How much of its work no bite of its garden has made up for yet.
  ticks_unfed: Size = 0,
  // This is true from when `ticks_unfed` reaches `overdue_ticks` until it's back to 0.
  is_meal_overdue: Bool = false,
}

fn Routine.step(edit self) {
  @is_meal_overdue = @ticks_unfed == overdue_ticks or (@is_meal_overdue and @ticks_unfed > 0)

  // Both clocks wait while it makes up for a missed meal, so that only postpones the patrol.
  if not @is_meal_overdue {
    (@ticks_out, @ticks_unfed) = (@ticks_out + 1, @ticks_unfed + 1)
  }
}

fn Routine.is_mealtime(self) -> Bool { @ticks_out % (patrol_ticks + meal_ticks) >= patrol_ticks }

// Even a thin mouthful counts, or the owner of a poor garden would never stop to guard it.
fn Routine.count_bite(edit self) { @ticks_unfed = max(@ticks_unfed - ticks_made_up_per_bite, 0) }

// Trespassers come first, and then the patrol, unless the owner has put off eating for too long.
fn Owner.work(edit self, edit ground: Rock, edit wanderers: [Wanderer]) {
  proved require @is_present() and @skid is none
  claim ground.turf.has_fed_only(:owner(@number), old ground.turf)
  claim ground.turf.is_only_trimmed(@number, old ground.turf)
  claim ground.turf.is_only_staked(@number, old ground.turf)
  claim @has_moved_safely(old self, ground.water) and identical(ground.water, old ground.water)
  claim @activity is :eating | :shoving | :patrolling
  claim identical(@stay, old @stay) and (@activity != :eating or @stay.allows_trimming())

  @routine.step()
  trespasser = @trespasser(wanderers, ground)
  wants_meal = @routine.is_meal_overdue or (@routine.is_mealtime() and trespasser is none)
  if wants_meal and @next_to_mow(ground) is some(goal) {
    @activity = :eating
    @mow(goal, edit ground)
  } else if trespasser is some(index) {
    @activity = :shoving
    @charge_wanderer(edit wanderers[index], ground)
  } else {
    @activity = :patrolling
    @patrol(edit ground)
  }
}
