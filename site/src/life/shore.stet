// The whole world: the rock and all that lives on it. Nothing here knows how it's drawn.
import random { Rng }
import shading { Vec2 }
import ../rules/grid { patch_count }
import ../rules/tide { ticks_per_second }
import ../rules/turf { Height }
import ./owner { Owner }
import ./places { center_of, patch_at }
import ./plot { plots }
import ./rock { Rock }
import ./wanderer { Wanderer }

const most_wanderers = 50

// A missing owner's garden lapses after this long, and a little later its plot is free for another.
const lapse_ticks = 120 * ticks_per_second
const vacancy_ticks = 160 * ticks_per_second

// Turns in the story that a viewer might otherwise miss. Each has an owner's number.
pub type News = dried_out(Size) | starved(Size) | garden_lapsed(Size) | succeeded(Size, heir: Size)

// What's kept of an owner once it has been succeeded. The turf still has its meals.
pub data GoneOwner { evictions: Size }

// There's one owner for each plot, in the plots' order, and `gone_owners` has each that has been
// succeeded, by its number. The dice have a fixed seed, so the same touches always give the same
// story.
pub type Shore {
  pub readonly rock: Rock,
  pub readonly owners: List<Owner>,
  pub readonly gone_owners: Map<Size, GoneOwner> = Map(),
  pub readonly wanderers: List<Wanderer> = [],
  wanderers_ever: Size = 0,
  news: List<News> = [],
  dice: Rng = random.new(7),
}
  // Meals are credited by number, so no two owners share one, and no two wanderers.
  claim @owners.size == plots.size
  claim every index, limpet in @owners { limpet.number % plots.size == index }
  claim every later in 0..@wanderers.size {
    every earlier in 0..later { @wanderers[earlier].number < @wanderers[later].number }
  }
  claim every limpet in @wanderers { limpet.number < @wanderers_ever }
  // Every earlier owner of a plot is remembered, and nobody else.
  claim every number: Size {
    @gone_owners.has(number) == (number < @owners[number % plots.size].number)
  }
  // Nothing is credited to the numbers that are still to be given out.
  claim every number: Int {
    number < @wanderers_ever or @rock.turf.eaten_by(:wanderer(number)) == 0
  }
  claim every number: Size {
    number <= @owners[number % plots.size].number or @rock.turf.eaten_by(:owner(number)) == 0
  }
  // No patch is left to an owner that has been succeeded, or whose garden has lapsed.
  claim every holder in @rock.turf.owners {
    if holder is some(number) {
      number >= 0
        and @owners[number % plots.size].number == number
        and @owners[number % plots.size].ticks_absent <= lapse_ticks
    }
  }
  // Until an owner is lifted, no tide and no splash can dry it out, or make it late for its scar.
  claim every limpet in @owners { limpet.was_ever_lifted or limpet.is_safe(@rock.water, 0) }
  // Nor, while it lives, is it ever on dry rock away from its scar.
  claim every limpet in @owners {
    limpet.was_ever_lifted
      or limpet.activity == :starved
      or limpet.outing.is_home()
      or @rock.water.lasts(limpet.outing.at.patch()) > 0
  }

pub fn Shore.new() -> Shore {
  claim every limpet in result.owners { not limpet.was_ever_lifted }

  var ground = Rock()
  owners = List.filled_by(plots.size, number => Owner(number, owner.adult_radius(number)))

  // The gardens spread a little at a time, so that neighbors meet halfway.
  for round in 1..=20 {
    for limpet in owners {
      ground.stake_around(limpet.number, limpet.plot().center, 12, limpet.reach() * F32(round) / 20)
    }
  }

  ground.sow()
  Shore { rock: ground, owners }
}

// The shore as a visitor finds it: three tides old, with the fourth well up the rock.
pub fn Shore.established() -> Shore {
  claim every limpet in result.owners { not limpet.was_ever_lifted }

  var shore = Shore()
  while shore.rock.water.tide.number < 3 or shore.rock.water.tide.level < 265 { shore.step() }
  shore
}

pub fn Shore.splash(edit self, at: Vec2) {
  claim identical(@owners, old @owners) and identical(@rock.turf, old @rock.turf)

  @rock.splash(at)
}

pub fn Shore.set_height(edit self, height: Height) {
  claim @rock.turf.set_height == height and identical(@owners, old @owners)
  claim @rock.turf.heights == old @rock.turf.heights and @rock.turf.owners == old @rock.turf.owners
  claim identical(@rock.turf.eaten, old @rock.turf.eaten)

  @rock.turf.change_set_height(height)
}

// This is none once another limpet has taken over the owner's plot.
pub fn Shore.find_owner(self, number: Int) -> Owner? {
  @owners.first_where(limpet => limpet.number == number)
}

// The owner that a finger would pick up here.
pub fn Shore.owner_under(self, at: Vec2) -> Owner? {
  @owners
    .filter(
      limpet => limpet.is_present() and limpet.body.distance_to(at) < limpet.body.radius + 0.8
    )
    .min_by(limpet => limpet.body.distance_to(at))
}

// Nothing has changed since `before` but this owner. Even that has the same scar, reserve and
// stay, and isn't let off for having been caught, nor given a skid.
spec fn Shore.differs_only_in(self, number: Int, before: Shore) -> Bool {
  identical(@rock, before.rock) and every index, limpet in before.owners {
    (limpet.number == number
        and @owners[index].outing.home == limpet.outing.home
        and @owners[index].reserve == limpet.reserve
        and identical(@owners[index].stay, limpet.stay)
        and @owners[index].got_caught_in == limpet.got_caught_in
        and @owners[index].skid is none)
      or identical(@owners[index], limpet)
  }
}

pub fn Shore.lift(edit self, number: Int) {
  claim @differs_only_in(number, old self)
  claim every index, limpet in old @owners {
    if limpet.number == number and limpet.is_present() { @owners[index].activity == :lifted }
  }

  for edit limpet in @owners {
    if limpet.number == number { limpet.lift() }
  }
}

// A lifted owner can only be put down on the turf. Anywhere else, it stays lifted.
pub fn Shore.put_down(edit self, number: Int, at: Vec2) {
  claim @differs_only_in(number, old self)

  for edit limpet in @owners {
    if limpet.number == number and @rock.has_turf(patch_at(at)) { limpet.put_down(at) }
  }
}

pub fn Shore.take_news(edit self) -> List<News> { replace(edit @news, []) }

// Since `before`, any owner that has been succeeded is remembered with all its evictions, and those
// of earlier owners are as they were.
spec fn Shore.remembers(self, before: Shore) -> Bool {
  (every number, gone in before.gone_owners { @gone_owners.get(number) == gone })
    and every index, limpet in before.owners {
      @owners[index].number == limpet.number
        or @gone_owners.get(limpet.number)?.evictions == limpet.evictions
    }
}

pub fn Shore.step(edit self) {
  // The set height is the viewer's, and nothing on the shore can change it.
  claim @rock.turf.set_height == old @rock.turf.set_height

  // Every owner that's on the rock takes one step of the homing rule for each tick of the water.
  claim @rock.water.now == old @rock.water.now + 1
  claim every index, limpet in old @owners {
    if limpet.is_present() {
      @owners[index].outing.obeys_homing_rule(limpet.outing, old @rock.water)
    }
  }

  // An owner keeps every patch that it has until it's been missing for two minutes.
  claim every patch, holder in old @rock.turf.owners {
    if holder is some(number) and @rock.turf.owners[patch] != holder {
      (old @owners)[number % plots.size].ticks_absent == 120 * ticks_per_second
    }
  }

  claim @rock.turf.has_kept_credits(old @rock.turf)
  claim @remembers(old self)

  // A reserve changes only by what its owner eats and burns.
  claim every index, limpet in old @owners {
    @owners[index].number != limpet.number
      or @owners[index].has_lived_on(
        limpet,
        @rock.turf.meal_since(:owner(limpet.number), old @rock.turf),
      )
  }

  // Only a poacher that has just been caught is pushed, and once for each catch.
  claim every index, limpet in old @owners {
    @owners[index].number != limpet.number
      or @owners[index].skids_only_if_caught(limpet, old @rock.water.tide.number)
  }

  claim every index, limpet in old @owners {
    @owners[index].number == limpet.number or @owners[index].skid is none
  }

  // Only the viewer lifts an owner.
  claim every index, limpet in old @owners {
    limpet.was_ever_lifted or not @owners[index].was_ever_lifted
  }

  @list_unguarded_gardens()
  @follow_up_missing_owners()
  @step_owners()
  owner.catch_poachers(edit @owners, @rock.water)
  @step_wanderers()
  @rock.step()
}

fn Shore.step_owners(edit self) {
  proved require every holder in @rock.turf.owners {
    if holder is some(number) { @owners[number % plots.size].ticks_absent < lapse_ticks }
  }

  claim every patch, holder in old @rock.turf.owners {
    holder is none or @rock.turf.owners[patch] == holder
  }

  claim @rock.turf.has_kept_credits(old @rock.turf)
  claim every index, limpet in old @owners {
    @owners[index].number == limpet.number
      and @owners[index].has_lived_on(
        limpet,
        @rock.turf.meal_since(:owner(limpet.number), old @rock.turf),
      )
  }

  claim every index, limpet in old @owners {
    @owners[index].has_kept_to_skid(limpet) and @owners[index].got_caught_in == limpet.got_caught_in
  }

  claim identical(@rock.water, old @rock.water)
  claim every index, limpet in old @owners {
    if limpet.is_present() {
      @owners[index].outing.obeys_homing_rule(limpet.outing, old @rock.water)
    }
  }

  claim every index, limpet in @owners {
    limpet.was_ever_lifted == (old @owners)[index].was_ever_lifted
      and (limpet.was_ever_lifted or limpet.is_safe(@rock.water, 1))
  }

  poachers = owner.poachers_among(@owners, @rock.water.tide.number)
  for turn, edit limpet in @owners {
    invariant every index, was in old @owners {
      meal = @rock.turf.meal_since(:owner(was.number), old @rock.turf)
      if index < turn { @owners[index].has_lived_on(was, meal) } else { meal == 0 }
    }

    invariant every holder in @rock.turf.owners {
      if holder is some(number) {
        number >= 0
          and (old @owners)[number % plots.size].number == number
          and (old @owners)[number % plots.size].ticks_absent < lapse_ticks
      }
    }

    limpet.step(edit @rock, edit @wanderers, poachers)
  }
}

fn Shore.step_wanderers(edit self) {
  claim identical(@owners, old @owners) and identical(@rock.water, old @rock.water)
  claim @rock.turf.owners == old @rock.turf.owners
  claim @rock.turf.has_kept_credits(old @rock.turf)
  claim every number: Int { @rock.turf.meal_since(:owner(number), old @rock.turf) == 0 }

  for edit limpet in @wanderers { limpet.step(edit @rock, edit @dice) }
  @jostle()
  @wanderers.retain(limpet => not limpet.is_gone())
  @settle_wanderer()
}

// A garden is unguarded from when its owner goes missing until it lapses.
fn Shore.list_unguarded_gardens(edit self) {
  @rock.unguarded.clear()
  for limpet in @owners {
    if not limpet.is_present() and limpet.ticks_absent < lapse_ticks {
      @rock.unguarded.push(limpet.number)
    }
  }
}

// This finishes with each plot before the next, so one tick's news comes in the plots' order.
fn Shore.follow_up_missing_owners(edit self) {
  claim identical(@rock.water, old @rock.water) and @remembers(old self)

  // Only a missing owner is succeeded, and its heir starts with a full reserve, and doesn't inherit
  // any credit, evictions or skid.
  claim every index, limpet in old @owners {
    identical(@owners[index], limpet)
      or (not limpet.is_present()
        and not @owners[index].was_ever_lifted
        and @owners[index].number != limpet.number
        and @owners[index].reserve.amount == 60_000
        and @owners[index].evictions == 0
        and @owners[index].skid is none
        and @rock.turf.eaten_by(:owner(@owners[index].number)) == 0)
  }

  // A garden lapses all at once, and only when its time is up.
  claim every patch, holder in old @rock.turf.owners {
    has_lapsed =
      holder is some(number) and (old @owners)[number % plots.size].ticks_absent == lapse_ticks
    @rock.turf.owners[patch] == (if has_lapsed { none } else { holder })
  }

  claim every holder in @rock.turf.owners {
    if holder is some(number) { @owners[number % plots.size].ticks_absent < lapse_ticks }
  }

  claim identical(@rock.turf.eaten, old @rock.turf.eaten)

  for index in 0..plots.size {
    invariant every patch, holder in old @rock.turf.owners {
      has_lapsed = holder is some(number)
        and number % plots.size < index
        and (old @owners)[number % plots.size].ticks_absent == lapse_ticks
      @rock.turf.owners[patch] == (if has_lapsed { none } else { holder })
    }

    if @owners[index].is_present() { continue }
    @report_new_death(index)
    @lapse_garden_if_due(index)
    @settle_heir_if_due(index)
  }
}

fn Shore.report_new_death(edit self, index: Size) {
  limpet = @owners[index]
  if limpet.ticks_absent > 0 { return }
  if limpet.activity == :dried_out { @news.push(:dried_out(limpet.number)) }
  if limpet.activity == :starved { @news.push(:starved(limpet.number)) }
}

fn Shore.lapse_garden_if_due(edit self, index: Size) {
  limpet = @owners[index]
  if limpet.ticks_absent != lapse_ticks { return }
  @rock.give_up_garden(limpet.number)
  @news.push(:garden_lapsed(limpet.number))
}

// An heir comes from the sea, so it waits for the old scar to be wet.
fn Shore.settle_heir_if_due(edit self, index: Size) {
  limpet = @owners[index]
  if limpet.ticks_absent < vacancy_ticks or @rock.water.lasts(limpet.outing.home.patch()) == 0 {
    return
  }

  heir = limpet.number + plots.size
  @news.push(:succeeded(limpet.number, heir))
  @gone_owners[limpet.number] = GoneOwner { evictions: limpet.evictions }
  @owners[index] = Owner(heir, owner.young_radius)
}

fn Shore.jostle(edit self) {
  bodies = @wanderers.map(limpet => limpet.body)
    + @owners.filter_map(limpet => if limpet.is_present() { limpet.body } else { none })
  for index, edit limpet in @wanderers {
    for other_index, other in bodies {
      if other_index != index and limpet.body.touches(other) { limpet.give_way(other, @rock) }
    }
  }
}

// The sea drops a larva on one patch at each tick. The more unguarded algae it finds there, the
// likelier it is to stay.
fn Shore.settle_wanderer(edit self) {
  // A newcomer doesn't inherit the credit of a wanderer that has gone.
  claim every index in old @wanderers.size..@wanderers.size {
    @rock.turf.eaten_by(:wanderer(@wanderers[index].number)) == 0
  }

  patch = @dice.below(patch_count)
  is_open = @rock.guard_of(patch) is none and @rock.water.lasts(patch) > 0
  vacancies = most_wanderers - @wanderers.size
  if is_open and @dice.below(40_000) < @rock.turf.heights[patch] * vacancies {
    @wanderers.push(Wanderer(@wanderers_ever, center_of(patch)))
    @wanderers_ever += 1
  }
}
