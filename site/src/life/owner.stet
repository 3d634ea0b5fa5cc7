// A large limpet with a garden. It chooses where it would like to go, and its Outing has the last
// word.
import math { tau }
import shading { Vec2, direction, floor, modulo }
import ../rules/grid { Point }
import ../rules/outing { Outing }
import ../rules/reserve { Reserve }
import ../rules/skid { Skid }
import ../rules/stay { Stay, Turn }
import ../rules/tide { ticks_per_second }
import ../rules/water { Water }
import ./bites { Bite }
import ./body { Body, Pose }
import ./places { center_of, patch_at, patches_near, place_of, point_at }
import ./plot { Plot, plot_number, plot_of, plots }
import ./rock { Rock }
import ./wanderer { Wanderer }

part catching, guarding, handling, living, mowing, poaching, routine

// Speeds are in patches for each tick.
const walking_speed: F32 = 0.095

// It isn't worth leaving the scar for less water than this.
const shortest_outing = 4 * ticks_per_second

pub const young_radius: F32 = 1.25
const growth_per_tick: F32 = 0.00012

pub type Activity =
  | resting
  | eating
  | poaching
  | skidding
  | patrolling
  | shoving
  | homing
  | lifted
  | dried_out
  | starved

// The ticks that an owner has given to each of its jobs, in the latest tide that it was out in.
pub data Timesheet { tide: Size = 0, eating: Size = 0, guarding: Size = 0, homing: Size = 0 }

fn Timesheet.record(edit self, activity: Activity, tide_number: Size) {
  if activity != :resting and @tide != tide_number { self = Timesheet { tide: tide_number } }
  match activity {
    :eating | :poaching => @eating += 1
    :patrolling | :shoving => @guarding += 1
    :homing => @homing += 1
    :resting | :skidding | :lifted | :dried_out | :starved => {}
  }
}

pub type Owner {
  // Who and where it is. `scar` is the one place and heading at which its shell fits the rock.
  pub readonly number: Size,
  pub readonly body: Body,
  pub readonly scar: Pose,
  pub readonly outing: Outing,

  // What it's doing, and has done. `evictions` counts both the wanderers that it has shoved and the
  // poachers that it has caught. `stay` times its trimming on one spot.
  pub readonly activity: Activity = :resting,
  pub readonly spent: Timesheet = Timesheet {},
  pub readonly evictions: Size = 0,
  pub readonly stay: Stay = Stay(),

  // What it lives on, and for how long it has been lifted or dead.
  pub readonly moisture: Size = full_moisture,
  pub readonly reserve: Reserve = Reserve(),
  pub readonly ticks_absent: Size = 0,
  pub readonly was_ever_lifted: ProofOnly<Bool> = proof_only(false),

  // As a charger: the poacher that it went for in its last turn, and the last catch that it made.
  pub readonly quarry: Size? = none,
  pub readonly last_catch_made: Catch? = none,

  // As a poacher: the last tide in which it was caught. It has a `skid` from that catch until its
  // first turn in which it doesn't skid.
  pub readonly got_caught_in: Size? = none,
  pub readonly skid: Skid? = none,

  // What each job keeps from one turn to the next. Each type is in its job's file.
  routine: Routine = Routine {},
  mowing: Mowing,
  guarding: Guarding = Guarding {},
  poaching: Poaching = Poaching {},
}
  claim @ticks_absent == 0 or @activity is :lifted | :dried_out | :starved
  // Its shell and its scar are where the homing rule has them.
  claim identical(@body.pose.at, place_of(@outing.at))
  claim identical(@scar.at, place_of(@outing.home))
  // Running out of moisture or of food kills an owner, and nothing else does.
  claim @moisture <= full_moisture and (@activity == :dried_out) == (@moisture == 0)
  claim (@activity == :starved) == (@reserve.amount == 0)
  // It's just where its skid has got to, and no skid outlasts a lift or a death.
  claim if @skid is some(path) {
    path.at == @outing.at and @activity == (if path.ticks == 0 { :poaching } else { :skidding })
  }

pub fn adult_radius(number: Size) -> F32 { 1.7 + shading.random(number + 40) * 0.55 }

pub fn Owner.new(number: Size, radius: F32) -> Owner {
  home = point_at(plot_of(number).center + direction(shading.random(number * 3) * 7) * 2.4)
  scar = Pose { at: place_of(home), heading: direction(shading.random(number * 3 + 1) * 7) }
  Owner {
    number,
    body: Body(scar, radius),
    scar,
    outing: Outing(home, home),
    mowing: Mowing { progress: shading.random(number * 3 + 2) * plot.route_length },
  }
}

pub fn Owner.plot(self) -> Plot { plot_of(@number) }

// A larger limpet keeps a larger garden.
pub fn Owner.reach(self) -> F32 { @body.radius * 4 }

pub fn Owner.is_young(self) -> Bool { @body.radius < adult_radius(@number) }

pub fn Owner.is_alive(self) -> Bool { @activity is not :dried_out | :starved }

// Whether it's on the rock and alive.
pub fn Owner.is_present(self) -> Bool { @activity is not :lifted | :dried_out | :starved }

pub fn Owner.step(
  edit self,
  edit ground: Rock,
  edit wanderers: [Wanderer],
  poachers: [Poacher] = [],
) {
  // Whatever it chooses to do, it keeps the spec's four rules.
  claim ground.turf.has_spared_garden(@number, old ground.turf)
  claim if old @is_present() { @outing.obeys_homing_rule(old @outing, old ground.water) }
  claim ground.turf.is_only_staked(@number, old ground.turf)
  claim ground.turf.has_fed_only(:owner(@number), old ground.turf)

  // Only a hungry owner eats outside its garden, and not in a tide in which it has been caught. All
  // of that counts as poached, and nothing else.
  claim ground.turf.is_only_trimmed(@number, old ground.turf)
    or (old @reserve.is_hungry
      and @got_caught_in != ground.water.tide.number
      and ground.turf.is_only_poached(@number, old ground.turf))

  // It never starts a skid of its own. A turn in which it skids, even if it starves in it, leaves
  // the rock and the wanderers just as they were, and adds to none of its times.
  claim @has_kept_to_skid(old self)
  claim if (old self).next_skid(old ground) is some(next) {
    @activity is :skidding | :starved
      and @outing.at == next.at
      and identical(ground, old ground)
      and identical(wanderers, old wanderers)
      and (@quarry is none and @evictions == old @evictions)
      and (@spent == old @spent or @spent == Timesheet { tide: ground.water.tide.number })
  } else {
    @activity != :skidding
  }

  // Each turn that it lives through is added to its stay, which limits the trimming on one spot.
  claim if @is_present() {
    @stay.turns == old @stay.turns + [Turn { at: @outing.at, has_trimmed: @activity == :eating }]
  }

  // It soaks or dries while it's on the rock, and never puts itself in danger of drying.
  claim if old @is_present() { @moisture == moisture_after(old @moisture, @outing, ground) }
  claim if (old self).is_safe(old ground.water, 0) { @is_safe(ground.water, 1) }

  // Its reserve changes only by what it eats and burns.
  claim @has_lived_on(old self, ground.turf.meal_since(:owner(@number), old ground.turf))

  // Wherever it has been dragged to, it only puts off going home if that's safe.
  claim if old @is_present() { @outing.is_returning() or @is_safe(ground.water, 1) }

  // It only rests on its scar, and only while that has under four seconds of water.
  claim if @activity == :resting {
    @outing.is_home() and ground.water.lasts(@outing.home.patch()) < 4 * ticks_per_second
  }

  // For a missing owner, only time passes.
  claim @ticks_absent == (if old @is_present() { 0 } else { old @ticks_absent + 1 })
  claim old @is_present()
    or (identical(ground.turf, old ground.turf) and @moisture == old @moisture)
  claim old @is_present() or (@activity == old @activity and identical(@outing, old @outing))

  claim @number == old @number and @was_ever_lifted == old @was_ever_lifted
  claim @got_caught_in == old @got_caught_in and identical(ground.water, old ground.water)
  claim every index, other in wanderers { other.number == (old wanderers)[index].number }

  @body.begin_tick(@is_present() and @activity != :resting)
  @quarry = none
  if not @is_present() {
    @ticks_absent += 1
    return
  }

  eaten_before = ground.turf.eaten_by(:owner(@number))
  @act(edit ground, edit wanderers, poachers)
  @spent.record(@activity, ground.water.tide.number)
  @note_stay(ground.water.tide.number)
  @soak_or_dry(ground)
  @digest(ground.turf.eaten_by(:owner(@number)) - eaten_before)
  if @is_young() { @body.radius += growth_per_tick }
}

// Since `before`, it has taken one step of the homing rule, and kept all that it lives on.
spec fn Owner.has_moved_safely(self, before: Owner, water: Water) -> Bool {
  @outing.obeys_homing_rule(before.outing, water)
    and @is_present()
    and (@is_safe(water, 1) or (@outing.is_returning() and not before.is_safe(water, 0)))
    and (@number, @moisture, @reserve, @got_caught_in)
      == (before.number, before.moisture, before.reserve, before.got_caught_in)
    and identical(@body.radius, before.body.radius)
}

fn Owner.act(edit self, edit ground: Rock, edit wanderers: [Wanderer], poachers: [Poacher]) {
  proved require @is_present()
  claim ground.turf.has_fed_only(:owner(@number), old ground.turf)
  claim ground.turf.has_spared_garden(@number, old ground.turf)
  claim ground.turf.is_only_staked(@number, old ground.turf)
  claim if @activity == :poaching {
    (old self).may_poach(ground.water.tide.number)
      and ground.turf.is_only_poached(@number, old ground.turf)
  } else {
    ground.turf.is_only_trimmed(@number, old ground.turf)
  }

  claim identical(@stay, old @stay) and (@activity != :eating or @stay.allows_trimming())
  claim @skid == (old self).next_skid(old ground)
    and (@activity == :skidding) == (@skid is not none)
  claim if @activity == :skidding {
    identical(ground, old ground)
      and identical(wanderers, old wanderers)
      and (@quarry, @evictions, @spent) == (old @quarry, old @evictions, old @spent)
      and ground.water.lasts(@outing.at.patch()) > 0
  }

  claim @has_moved_safely(old self, ground.water) and identical(ground.water, old ground.water)
  claim if @activity == :resting {
    @outing.is_home() and ground.water.lasts(@outing.home.patch()) < 4 * ticks_per_second
  }

  next_skid = @next_skid(ground)
  @skid = none
  if next_skid is some(next) {
    @skid_on(next, ground)
  } else if @outing.is_home() and @outing.expected_water(ground.water) < shortest_outing {
    (@activity, @routine.ticks_out) = (:resting, 0)
    @body.turn(@scar.heading, 0.1)
  } else if @outing.is_returning() {
    @activity = :homing
    @body.turn(@scar.at - @body.at(), 0.3)
    @move(@body.at(), ground)
  } else if @next_to_poach(ground) is some(goal) {
    @activity = :poaching
    @poach(goal, edit ground)
  } else if @poacher_in_sight(poachers, ground) is some(poacher) {
    @activity = :shoving
    @charge_poacher(poacher, ground)
  } else {
    @work(edit ground, edit wanderers)
  }
}

fn Owner.move(edit self, wish: Vec2, ground: Rock) {
  proved require @skid is none

  @outing.advance(point_at(wish), ground.water)
  @body.pose.at = place_of(@outing.at)
}

// Returns false if dry rock bars the way. Then it edges homeward, since there's a wet way from its
// scar to any place that it can visit.
fn Owner.crawl_to(edit self, goal: Vec2, speed: F32, ground: Rock) -> ignorable Bool {
  proved require @skid is none

  ahead = @body.steer(goal, speed)
  is_clear = @can_return_from(ahead, ground)
  @move(if is_clear { ahead } else { place_of(@outing.nearer().at) }, ground)
  is_clear
}

fn Owner.can_return_from(self, place: Vec2, ground: Rock) -> Bool {
  @outing.spare_at(point_at(place), ground.water) > 0
}

// Whether a place is in its garden, and wet for long enough to go there.
fn Owner.can_visit(self, place: Vec2, ground: Rock) -> Bool {
  ground.owner_at(place) == @number and @can_return_from(place, ground)
}
