// A large limpet with a garden. It chooses where it would like to go, and its Outing has the last
// word.
import shading { Vec2, direction, random }
import ../rules/outing { Outing, margin }
import ../rules/tide { ticks_per_second }
import ./bites { Bite }
import ./body { Body, Pose }
import ./places { patch_at, patches_near, place_of, point_at }
import ./plot { Plot, plot_of }
import ./rock { Rock }

// Speeds are in patches for each tick.
const grazing_speed: F32 = 0.075
const walking_speed: F32 = 0.095

const ticks_per_bite = 6

// It isn't worth leaving the scar for less water than this.
const shortest_outing = 4 * ticks_per_second

pub type Activity = resting | eating | homing

// `scar` is the one place and heading at which its shell fits the rock. `mown` is how far it has
// got along its plot's rows, where it carries on after any interruption.
pub type Owner {
  pub readonly number: Size,
  pub readonly body: Body,
  pub readonly scar: Pose,
  pub readonly outing: Outing,
  pub readonly activity: Activity = :resting,
  mown: F32,
}

pub fn Owner.new(number: Size, radius: F32) -> Owner {
  home = point_at(plot_of(number).center + direction(random(number * 3) * 7) * 2.4)
  scar = Pose { at: place_of(home), heading: direction(random(number * 3 + 1) * 7) }
  Owner {
    number,
    body: Body(scar, radius),
    scar,
    outing: Outing(home, home),
    mown: random(number * 3 + 2) * plot.route_length,
  }
}

pub fn Owner.plot(self) -> Plot { plot_of(@number) }

// A larger limpet keeps a larger garden.
pub fn Owner.reach(self) -> F32 { @body.radius * 4 }

pub fn Owner.step(edit self, edit ground: Rock) {
  @body.begin_tick(@activity != :resting)
  if @outing.is_home() and @outing.expected_water(ground.water) < shortest_outing {
    @activity = :resting
    @body.turn(@scar.heading, 0.1)
  } else if @outing.is_returning() {
    @activity = :homing
    @body.turn(@scar.at - @body.at(), 0.3)
    @move(@body.at(), ground)
  } else {
    @activity = :eating
    @mow(edit ground)
  }
}

fn Owner.move(edit self, wish: Vec2, ground: Rock) {
  @outing.advance(point_at(wish), ground.water)
  @body.pose.at = place_of(@outing.at)
}

fn Owner.crawl_to(edit self, goal: Vec2, speed: F32, ground: Rock) {
  wish = @body.steer(goal, speed)
  @move(wish, ground)
}

// Whether a place is in its garden, and wet for long enough to go there.
fn Owner.can_visit(self, place: Vec2, ground: Rock) -> Bool {
  ground.owner_at(place) == @number and @outing.spare_at(point_at(place), ground.water) > 2 * margin
}

fn Owner.mow(edit self, edit ground: Rock) {
  goal = @next_to_mow(ground) else @body.at()
  if @body.distance_to(goal) > 0.8 { return @crawl_to(goal, walking_speed, ground) }

  @mown += grazing_speed
  @crawl_to(goal, grazing_speed, ground)
  if ground.water.now % ticks_per_bite == 0 { @trim(edit ground) }
}

// Skips ahead along the rows to a place that it can visit.
fn Owner.next_to_mow(edit self, ground: Rock) -> Vec2? {
  for _ in 0..80 {
    place = @plot().along_rows(@mown)
    outward = (place - @plot().center).normalize_or_zero()
    if @can_visit(place + outward * 1.4, ground) { return place }
    @mown = (@mown + 0.5).floor_mod(plot.route_length)
  }

  none
}

fn Owner.trim(edit self, edit ground: Rock) {
  for patch in patches_near(@body.mouth(), 1.3) {
    if ground.turf.owners[patch] == @number { _ = ground.turf.scrape(:owner(@number), patch) }
  }

  // Its teeth pass over anything that's shorter than the set height, and leave no mark.
  (from, to) = @body.swing_mouth(1.6, grazing_speed * F32(ticks_per_bite))
  if ground.turf.heights[patch_at(@body.mouth())] >= ground.turf.set_height {
    ground.bites.add(Bite { from, to, tick: F32(ground.water.now), is_trim: true })
  }
}
