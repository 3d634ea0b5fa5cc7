// A small limpet with no home, which scrapes bare whatever it crosses. It keeps to open rock until
// hunger drives it into a garden.
import random { Rng }
import shading { Vec2, direction }
import ../rules/tide { ticks_per_second }
import ./bites { Bite }
import ./body { Body, Pose }
import ./places { patch_at, patches_near }
import ./plot { plot_of }
import ./rock { Rock }
import ./terrain

const speed: F32 = 0.05
const ticks_per_bite = 7
const full_belly = 5000
const hungry_belly = 2400
const hunger_per_tick = 4
const fright_ticks = 4 * ticks_per_second

// Each lives for between one and two times this long.
const lifespan = 270 * ticks_per_second

// It goes on feeding until the ebb is this far below it, by when the owners have gone home.
const damp_levels = 50

pub type Mood = roaming | raiding | fleeing | leaving

// `mouthful` is what its last few bites have given it. After a shove, `slide_velocity` is how far
// it slides in the next tick, and `fright` counts down the ticks that it runs for.
pub type Wanderer {
  pub readonly number: Size,
  pub readonly body: Body,
  pub readonly mood: Mood = :roaming,
  course: Vec2,
  belly: Int,
  mouthful: Int = 0,
  age: Size = 0,
  pub readonly slide_velocity: Vec2 = Vec2.zero(),
  fright: Size = 0,
}

// It settles from the water as a speck, and soon grows.
pub fn Wanderer.new(number: Size, at: Vec2) -> Wanderer {
  heading = direction(shading.random(number) * 7)
  belly = hungry_belly + number * 617 % 2000
  Wanderer { number, body: Body(Pose { at, heading }, 0.1), course: heading, belly }
}

pub fn Wanderer.is_gone(self) -> Bool { @body.radius < 0.05 }

pub fn Wanderer.is_sliding(self) -> Bool { @slide_velocity.length() > 0.03 }

pub fn Wanderer.be_shoved(edit self, way: Vec2) {
  (@slide_velocity, @course, @fright, @mood) = (way * 0.5, way, fright_ticks, :fleeing)
}

pub fn Wanderer.step(edit self, edit ground: Rock, edit dice: Rng) {
  claim ground.turf.has_fed_only(:wanderer(@number), old ground.turf)
  claim ground.turf.owners == old ground.turf.owners
  claim ground.turf.set_height == old ground.turf.set_height
  claim @number == old @number and identical(ground.water, old ground.water)

  is_damp = ground.water.lasts(patch_at(@body.at())) > 0 or @is_behind_the_ebb(ground)
  @body.begin_tick(is_damp and @mood != :leaving)
  @age += 1
  @belly -= hunger_per_tick
  if @is_sliding() { return @slide(ground) }
  if not is_damp { return }

  @mood = @next_mood()
  full_size = if @mood == :leaving { 0 } else { 0.68 + shading.random(@number + 99) * 0.25 }
  @body.radius = shading.mix(@body.radius, full_size, 0.05)
  if @mood == :leaving { return }

  @fright = max(@fright - 1, 0)
  @crawl(if @mood == :fleeing { speed * 1.5 } else { speed }, ground)
  if @age % ticks_per_bite == 0 {
    if @mood != :fleeing { @scrape(edit ground) }
    @course = @sniff(ground, edit dice)
  }
}

// Slides out from under another shell.
pub fn Wanderer.give_way(edit self, other: Body, ground: Rock) {
  away = @body.at() - other.at()
  overlap = @body.radius + other.radius - away.length()
  @move_to(@body.at() + away.normalize_or_zero() * min(overlap * 0.3, 0.12), ground)
}

fn Wanderer.is_behind_the_ebb(self, ground: Rock) -> Bool {
  elevation = ground.water.elevations[patch_at(@body.at())]
  not ground.water.tide.is_rising and ground.water.tide.level + damp_levels > elevation
}

// A starved or aged wanderer lets go of the rock, and the sea takes it. Only a shove ends a raid.
fn Wanderer.next_mood(self) -> Mood {
  if @belly <= 0 or @age > lifespan + @number * 1777 % lifespan { return :leaving }
  match @mood {
    :roaming => if @belly < hungry_belly { :raiding } else { :roaming }
    :fleeing => if @fright > 0 { :fleeing } else { :roaming }
    :raiding | :leaving => @mood
  }
}

// Nothing stops a slide. Over the edge of the turf, a wanderer loses its grip and the sea takes it.
fn Wanderer.slide(edit self, ground: Rock) {
  @body.pose.at += @slide_velocity
  if not ground.has_turf(patch_at(@body.at())) { @mood = :leaving }
  @body.spin(@slide_velocity.length())
  @slide_velocity = @slide_velocity * 0.84
}

fn Wanderer.crawl(edit self, pace: F32, ground: Rock) {
  next = @body.steer(@body.at() + @course, pace)
  @move_to(next, ground)
}

fn Wanderer.move_to(edit self, next: Vec2, ground: Rock) {
  if ground.has_turf(patch_at(next)) {
    @body.pose.at = next
  } else {
    @course = (terrain.middle - next).normalize_or_zero()
  }
}

fn Wanderer.scrape(edit self, edit ground: Rock) {
  var eaten = 0
  for patch in patches_near(@body.mouth(), 0.72) {
    eaten += ground.turf.scrape(:wanderer(@number), patch)
  }

  @belly = min(@belly + eaten, full_belly)
  @mouthful = @mouthful * 3 / 4 + eaten

  // Teeth leave no mark on rock that's already bare.
  (from, to) = @body.swing_mouth(0.9, speed * F32(ticks_per_bite))
  if @mouthful > 25 {
    ground.bites.add(Bite { from, to, tick: F32(ground.water.now), kind: :scrape })
  }
}

// Tries a few directions ahead, and veers toward the most appealing.
fn Wanderer.sniff(self, ground: Rock, edit dice: Rng) -> Vec2 {
  var best = @body.pose.heading, best_appeal = Int.min_value()
  for turn in -2..=2 {
    way = @body.pose.heading.rotate(direction(F32(turn) * 0.65))
    appeal = @appeal(way, ground) + dice.below(40) - turn.abs() * 14
    if appeal > best_appeal { (best, best_appeal) = (way, appeal) }
  }

  (best + @body.pose.heading).normalize_or_zero()
}

fn Wanderer.appeal(self, way: Vec2, ground: Rock) -> Int {
  place = @body.at() + way * 2.2
  patch = patch_at(place)
  if not ground.has_turf(patch) { return ground.water.elevations[patch] - 5000 }

  // If every way leads through a garden, the best is the one that's nearest to its edge.
  if ground.guard_of(patch) is some(owner) and @mood != :raiding {
    return (plot_of(owner).reach_to(place) * 100).to_int_clamped(0, 1500) - 2000
  }

  ground.turf.heights[patch] + ground.unguarded.sum(owner => @lure(plot_of(owner).center, way))
}

// An unguarded garden draws wanderers from some way off.
fn Wanderer.lure(self, garden: Vec2, way: Vec2) -> Int {
  if not 6 < @body.distance_to(garden) < 24 { return 0 }
  ((garden - @body.at()).normalize_or_zero().dot(way) * 90).to_int_clamped()
}
