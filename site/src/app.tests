// Looks in the picture for each kind of thing that the viewer watches.
import shading { Vec2, direction, vec2 }
import test_tabs { BrowserTab, TestColor, css, open_blank_tab, open_tab, wait }
import ./helpers { Framing, first_view, framing, steer }
import ./life/fixtures { coral, figaro, floyd, mabel, odette, otis, run_for, shore_after }
import ./life/owner { Owner }
import ./life/places { center_of, patches_near, place_of }
import ./life/shore { Shore }
import ./life/terrain
import ./picture/fringe
import ./rules/grid { patch_count }

with test_tabs

// A place between the gardens, which the tide has yet to reach when the page opens.
const bare_rock: Vec2 = vec2(44.5, 38.5)

test "a browser with no GPU is told what it needs" {
  expect open_tab("/").is_visible("This page needs WebGPU.")
}

// These are one test so that they take turns. A GPU that's drawn in software keeps every core busy,
// and beside several of them, a page can't load in the 30 seconds that it's given. So add a new
// look to this list, and don't give it a test of its own.
test "the picture shows each kind of thing that the viewer watches" {
  set_time_limit(11520s)
  on_fresh_page(look_at_gardens, is_drawn: true)
  on_fresh_page(look_at_sea, is_drawn: true)
  on_fresh_page(look_at_high_tide)
  on_fresh_page(look_at_scratches)
  on_fresh_page(look_at_shove)
  on_fresh_page(look_at_catch)
  on_fresh_page(look_at_skid)
  on_fresh_page(look_at_hunger_by_night)
  on_fresh_page(look_at_splash)
  on_fresh_page(look_at_drag, is_drawn: true)
  on_fresh_page(look_at_chosen_owner, is_drawn: true)
  on_fresh_page(look_at_shifted_view)
  on_fresh_page(look_after_losing_gpu, is_drawn: true)
}

// The look begins a second after the page opens. A frame takes seconds to draw, so that moment
// `is_drawn` only for the looks that need it.
fn on_fresh_page(look: fn(BrowserTab), is_drawn: Bool = false) {
  tab = open_blank_tab()
  tab.add_gpu()
  tab.resize(912, 608)
  tab.set_frame_rate(4)

  // The stone is painted as the page loads, and the last look may have left drawing off.
  tab.set_gpu_drawing(true)
  tab.visit("/")
  tab.set_gpu_drawing(false)
  if is_drawn { skip(tab, 1s) } else { wait(1s) }
  look(tab)
  tab.close()
}

fn skip(tab: BrowserTab, time: Duration) {
  tab.set_gpu_drawing(false)
  wait(time - 250ms)
  tab.set_gpu_drawing(true)
  wait(250ms)
}

fn color_at(tab: BrowserTab, at: Vec2, seen: Framing = first_view) -> TestColor {
  pixel = seen.pixel_of(at).to_f64()
  tab.color_at(css("canvas"), pixel.x, pixel.y)
}

// Whether a place is clear of every shell and scar.
fn is_in_the_open(world: Shore, at: Vec2) -> Bool {
  world.owners.all(limpet => limpet.body.distance_to(at) > 4 and (limpet.scar.at - at).length() > 4)
    and world.wanderers.all(limpet => limpet.body.distance_to(at) > 2)
}

fn is_green(color: TestColor) -> Bool { color.g > color.r + 15 and color.g > color.b + 15 }

// Of 16 places on a ring that a new splash would cover, how many are white.
fn white_around(tab: BrowserTab, at: Vec2) -> Int {
  List
    .filled_by(16, k => color_at(tab, at + direction(F32(k) * 0.39) * 5.3))
    .count(color => color.b > 200)
}

// A shell is boldly marked, where a scar is plain.
fn contrast_around(tab: BrowserTab, at: Vec2) -> Int {
  reds = List.filled_by(6, k => color_at(tab, at + direction(F32(k)) * 0.7).r).sorted()
  reds[5] - reds[0]
}

// The gardens are green, with sandstone between them and starfish around them.
fn look_at_gardens(tab: BrowserTab) {
  (garden, stone) = (color_at(tab, vec2(37, 33)), color_at(tab, bare_rock))
  expect garden.g > garden.r + 30 and garden.g > garden.b + 20
  expect stone.r > stone.g > stone.b > 80

  // A starfish is purple or gold, and so has far more red in it than the sea has.
  for at in fringe.starfish_places() { expect color_at(tab, at).r > 150 }
}

// The sea surrounds the rock, and the tide comes in over it.
fn look_at_sea(tab: BrowserTab) {
  (offshore, dry) = (color_at(tab, vec2(0, 0)), color_at(tab, bare_rock))
  expect offshore.b > offshore.g > offshore.r + 30

  skip(tab, 17s)
  wet = color_at(tab, bare_rock)
  expect wet.r - wet.b < dry.r - dry.b - 20
}

// At high tide, the animals and their marks are drawn where they are.
fn look_at_high_tide(tab: BrowserTab) {
  skip(tab, 17s)
  world = shore_after(18s)
  expect_algae_where_it_stands(tab, world)
  expect_stitches(tab, world)
  expect_owners_and_scars(tab, world)
  expect_pale_tooth_marks(tab, world)
  expect_red_wanderers(tab, world)
}

fn expect_algae_where_it_stands(tab: BrowserTab, world: Shore) {
  var lush = 0, bare = 0
  for patch in 0..patch_count by 37 {
    at = center_of(patch)
    if not world.rock.has_turf(patch) or not is_in_the_open(world, at) { continue }
    heights = patches_near(at, 1).map(near => world.rock.turf.heights[near])
    if heights.all(height => height >= 500) {
      expect is_green(color_at(tab, at))
      lush += 1
    } else if heights.all(height => height < 60) {
      expect not is_green(color_at(tab, at))
      bare += 1
    }
  }

  expect lush >= 10 and bare >= 5
}

// The thread runs about half a patch inside the border, and is paler than anything near it.
fn expect_stitches(tab: BrowserTab, world: Shore) {
  var edge = vec2(70.5, 48.5)
  while world.rock.owner_at(edge + vec2(0, 1)) == otis { edge.y += 1 }
  colors = List.filled_by(15, k => color_at(tab, edge + vec2(F32(k / 5) * 0.4, F32(k % 5 - 2) / 8)))
  expect colors.any(color => color.g > 205 and color.b > 190)
}

fn expect_owners_and_scars(tab: BrowserTab, world: Shore) {
  for limpet in world.owners {
    // A frame that falls right on a tick shows where the last step began.
    apex = color_at(tab, limpet.body.last_pose.at + limpet.body.last_pose.heading * 0.38 - 0.08)
    expect apex.r > 185 and apex.b > 170
    if limpet.body.distance_to(limpet.scar.at) > 4 {
      expect not is_green(color_at(tab, limpet.scar.at))
    }
  }
}

fn expect_pale_tooth_marks(tab: BrowserTab, world: Shore) {
  marks = world.rock.bites.since(world.rock.bites.count - 1500)
    .filter(bite => bite.kind == :trim and is_in_the_open(world, bite.from))

  contrast = marks[..12].sum(bite => {
    (middle, aside) = (bite.from.mix(bite.to, 0.5), (bite.to - bite.from).perpendicular() * 0.13)
    color_at(tab, middle).r - color_at(tab, middle + aside).r
  })

  // The faded marks of the last mowing lie in the same places, but are far fainter than this.
  expect contrast > 12 * 50
}

fn expect_red_wanderers(tab: BrowserTab, world: Shore) {
  for limpet in world.wanderers[..6] {
    flank = color_at(tab, limpet.body.last_pose.at - limpet.body.last_pose.heading * 0.3)
    expect flank.r > flank.g + 25
  }
}

// A wanderer's scratches in Mabel's garden are paler than the ground beside them.
fn look_at_scratches(tab: BrowserTab) {
  skip(tab, 14s)
  world = shore_after(15s)
  marks = world.rock.bites.since(0).filter(
    bite => bite.kind == :scrape
      and F32(world.rock.water.now) - bite.tick < 60 * 20
      and world.rock.owner_at(bite.from) == mabel
      and bite.from.y < 10
      and bite.from.x < 68
      and is_in_the_open(world, bite.from)
  )
  expect marks.size >= 10

  // The scratches are too close together to tell apart without zooming in.
  tab.set_gpu_drawing(false)
  tab.press_in("Pause", "enter")
  tab.press("shift+tab")
  sight = steer(tab, terrain.middle, vec2(64, 9))
  for _ in 0..20 { tab.press("+") }
  skip(tab, 250ms)

  seen = framing(tab, sight, scale: 46)
  contrasts = marks.map(bite => {
    (middle, aside) = (bite.from.mix(bite.to, 0.5), (bite.to - bite.from).perpendicular() * 0.17)
    reds = [middle, middle + aside, middle - aside].map(at => color_at(tab, at, seen: seen).r)
    reds[0] - (reds[1] + reds[2]) / 2
  })

  expect contrasts.count(contrast => contrast > 25) > marks.size * 2 / 3
}

fn colors_on_ring(tab: BrowserTab, at: Vec2, radius: F32) -> List<TestColor> {
  List.filled_by(12, k => color_at(tab, at + direction(F32(k) * 0.52) * radius))
}

// A few places on a ring may just be a red wanderer, or white foam.
fn has_red_ring(tab: BrowserTab, limpet: Owner) -> Bool {
  colors_on_ring(tab, limpet.body.last_pose.at, limpet.body.radius + 0.35)
      .count(color => color.r > 150 and color.r > color.g + 40)
    >= 8
}

// The radius of the white ring around a wanderer, if it has one.
fn ripple_around(tab: BrowserTab, world: Shore, number: Size) -> F32? {
  limpet = world.wanderers.first_where(other => other.number == number) else panic("it has gone")
  ripple_at(tab, limpet.body.last_pose.at)
}

fn ripple_at(tab: BrowserTab, at: Vec2) -> F32? {
  List
    .filled_by(16, k => 1.1 + F32(k) * 0.1)
    .first_where(
      radius => colors_on_ring(tab, at, radius)
          .count(color => min(color.r, min(color.g, color.b)) > 170)
        >= 8
    )
}

// A charging owner has a red ring, and a white ripple spreads from the wanderer that it rams.
fn look_at_shove(tab: BrowserTab) {
  skip(tab, 4500ms)
  var world = shore_after(5s)
  run_for(edit world, 500ms)
  rammed = 1
  expect world.owners[floyd].activity == :shoving and has_red_ring(tab, world.owners[floyd])
  expect world.owners[odette].activity == :shoving and has_red_ring(tab, world.owners[odette])
  expect world.owners[figaro].activity == :eating and not has_red_ring(tab, world.owners[figaro])
  expect ripple_around(tab, world, rammed) is none

  evictions = world.owners[floyd].evictions
  skip(tab, 500ms)
  run_for(edit world, 500ms)
  expect world.owners[floyd].evictions == evictions + 1
  first = ripple_around(tab, world, rammed)

  skip(tab, 250ms)
  run_for(edit world, 250ms)
  second = ripple_around(tab, world, rammed)
  expect first is some(inner) and second is some(outer) and outer > inner + 0.4
}

fn expect_violet_on_the_hungry(tab: BrowserTab, world: Shore) {
  expect 0 < world.owners.count(limpet => limpet.reserve.is_hungry) < 15
  for limpet in world.owners {
    violet = [0, 2, 4]
      .map(k => limpet.body.last_pose.at + direction(F32(k)) * limpet.body.radius * 0.55)
      .map(at => color_at(tab, at))
      .count(color => color.b > 200 and color.r > color.g + 50)
    expect if limpet.reserve.is_hungry { violet >= 2 } else { violet == 0 }
  }
}

fn expect_poachers_scratches(tab: BrowserTab, world: Shore) {
  marks = world.rock.bites.since(world.rock.bites.count - 3000).filter(
    bite => bite.kind == :poach
      and world.owners.all(limpet => limpet.body.distance_to(bite.from.mix(bite.to, 0.5)) > 3)
  )
  expect marks.size >= 4

  contrasts = marks.map(bite => {
    (middle, aside) = (
      bite.from.mix(bite.to, 0.5),
      (bite.to - bite.from).normalize_or_zero().perpendicular() * 0.27,
    )
    reds = [middle, middle + aside, middle - aside].map(at => color_at(tab, at).r)
    reds[0] - min(reds[1], reds[2])
  })

  expect contrasts.count(contrast => contrast > 25) > marks.size * 2 / 3
}

// By day, a hungry owner is marked in violet, and catching it gives a red ring and a ripple.
fn look_at_catch(tab: BrowserTab) {
  tab.type("Set height", "900")
  var world = shore_after(1s), frames = 0
  world.set_height(900)
  while world.owners.all(limpet => limpet.last_catch_made is none) {
    run_for(edit world, 250ms)
    frames += 1
  }

  skip(tab, 250ms * frames)
  charger =
    world.owners.first_where(limpet => limpet.last_catch_made is not none) else panic("no catch")
  touch = charger.last_catch_made else panic("no catch")
  expect has_red_ring(tab, charger)
  first = ripple_at(tab, touch.at)
  expect_violet_on_the_hungry(tab, world)
  expect_poachers_scratches(tab, world)

  skip(tab, 250ms)
  expect first is some(inner) and ripple_at(tab, touch.at) is some(outer) and outer > inner + 0.4
}

fn has_violet_ring(tab: BrowserTab, at: Vec2, radius: F32) -> Bool {
  colors_on_ring(tab, at, radius * 0.55).count(color => color.b > 200 and color.r > color.g + 50)
    >= 8
}

// Odette is drawn where her skid has taken her, and no longer where she was caught.
fn look_at_skid(tab: BrowserTab) {
  tab.type("Set height", "900")
  var world = shore_after(1s)
  world.set_height(900)
  var frames = 0
  while world.owners.all(limpet => limpet.skid?.ticks is not some(15..=19)) {
    run_for(edit world, 250ms)
    frames += 1
  }

  skip(tab, 250ms * frames)
  limpet = world.owners[odette]
  caught_at = place_of(limpet.skid?.from else panic("Odette wasn't the first to be caught"))
  expect limpet.body.distance_to(caught_at) > 3.5
  expect has_violet_ring(tab, limpet.body.last_pose.at, limpet.body.radius)
  expect not has_violet_ring(tab, caught_at, limpet.body.radius)
}

// By night, Floyd is marked in violet, and his card says that he's hungry and poaching.
fn look_at_hunger_by_night(tab: BrowserTab) {
  tab.set_gpu_drawing(false)
  tab.click("10×")
  wait(22s)
  tab.click("Pause")
  skip(tab, 250ms)
  world = shore_after(221s)
  expect color_at(tab, bare_rock).b > color_at(tab, bare_rock).r
  expect_violet_on_the_hungry(tab, world)

  tab.set_gpu_drawing(false)
  first_view.click(tab, world.owners[floyd].body.at())
  expect tab.texts(css(".owner :is(h2, strong, p)")) == ["Floyd", "Hungry", "Poaching"]
}

// A click at low tide throws spray, and leaves a puddle just there.
fn look_at_splash(tab: BrowserTab) {
  skip(tab, 46s)
  elsewhere = vec2(70, 58)
  (dry, dry_elsewhere) = (color_at(tab, bare_rock), color_at(tab, elsewhere))
  expect white_around(tab, bare_rock) <= 1

  first_view.click(tab, bare_rock)
  skip(tab, 250ms)
  expect white_around(tab, bare_rock) >= 4

  skip(tab, 2s)
  expect color_at(tab, bare_rock).b > dry.b + 20
  expect (color_at(tab, elsewhere).b - dry_elsewhere.b).abs() < 10
}

// A dragged owner leaves its scar, follows the pointer, and lands where it's let go.
fn look_at_drag(tab: BrowserTab) {
  tab.click("Pause")
  (scar, lawn) = (shore_after(1s).owners[odette].scar.at, vec2(37, 33))
  expect is_green(color_at(tab, lawn)) and contrast_around(tab, scar) > 60

  first_view.drag(tab, scar, lawn)
  skip(tab, 250ms)
  expect not is_green(color_at(tab, lawn)) and not is_green(color_at(tab, lawn - vec2(0, 2.1)))
  expect contrast_around(tab, scar) < 30

  tab.pointer_up()
  skip(tab, 250ms)
  expect not is_green(color_at(tab, lawn)) and is_green(color_at(tab, lawn - vec2(0, 2.1)))
}

// The chosen owner is ringed, and one that's hurrying home has a gold dot on its scar.
fn look_at_chosen_owner(tab: BrowserTab) {
  limpet = shore_after(1s).owners[odette]
  beside = limpet.scar.at + vec2(limpet.body.radius + 0.9, 0)
  expect color_at(tab, beside).b < 180
  first_view.click(tab, limpet.scar.at)
  skip(tab, 250ms)
  expect color_at(tab, beside).b > 230

  first_view.drag(tab, limpet.scar.at, vec2(62, 36))
  tab.pointer_up()
  skip(tab, 250ms)
  dot = color_at(tab, limpet.scar.at)
  expect dot.r > 240 and dot.g > 200 and dot.b < 120
}

// When the view shifts for a card, the owner is drawn where a pointer finds it.
fn look_at_shifted_view(tab: BrowserTab) {
  tab.click("Pause")
  tab.set_gpu_drawing(false)
  for _ in 0..15 { tab.click("Next owner") }
  skip(tab, 250ms)

  (seen, shell) = (framing(tab), shore_after(1s).owners[coral].body)
  expect seen.corner != vec2(24, 40)
  for way in [vec2(1, 0), vec2(0, 1), vec2(-1, 0), vec2(0, -1)] {
    expect color_at(tab, shell.last_pose.at + way * (shell.radius + 0.9), seen: seen).b > 200
  }

  seen.drag(tab, shell.at(), vec2(60, 30))
  expect tab.texts(css(".owner :is(h2, p)")) == ["Coral", "Lifted away"]
}

// The shore goes on while the GPU is away, and is drawn again by night.
fn look_after_losing_gpu(tab: BrowserTab) {
  by_day = color_at(tab, bare_rock)
  tab.click("10×")
  skip(tab, 24s)

  // The stone is painted once when the GPU comes back, so drawing has to stay on for that.
  tab.lose_gpu(missing_for: 1s)
  wait(2500ms)
  by_night = color_at(tab, bare_rock)
  expect 20 < by_night.r < by_day.r - 30 and by_night.b > by_night.r
  expect tab.is_visible("Tide 8") and not tab.is_visible("This page needs WebGPU.")
}
