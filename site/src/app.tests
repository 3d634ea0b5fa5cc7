import shading { Vec2, direction, vec2 }
import test_tabs { BrowserTab, TestColor, becomes_true, css, open_blank_tab, open_tab, wait }
import ./life/shore { Shore }
import ./panels/words

with test_tabs

// A place between the gardens, which the tide has yet to reach when the page opens.
const bare_rock: Vec2 = vec2(44.5, 38.5)

// In a window of this size a patch is 8 pixels wide, and the grid begins at (24, 40).
fn open_shore() -> BrowserTab {
  tab = open_blank_tab()
  tab.add_gpu()
  tab.resize(912, 608)
  tab.set_frame_rate(4)
  tab.visit("/")
  wait(250ms)
  skip(tab, 750ms)
  tab
}

fn skip(tab: BrowserTab, time: Duration) {
  tab.set_gpu_drawing(false)
  wait(time - 250ms)
  tab.set_gpu_drawing(true)
  wait(250ms)
}

fn point_at(tab: BrowserTab, at: Vec2) {
  tab.point_at(css("canvas"), F64(at.x) * 8.0 + 24.0, F64(at.y) * 8.0 + 40.0)
}

fn click_at(tab: BrowserTab, at: Vec2) {
  point_at(tab, at)
  tab.pointer_down()
  tab.pointer_up()
}

fn drag(tab: BrowserTab, from: Vec2, to: Vec2) {
  point_at(tab, from)
  tab.pointer_down()
  point_at(tab, to)
}

fn color_at(tab: BrowserTab, at: Vec2) -> TestColor {
  tab.color_at(css("canvas"), F64(at.x) * 8.0 + 24.0, F64(at.y) * 8.0 + 40.0)
}

// The dice have a fixed seed, so this one is just like the page's, that many seconds after it
// opens.
fn shore_after(seconds: Int) -> Shore {
  var world = Shore.established()
  for _ in 0..(seconds + 1) * 20 { world.step() }
  world
}

// Whether a place is clear of every shell and scar.
fn is_in_the_open(world: Shore, at: Vec2) -> Bool {
  world.owners.all(limpet => limpet.body.distance_to(at) > 4 and (limpet.scar.at - at).length() > 4)
}

fn is_green(color: TestColor) -> Bool { color.g > color.r + 5 and color.g > color.b + 10 }

// Of 16 places on a ring that a new splash would cover, how many are white.
fn white_around(tab: BrowserTab, at: Vec2) -> Int {
  List
    .filled_by(16, k => color_at(tab, at + direction(F32(k) * 0.39) * 5.3))
    .count(color => color.b > 200)
}

// A shell is boldly marked, where a scar is plain.
fn contrast_around(tab: BrowserTab, at: Vec2) -> Int {
  reds = List.filled_by(6, k => color_at(tab, at + direction(F32(k)) * 0.7).r).sorted()
  reds[5] - reds[0]
}

test "a browser with no GPU is told what it needs" {
  expect open_tab("/").is_visible("This page needs WebGPU.")
}

test "the gardens are green, and the rock between them is sandstone" {
  set_time_limit(720s)
  tab = open_shore()
  (garden, stone) = (color_at(tab, vec2(56, 34)), color_at(tab, bare_rock))
  expect garden.g > garden.r + 30 and garden.g > garden.b + 20
  expect stone.r > stone.g > stone.b > 80
}

test "the sea surrounds the rock, and the tide comes in over it" {
  set_time_limit(720s)
  tab = open_shore()
  (offshore, dry) = (color_at(tab, vec2(0, 0)), color_at(tab, bare_rock))
  expect offshore.b > offshore.g > offshore.r + 30

  skip(tab, 17s)
  wet = color_at(tab, bare_rock)
  expect wet.r - wet.b < dry.r - dry.b - 20
}

test "each owner is drawn where it is, and leaves a bare scar behind" {
  set_time_limit(720s)
  tab = open_shore()
  skip(tab, 17s)
  for limpet in shore_after(17).owners {
    // A frame that falls right on a tick shows where the last step began.
    apex = color_at(tab, limpet.body.last_pose.at + limpet.body.last_pose.heading * 0.38 - 0.08)
    expect apex.r > 185 and apex.b > 170
    if limpet.body.distance_to(limpet.scar.at) > 4 {
      expect not is_green(color_at(tab, limpet.scar.at))
    }
  }
}

test "tooth marks are paler than the lawn between them" {
  set_time_limit(720s)
  tab = open_shore()
  skip(tab, 17s)
  world = shore_after(17)
  marks = world.rock.bites.since(world.rock.bites.count - 1500)
    .filter(bite => bite.is_trim and is_in_the_open(world, bite.from))

  contrast = marks[..12].sum(bite => {
    (middle, aside) = (bite.from.mix(bite.to, 0.5), (bite.to - bite.from).perpendicular() * 0.13)
    color_at(tab, middle).r - color_at(tab, middle + aside).r
  })

  expect contrast > 12 * 8
}

test "wanderers are drawn in red" {
  set_time_limit(720s)
  tab = open_shore()
  skip(tab, 17s)
  for limpet in shore_after(17).wanderers[..6] {
    flank = color_at(tab, limpet.body.last_pose.at - limpet.body.last_pose.heading * 0.3)
    expect flank.r > flank.g + 25
  }
}

test "a click at low tide throws spray, and leaves a puddle just there" {
  set_time_limit(720s)
  tab = open_shore()
  skip(tab, 46s)
  elsewhere = vec2(70, 58)
  (dry, dry_elsewhere) = (color_at(tab, bare_rock), color_at(tab, elsewhere))
  expect white_around(tab, bare_rock) <= 1

  click_at(tab, bare_rock)
  skip(tab, 250ms)
  expect white_around(tab, bare_rock) >= 4

  skip(tab, 2s)
  expect color_at(tab, bare_rock).b > dry.b + 20
  expect (color_at(tab, elsewhere).b - dry_elsewhere.b).abs() < 10
}

// The panels work without a GPU, and are much quicker to test that way.
fn open_panels() -> BrowserTab {
  tab = open_blank_tab()
  tab.resize(912, 608)
  tab.set_frame_rate(4)
  tab.visit("/")
  wait(1s)
  tab
}

test "the gauge follows the tide, at the speed that's chosen" {
  set_time_limit(120s)
  tab = open_panels()
  expect tab.texts(css(".tide > :is(strong, span)")) == ["Tide 4", "High water in 17 s"]

  tab.click("Pause")
  wait(5s)
  expect tab.is_visible("High water in 17 s")

  tab.click("10×")
  wait(2s)
  expect tab.is_visible("Low water in 28 s")
}

test "the slider changes the set height" {
  set_time_limit(120s)
  tab = open_panels()
  expect tab.texts(css("output")) == ["0.5 mm"]
  tab.type("Set height", "200")
  expect tab.texts(css("output")) == ["0.2 mm"]
}

test "a dragged owner leaves its scar, follows the pointer, and lands where it's let go" {
  set_time_limit(720s)
  tab = open_shore()
  tab.click("Pause")
  (scar, lawn) = (shore_after(0).owners[7].scar.at, vec2(37, 33))
  expect is_green(color_at(tab, lawn)) and contrast_around(tab, scar) > 60

  drag(tab, scar, lawn)
  skip(tab, 250ms)
  expect not is_green(color_at(tab, lawn)) and not is_green(color_at(tab, lawn - vec2(0, 2.1)))
  expect contrast_around(tab, scar) < 30

  tab.pointer_up()
  skip(tab, 250ms)
  expect not is_green(color_at(tab, lawn)) and is_green(color_at(tab, lawn - vec2(0, 2.1)))
}

test "an owner that's let go over the sea waits in the bucket until it's put back" {
  set_time_limit(120s)
  tab = open_panels()
  drag(tab, shore_after(0).owners[5].body.at(), vec2(2, 33))
  expect not tab.is_visible("In the bucket")
  tab.pointer_up()
  expect tab.is_visible("In the bucket")
  tab.click("Put Pearl back")
  expect not tab.is_visible("In the bucket")
}

test "tapping an owner opens its card, from which it can be lifted away" {
  set_time_limit(120s)
  tab = open_panels()
  click_at(tab, shore_after(0).owners[5].body.at())
  wait(10s)
  world = shore_after(10)
  pearl = world.owners[5]
  expect tab.texts(css(".owner :is(h2, p, b, li)")) == [
    "Pearl",
    words.describe(pearl.activity),
    "{(pearl.outing.expected_water(world.rock.water) + 19) / 20} s",
    "{(pearl.outing.trip() + 19) / 20} s",
    "Ate {(pearl.spent.eating + 19) / 20} s",
    "Guarded {(pearl.spent.guarding + 19) / 20} s",
    "Hurried 0 s",
    "194 patches",
    "{world.rock.turf.eaten_by(:owner(5)) / 1000} mg eaten",
    pearl.evictions.with_noun("eviction"),
  ]

  tab.click("Lift away")
  expect tab.is_visible("Lifted away") and tab.is_visible("Put Pearl back")
  tab.click("Put back")
  expect tab.is_visible("Sealed on its scar")
  tab.click("Next owner")
  expect tab.texts(css(".owner h2")) == ["Buzz"]
  tab.click("Close")
  expect tab.count(css(".owner")) == 0
}

test "the chosen owner is ringed, and one that's hurrying home has a gold dot on its scar" {
  set_time_limit(720s)
  tab = open_shore()
  limpet = shore_after(0).owners[7]
  beside = limpet.scar.at + vec2(limpet.body.radius + 0.9, 0)
  expect color_at(tab, beside).b < 180
  click_at(tab, limpet.scar.at)
  skip(tab, 250ms)
  expect color_at(tab, beside).b > 230

  drag(tab, limpet.scar.at, vec2(62, 36))
  tab.pointer_up()
  skip(tab, 250ms)
  dot = color_at(tab, limpet.scar.at)
  expect dot.r > 240 and dot.g > 200 and dot.b < 120
}

test "the ledger lists the owners by what they've eaten, and its totals add up" {
  set_time_limit(120s)
  tab = open_panels()
  tab.click("Ledger")
  turf = shore_after(0).rock.turf
  eaten = List.filled_by(15, owner => turf.eaten_by(:owner(owner)) / 1000).sorted().reversed()
  expect tab.texts(css("tbody tr > :nth-child(3)")) == eaten.map(amount => "{amount}")

  totals = tab.texts(css(".totals dd"))
    .filter_map(text => text.replace(",", "").replace(".", "").replace(" mg", "").to_int())
  expect totals.size == 4 and totals[0] == turf.grown and totals[1..].sum() == turf.grown
  tab.click("Done")
  expect tab.count(css(".totals")) == 0
}

test "the page tells the story of an owner that's stranded, and of its heir" {
  set_time_limit(120s)
  tab = open_panels()
  wait(46s)
  drag(tab, shore_after(46).owners[5].body.at(), vec2(85, 30))
  tab.pointer_up()
  wait(11s)
  expect not tab.is_visible("Pearl dried out on the way home.")
  wait(2s)
  expect tab.is_visible("Pearl dried out on the way home.")

  tab.click("10×")
  wait(13s)
  expect tab.is_visible("Pearl's garden is open rock again.")
  expect becomes_true(10s, () => tab.is_visible("Young June has settled where Pearl lived."))
}
