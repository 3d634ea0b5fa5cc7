// Reads the chosen owner's card, and presses its buttons.
import test_tabs { BrowserTab, css, wait }
import ./helpers { choose, first_view, open_page, play, race, race_until }
import ./life/fixtures { bob, buzz, floyd, odette, one_tick, pearl, shore_after, sweeney }
import ./panels/words

with test_tabs

test "splashes on Odette's dry scar add up to 30 s, and gain her nothing once the tide covers it" {
  set_time_limit(120s)
  tab = open_page()
  choose(tab, "Odette")
  expect tab.texts(css(".gauge b"))[0] == "0 s"
  for figure in ["15 s", "30 s", "30 s"][..each(0, 3)] {
    tab.click("Splash")
    expect tab.texts(css(".gauge b"))[0] == figure
  }

  play(tab, 10s)
  expect tab.texts(css(".gauge b"))[0] == "24 s"
}

test "tapping an owner opens its card, from which it can be lifted away" {
  set_time_limit(120s)
  tab = open_page(is_paused: false)
  wait(1s)
  first_view.click(tab, shore_after(1s).owners[pearl].body.at())
  wait(10s)
  world = shore_after(11s)
  limpet = world.owners[pearl]
  expect tab.texts(css(".owner :is(h2, p, b, li)")) == [
    "Pearl",
    words.describe(limpet.activity),
    "{(limpet.outing.expected_water(world.rock.water) + 19) / 20} s",
    "{(limpet.outing.trip() + 19) / 20} s",
    "{limpet.reserve.amount / 1000} mg",
    "Ate {(limpet.spent.eating + 19) / 20} s",
    "Guarded {(limpet.spent.guarding + 19) / 20} s",
    "Hurried 0 s",
    "194 patches",
    "{world.rock.turf.eaten_by(:owner(pearl)) / 1000} mg eaten",
    limpet.evictions.with_noun("eviction"),
  ]

  tab.click("Lift away")
  expect tab.is_visible("Lifted away") and tab.is_visible("Put Pearl back")
  tab.click("Put back")
  expect tab.is_visible("Sealed on its scar")
  tab.click("Next owner")
  expect tab.texts(css(".owner h2")) == ["Buzz"]
  tab.click("Close")
  expect tab.count(css(".owner")) == 0
}

test "the card's Splash gives an owner 15 seconds more, even when it's far from its scar" {
  set_time_limit(120s)
  tab = open_page(is_paused: false)
  wait(13s)
  tab.click("Pause")
  world = shore_after(13s)
  limpet = world.owners[sweeney]
  expect limpet.body.distance_to(limpet.scar.at) > 8

  for _ in 0..=limpet.number { tab.click("Next owner") }
  seconds = (limpet.outing.expected_water(world.rock.water) + 19) / 20
  expect tab.texts(css(".gauge b"))[0] == "{seconds} s"
  tab.click("Splash")
  expect tab.texts(css(".gauge b"))[0] == "{seconds + 15} s"
}

// The figure beside the card's Reserve gauge, if it has one.
fn reserve(tab: BrowserTab) -> Text? {
  row = try tab.texts(css(".gauge span")).find("Reserve")
  tab.texts(css(".gauge b"))[row]
}

test "when the page opens, each card gives a reserve, and nobody is hungry" {
  set_time_limit(120s)
  tab = open_page()
  var figures = List<Text?>()
  for _ in 0..15 {
    tab.click("Next owner")
    figures.push(reserve(tab))
    expect not tab.is_visible("Hungry")
  }

  expect figures[pearl] == "48 mg" and figures[buzz] == "35 mg"
  expect figures[odette] == "35 mg" and figures[bob] == "51 mg"

  choose(tab, "Pearl")
  bar = css(`progress[aria-label="Reserve"]`)
  expect tab.attribute(bar, "value") == "48262" and tab.attribute(bar, "max") == "60000"
}

test "at 0.9 mm, Odette's card says Hungry once her reserve is under 30 mg" {
  set_time_limit(120s)
  tab = open_page()
  tab.type("Set height", "900")
  choose(tab, "Odette")
  play(tab, 16s)
  expect reserve(tab) == "30 mg" and not tab.is_visible("Hungry")
  play(tab, 250ms)
  expect reserve(tab) == "29 mg" and tab.is_visible("Hungry")
}

test "Pearl's reserve keeps in the bucket, and June's starts full" {
  set_time_limit(240s)
  tab = open_page()
  choose(tab, "Pearl")
  tab.click("Lift away")
  race_until(tab, () => tab.is_visible("Pearl's garden is open rock again."))
  expect reserve(tab) == "48 mg"

  // A frame at this speed is 2.5 seconds long.
  race_until(tab, () => tab.is_visible("Young June has settled where Pearl lived."))
  choose(tab, "June")
  expect reserve(tab) == "59 mg"
  play(tab, 10s)
  expect reserve(tab) == "58 mg" and tab.is_visible("0 mg eaten")
}

test "Buzz starves after 97.75 s on a dry scar, and his garden passes to Kip" {
  set_time_limit(240s)
  tab = open_page()
  choose(tab, "Buzz")

  // He's in the bucket for the first of each pair, which takes in all the time that his scar is
  // wet.
  for (away, home) in [(35s, 27.5s), (40s, 27.5s), (47.5s, 27.5s), (40s, 15s)] {
    tab.click("Lift away")
    race(tab, away)
    tab.click("Put back")
    race(tab, home)
    expect tab.is_visible("Hungry") and tab.is_visible("Sealed on its scar")
  }

  expect reserve(tab) == "0 mg" and not tab.is_visible("Buzz starved.")
  play(tab, 500ms)
  expect tab.texts(css(".owner p")) == ["Starved"] and tab.is_visible("Buzz starved.")
  expect reserve(tab) is none and not tab.is_visible("Hungry") and not tab.is_visible("Lift away")

  race(tab, 117.5s)
  expect not tab.is_visible("0 patches")
  race(tab, 2.5s)
  expect tab.is_visible("0 patches") and tab.is_visible("Buzz's garden is open rock again.")
  race_until(tab, () => tab.is_visible("Young Kip has settled where Buzz lived."))
  tab.click("Ledger")
  expect tab.texts(css("tbody tr")).any(row => row.starts_with("Buzz (gone) 0 58 0 "))
}

// Chooses Floyd, and pauses in the tick in which Odette catches him.
fn open_at_catch() -> BrowserTab {
  tab = open_page()
  choose(tab, "Floyd")
  race(tab, 222.5s)

  // Even at top speed, a frame is then only five ticks long.
  tab.set_frame_rate(40)
  wait(250ms)
  play(tab, 150ms)
  tab
}

fn heading(tab: BrowserTab) -> List<Text> { tab.texts(css(".owner :is(h2, strong, p)")) }

// These are Ate, Guarded and Hurried, to the tick.
fn times(tab: BrowserTab) -> List<Text?> {
  [
    tab.attribute(css(".shares .eating"), "style"),
    tab.attribute(css(".shares .patrolling"), "style"),
    tab.attribute(css(".shares .homing"), "style"),
  ]
}

// This tells how far he is from his scar, to a tenth of a patch.
fn trip(tab: BrowserTab) -> Int? {
  tab.attribute(css(`progress[aria-label="Trip home"]`), "value")?.to_int()
}

fn trip_after(ticks_of_skid: Int) -> Int {
  shore_after(one_tick * (4453 + ticks_of_skid)).owners[floyd].outing.trip()
}

test "Floyd's card says Sent packing, and his skid waits out a pause and ends alike at any speed" {
  set_time_limit(240s)
  tab = open_at_catch()
  expect heading(tab) == ["Floyd", "Hungry", "Poaching"]
  at_catch = times(tab)

  play(tab, 250ms)
  wait(2s)
  expect heading(tab) == ["Floyd", "Hungry", "Sent packing"] and trip(tab) == trip_after(5)

  (speed, rest_of_skid) = each(("1×", 750ms), ("3×", 250ms), ("10×", 75ms))
  tab.click(speed)
  wait(rest_of_skid)
  tab.click("Pause")
  expect heading(tab) == ["Floyd", "Hungry", "Sent packing"] and trip(tab) == trip_after(20)
  expect times(tab) == at_catch and tab.is_visible("132 mg eaten")
  expect tab.texts(css(".owner .legend li"))[..3] == ["Ate 9 s", "Guarded 9 s", "Hurried 0 s"]

  play(tab, 50ms)
  expect not tab.is_visible("Sent packing") and times(tab) != at_catch
}

test "lifted away in his skid and put back, Floyd is on his scar, and doesn't skid from it" {
  set_time_limit(240s)
  tab = open_at_catch()
  play(tab, 250ms)
  expect tab.is_visible("Sent packing")
  tab.click("Lift away")
  tab.click("Put back")
  expect trip(tab) == 0 and tab.is_visible("Sealed on its scar")

  for ticks in 1..=20 {
    play(tab, 50ms)
    expect not tab.is_visible("Sent packing") and not tab.is_visible("Poaching")
    expect trip(tab) is some(far) and far <= ticks + 1
  }
}
