// Reads Floyd's card through his skid, from a page that has yet to tick.
import test_tabs { BrowserTab, css, wait }
import ./helpers { choose, open_page, play, race }
import ./life/fixtures { floyd, one_tick, shore_after }

with test_tabs

// Chooses Floyd, and pauses in the tick in which Odette catches him.
fn open_at_catch() -> BrowserTab {
  tab = open_page()
  choose(tab, "Floyd")
  race(tab, 222.5s)

  // Even at top speed, a frame is then only five ticks long.
  tab.set_frame_rate(40)
  wait(250ms)
  play(tab, 150ms)
  tab
}

fn heading(tab: BrowserTab) -> List<Text> { tab.texts(css(".owner :is(h2, strong, p)")) }

// These are Ate, Guarded and Hurried, to the tick.
fn times(tab: BrowserTab) -> List<Text?> {
  [
    tab.attribute(css(".shares .eating"), "style"),
    tab.attribute(css(".shares .patrolling"), "style"),
    tab.attribute(css(".shares .homing"), "style"),
  ]
}

// This tells how far he is from his scar, to a tenth of a patch.
fn trip(tab: BrowserTab) -> Int? {
  tab.attribute(css(`progress[aria-label="Trip home"]`), "value")?.to_int()
}

fn trip_after(ticks_of_skid: Int) -> Int {
  shore_after(one_tick * (4453 + ticks_of_skid)).owners[floyd].outing.trip()
}

test "Floyd's card says Sent packing, and his skid waits out a pause and ends alike at any speed" {
  set_time_limit(240s)
  tab = open_at_catch()
  expect heading(tab) == ["Floyd", "Hungry", "Poaching"]
  at_catch = times(tab)

  play(tab, 250ms)
  wait(2s)
  expect heading(tab) == ["Floyd", "Hungry", "Sent packing"] and trip(tab) == trip_after(5)

  (speed, rest_of_skid) = each(("1×", 750ms), ("3×", 250ms), ("10×", 75ms))
  tab.click(speed)
  wait(rest_of_skid)
  tab.click("Pause")
  expect heading(tab) == ["Floyd", "Hungry", "Sent packing"] and trip(tab) == trip_after(20)
  expect times(tab) == at_catch and tab.is_visible("132 mg eaten")
  expect tab.texts(css(".owner .legend li"))[..3] == ["Ate 9 s", "Guarded 9 s", "Hurried 0 s"]

  play(tab, 50ms)
  expect not tab.is_visible("Sent packing") and times(tab) != at_catch
}

test "lifted away in his skid and put back, Floyd is on his scar, and doesn't skid from it" {
  set_time_limit(240s)
  tab = open_at_catch()
  play(tab, 250ms)
  expect tab.is_visible("Sent packing")
  tab.click("Lift away")
  tab.click("Put back")
  expect trip(tab) == 0 and tab.is_visible("Sealed on its scar")

  for ticks in 1..=20 {
    play(tab, 50ms)
    expect not tab.is_visible("Sent packing") and not tab.is_visible("Poaching")
    expect trip(tab) is some(far) and far <= ticks + 1
  }
}
