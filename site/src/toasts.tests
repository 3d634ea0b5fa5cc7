// Reads the toasts, and measures them among the panels.
import shading { vec2 }
import test_tabs { BrowserTab, becomes_true, css, wait }
import ./helpers {
  first_view, framing, in_every_window, is_inside, lift_owners, open_page, panels_of, play, race,
  show_hints,
}
import ./life/fixtures { pearl, shore_after, vidal }
import ./life/shore { Shore }

with test_tabs

fn expect_toasts_clear(tab: BrowserTab, newest: Str) {
  expect tab.texts(css(".toast > span")).first() == newest
  expect not tab.overflows_horizontally(css(".toast"))
  window = tab.bounding_box(css("canvas"))
  panels = panels_of(tab)
  for toast in tab.bounding_boxes(css(".toast")) {
    expect is_inside(toast, window) and not panels.any(panel => panel.overlaps(toast))
  }
}

test "when four gardens lapse, Mabel's toast is shown whole, and none covers a panel or the ledger" {
  set_time_limit(240s)
  tab = open_page(has_touch: each(false, true))
  lift_owners(tab, 4)
  tab.click("Next owner")
  race(tab, 122.5s)
  expect tab.texts(css(".owner h2")) == ["Vidal"]
  for (width, height) in [(320, 640), (640, 360), (844, 390), (1100, 700)] {
    tab.resize(width, height)
    expect_toasts_clear(tab, "Mabel's garden is open rock again.")
    tab.click("Ledger")
    expect not tab.is_visible(css(".toast"))
    tab.click("Done")
  }

  // Here there's room for all three.
  expect tab.texts(css(".toast")).size == 3
}

fn expect_clear_in_any_window(tab: BrowserTab, newest: Str) {
  in_every_window(tab, () => expect_toasts_clear(tab, newest))
}

test "in any window, whichever panels are open, the newest toast shows and none covers a panel" {
  set_time_limit(600s)
  tab = open_page(1100, 700, has_touch: each(false, true))
  lift_owners(tab, 4)
  tab.click("Next owner")
  race(tab, 120s)

  // Vidal is stranded, which gives him the tallest of cards.
  framing(tab).drag(tab, Shore().owners[vidal].scar.at, vec2(50, 30))
  tab.pointer_up()
  play(tab, 1s)
  expect tab.is_visible("Moisture left")
  expect_clear_in_any_window(tab, "Mabel's garden is open rock again.")
  for label in ["Lift away", "Put back"] { tab.click(label) }
  show_hints(tab)
  expect_clear_in_any_window(tab, "Mabel's garden is open rock again.")

  // News of an heir is the longest. The bucket is empty then, until everyone is put in it.
  heir = "Young Hattie has settled where Mabel lived."
  race(tab, 40s)
  expect not tab.is_visible("In the bucket")
  expect_clear_in_any_window(tab, heir)
  lift_owners(tab, 15)
  tab.click("Next owner")
  expect_clear_in_any_window(tab, heir)
  show_hints(tab)
  expect_clear_in_any_window(tab, heir)

  // Here there's only room for one, and the next takes its place when it's dismissed.
  tab.resize(320, 640)
  expect tab.texts(css(".toast > span")) == [heir]
  tab.click(css(".toast:first-child button"))
  expect_toasts_clear(tab, "Young Elvis has settled where Sweeney lived.")
}

test "the page tells the story of an owner that's stranded, and of its heir" {
  set_time_limit(120s)
  tab = open_page(is_paused: false)
  wait(47s)
  first_view.drag(tab, shore_after(47s).owners[pearl].body.at(), vec2(85, 30))
  tab.pointer_up()
  wait(11s)
  expect not tab.is_visible("Pearl dried out on the way home.")
  wait(2s)
  expect tab.is_visible("Pearl dried out on the way home.")

  tab.click("10×")
  wait(13s)
  expect tab.is_visible("Pearl's garden is open rock again.")
  expect becomes_true(10s, () => tab.is_visible("Young June has settled where Pearl lived."))
}
