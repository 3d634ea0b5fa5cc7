// Measures the toasts among the panels.
import test_tabs { BrowserTab, css }
import ./helpers { is_inside, open_fresh, race }

with test_tabs

// Lifts this many more owners away, and chooses the next.
fn lift_owners(tab: BrowserTab, count: Int) {
  for _ in 0..count {
    tab.click("Next owner")
    tab.click("Lift away")
  }

  tab.click("Next owner")
}

// The notice about WebGPU only shows when there's no picture to watch.
fn expect_toasts_clear(tab: BrowserTab, newest: Str) {
  expect tab.texts(css(".toast > span")).first() == newest
  expect not tab.overflows_horizontally(css(".toast"))
  window = tab.bounding_box(css("canvas"))
  panels = tab.bounding_boxes(css(".panel:not(.no-gpu)"))
  for toast in tab.bounding_boxes(css(".toast")) {
    expect is_inside(toast, window) and not panels.any(panel => panel.overlaps(toast))
  }
}

test "when four gardens lapse, Mabel's toast is shown whole, and none covers a panel or the ledger" {
  set_time_limit(240s)
  tab = open_fresh(has_touch: each(false, true))
  lift_owners(tab, 4)
  race(tab, 122.5s)
  expect tab.texts(css(".owner h2")) == ["Vidal"]
  for (width, height) in [(320, 640), (640, 360), (844, 390), (1100, 700)] {
    tab.resize(width, height)
    expect_toasts_clear(tab, "Mabel's garden is open rock again.")
    tab.click("Ledger")
    expect not tab.is_visible(css(".toast"))
    tab.click("Done")
  }

  // Here there's room for all three.
  expect tab.texts(css(".toast")).size == 3
}
