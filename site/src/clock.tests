// Reads the shore's time from the tide gauge.
import test_tabs { css, wait }
import ./helpers { open_page, play }

with test_tabs

test "the shore waits while its tab is hidden" {
  set_time_limit(120s)
  tab = open_page()
  level = css(".tide progress")
  expect tab.is_visible("High water in 18 s") and tab.attribute(level, "value") == "265"
  tab.click("1×")
  tab.hide()
  wait(1m)

  // The frame that it was waiting for comes as soon as it's shown.
  tab.show()
  tab.click("Pause")
  expect tab.is_visible("High water in 18 s") and tab.attribute(level, "value") == "270"
}

test "a frame counts for a quarter of a second at most" {
  set_time_limit(120s)
  tab = open_page()
  tab.set_frame_rate(1)
  play(tab, 20s)
  expect tab.is_visible("High water in 13 s")
}
