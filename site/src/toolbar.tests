// Works the toolbar's speeds and set height, and reads the shore's time from the tide gauge.
import test_tabs { css, wait }
import ./helpers { open_page, play }

with test_tabs

test "the shore waits while its tab is hidden" {
  set_time_limit(120s)
  tab = open_page()
  level = css(".tide progress")
  expect tab.is_visible("High water in 18 s") and tab.attribute(level, "value") == "265"
  tab.click("1×")
  tab.hide()
  wait(1m)

  // The frame that it was waiting for comes as soon as it's shown.
  tab.show()
  tab.click("Pause")
  expect tab.is_visible("High water in 18 s") and tab.attribute(level, "value") == "270"
}

test "a frame counts for a quarter of a second at most" {
  set_time_limit(120s)
  tab = open_page()
  tab.set_frame_rate(1)
  play(tab, 20s)
  expect tab.is_visible("High water in 13 s")
}

test "the gauge follows the tide, at the speed that's chosen" {
  set_time_limit(120s)
  tab = open_page(is_paused: false)
  wait(1s)
  expect tab.texts(css(".tide > :is(strong, span)")) == ["Tide 4", "High water in 17 s"]

  tab.click("Pause")
  wait(5s)
  expect tab.is_visible("High water in 17 s")

  tab.click("10×")
  wait(2s)
  expect tab.is_visible("Low water in 28 s")
}

test "the slider changes the set height" {
  set_time_limit(120s)
  tab = open_page(is_paused: false)
  wait(1s)
  expect tab.texts(css("output")) == ["0.5 mm"]
  tab.type("Set height", "200")
  expect tab.texts(css("output")) == ["0.2 mm"]
}
