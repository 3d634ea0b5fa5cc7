// Measures the panels in windows of many shapes.
import shading { vec2 }
import test_tabs { css }
import ./helpers { framing, open_window, play, shore_after }

with test_tabs

test "on a sideways phone, the card leaves the tide gauge clear, even with Moisture left" {
  set_time_limit(120s)
  tab = open_window(640, 360)
  play(tab, 46s)
  for _ in 0..6 { tab.click("Next owner") }
  framing(tab).drag(tab, shore_after(46).owners[5].body.at(), vec2(30, 30))
  tab.pointer_up()
  play(tab, 1s)
  expect tab.texts(css(".owner h2, .gauge span"))
    == ["Pearl", "Water expected", "Trip home", "Moisture left"]
  expect not tab.bounding_box(css(".owner")).overlaps(tab.bounding_box(css(".tide")))

  expect tab.texts(css(".gauge b"))[0] == "0 s"
  tab.click("Splash")
  expect tab.texts(css(".gauge b"))[0] == "15 s"
}
