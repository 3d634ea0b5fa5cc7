// Reads the chosen owner's card, and presses its buttons.
import test_tabs { css }
import ./helpers { choose, open_page, play }

with test_tabs

test "splashes on Odette's dry scar add up to 30 s, and gain her nothing once the tide covers it" {
  set_time_limit(120s)
  tab = open_page()
  choose(tab, "Odette")
  expect tab.texts(css(".gauge b"))[0] == "0 s"
  for figure in ["15 s", "30 s", "30 s"][..each(0, 3)] {
    tab.click("Splash")
    expect tab.texts(css(".gauge b"))[0] == figure
  }

  play(tab, 10s)
  expect tab.texts(css(".gauge b"))[0] == "24 s"
}
