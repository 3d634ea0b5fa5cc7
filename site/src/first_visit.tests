// Takes the steps that README.md gives a newcomer.
import test_tabs { BrowserTab, becomes_true, css, wait }
import ./helpers { open_page }

with test_tabs

fn water_expected(tab: BrowserTab) -> Int {
  tab.texts(css(".gauge b"))[0].cut(' ').0.to_int() else panic("the card has no figure")
}

test "the first visit goes as README.md says, even for a visitor who's slow to press Pause" {
  set_time_limit(240s)
  tab = open_page(is_paused: false)
  expect tab.is_visible("High water in 18 s")
  wait(each(1s, 10s))
  tab.click("Pause")
  tab.click("Next owner")
  expect tab.texts(css(".owner h2")) == ["Figaro"]

  before = water_expected(tab)
  tab.click("Splash")
  expect water_expected(tab) == before + 15
  tab.click("Lift away")
  expect tab.is_visible("Lifted away") and tab.texts(css(".bucket button")) == ["Figaro"]

  tab.click("10×")
  wait(12250ms)
  expect tab.is_visible("Figaro's garden is open rock again.")
  expect becomes_true(10s, () => tab.is_visible("Young Barnaby has settled where Figaro lived."))
  tab.click("Ledger")
  expect tab.texts(css("td:first-child")).has("Figaro (gone)")
}
