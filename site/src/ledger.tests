// Measures the ledger's rows, in windows of many shapes.
import test_tabs { BrowserTab, css }
import ./helpers { open_fresh }

with test_tabs

// Every heading, name and figure is whole, and none has to be scrolled to sideways.
fn expect_rows_whole(tab: BrowserTab) {
  expect not tab.overflows_horizontally(css(".ledger, .data-table, .ledger :is(td, dd)"))
  (window, ledger) = (tab.bounding_box(css("canvas")), tab.bounding_box(css(".ledger")))
  expect 0.0 <= ledger.x and ledger.x + ledger.width <= window.width
  for box in tab.bounding_boxes(css(".ledger :is(th button, td, .gone)")) {
    expect ledger.x <= box.x and box.x + box.width <= ledger.x + ledger.width
  }
}

test "on the smallest phone, Marcel's row is whole, and Sweeney has the most evictions" {
  set_time_limit(240s)
  tab = open_fresh(320, 640, has_touch: each(false, true))
  tab.click("Ledger")
  expect tab.texts(css("tbody tr")).has("Marcel 267 83 0 1")
  expect_rows_whole(tab)

  for _ in 0..2 { tab.click("Evictions") }
  cells = tab.texts(css("tbody tr:first-child td"))
  expect (cells[0], cells[4]) == ("Sweeney", "7")
}
