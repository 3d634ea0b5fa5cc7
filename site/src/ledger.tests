// Reads the ledger, and measures its rows in windows of many shapes.
import test_tabs { BrowserTab, css, wait }
import ./helpers { in_every_window, is_inside, lift_owners, open_page, race }

with test_tabs

// Every heading, name and figure is whole, and none has to be scrolled to sideways.
fn expect_rows_whole(tab: BrowserTab) {
  expect not tab.overflows_horizontally(css(".ledger, .data-table, .ledger :is(td, dd)"))
  (window, ledger) = (tab.bounding_box(css("canvas")), tab.bounding_box(css(".ledger")))
  expect 0.0 <= ledger.x and ledger.x + ledger.width <= window.width
  for box in tab.bounding_boxes(css(".ledger :is(th button, td, .gone)")) {
    expect ledger.x <= box.x and box.x + box.width <= ledger.x + ledger.width
  }
}

test "on the smallest phone, Marcel's row is whole, and Sweeney has the most evictions" {
  set_time_limit(240s)
  tab = open_page(320, 640, has_touch: each(false, true))
  tab.click("Ledger")
  expect tab.texts(css("tbody tr")).has("Marcel 267 83 0 1")
  expect_rows_whole(tab)

  for _ in 0..2 { tab.click("Evictions") }
  cells = tab.texts(css("tbody tr:first-child td"))
  expect (cells[0], cells[4]) == ("Sweeney", "7")
}

// Each figure stands under its own heading, clear of the rest of its row. The headings are in sight
// even at the end of the list.
fn expect_figures_labeled(tab: BrowserTab) {
  tab.scroll_by(css(".ledger"), 0.0, 10_000.0)
  ledger = tab.bounding_box(css(".ledger"))
  (headings, cells) = (tab.bounding_boxes(css("th")), tab.bounding_boxes(css("td")))
  expect headings.size == 5 and cells.size == 5 * tab.count(css("tbody tr"))
  for index, button in tab.bounding_boxes(css("th button")) {
    expect is_inside(button, ledger)
    expect headings.filter(heading => heading.overlaps(button)) == [headings[index]]
  }

  for row in cells.chunks(5) {
    for column in 1..5 {
      expect (row[column].x, row[column].width) == (headings[column].x, headings[column].width)
      expect not row[..column].any(other => other.overlaps(row[column]))
    }
  }

  expect is_inside(cells[cells.size - 1], ledger)
}

fn expect_whole_in_any_window(tab: BrowserTab) {
  in_every_window(tab, () => {
    expect_rows_whole(tab)
    expect_figures_labeled(tab)
  })
}

test "in any window, every row is whole once all the first owners have gone" {
  set_time_limit(600s)
  tab = open_page(has_touch: each(false, true))
  lift_owners(tab, 15)
  race(tab, 162.5s)
  tab.click("Ledger")
  expect tab.count(css(".gone")) == 15
  expect_whole_in_any_window(tab)
}

// This takes minutes, so it's only tried with a touch screen, where the text is larger.
test "after 40 minutes at 0.9 mm, each column sorts on a phone, and every row is whole" {
  set_time_limit(1800s)
  tab = open_page(320, 640, has_touch: true)
  tab.type("Set height", "900")
  race(tab, 40m)
  tab.click("Ledger")
  expect tab.texts(css("td:first-child")).any(name => name.ends_with(" 2 (gone)"))

  for column, heading in ["Patches", "Eaten (mg)", "Poached (mg)", "Evictions"] {
    tab.click(heading)
    figures = tab.texts(css("td:nth-child({column + 2})"))
      .map(text => text.replace(",", "").to_int() else panic("{text} isn't a figure"))
    expect figures == figures.sorted() and figures.first() != figures.last()
  }

  expect_whole_in_any_window(tab)
}

// These are Grown so far, Still standing, Owners ate and Wanderers ate.
fn totals(tab: BrowserTab) -> List<Text> { tab.texts(css(".totals dd")) }

test "the ledger's figures hold still while it's open, and are fresh when it's opened again" {
  set_time_limit(120s)
  tab = open_page()
  tab.click("10×")
  tab.click("Ledger")
  at_first = totals(tab)
  expect at_first == ["4,702.489 mg", "2,565.188 mg", "1,074.753 mg", "1,062.548 mg"]

  wait(60s / 10)
  expect totals(tab) == at_first
  expect tab.texts(css(".tide > :is(strong, span)")) == ["Tide 5", "High water in 23 s"]

  tab.click("Done")
  tab.click("Ledger")
  expect totals(tab) == ["5,330.955 mg", "2,452.516 mg", "1,477.764 mg", "1,400.675 mg"]
  expect tab.texts(css("tbody tr")).any(row => row.starts_with("Marcel 267 118 "))
}

test "after 10 minutes at 0.1 mm, Truvy has eaten most, and only Delilah and Odette have poached" {
  set_time_limit(600s)
  tab = open_page()
  tab.type("Set height", "100")
  race(tab, 10m)
  tab.click("Ledger")
  expect totals(tab) == ["11,561.363 mg", "1,378.212 mg", "6,128.878 mg", "4,054.273 mg"]
  rows = tab.texts(css("tbody tr"))
  expect rows.size == 15 and rows[0] == "Truvy 267 516 0 18"

  var poachers = List<Text>()
  for row in tab.texts(css("td")).chunks(5) {
    if row[3] != "0" { poachers.push("{row[0]} {row[3]}") }
  }

  expect poachers.sorted() == ["Delilah 18", "Odette 28"]
}

test "after 30 minutes at 0.9 mm, the ledger has 23 rows, and 8 of those owners have gone" {
  set_time_limit(1800s)
  tab = open_page()
  tab.type("Set height", "900")
  race(tab, 30m)
  tab.click("Ledger")
  expect totals(tab) == ["22,654.938 mg", "1,182.168 mg", "9,090.018 mg", "12,382.752 mg"]
  rows = tab.texts(css("tbody tr"))
  expect rows.size == 23 and rows.count(row => row.contains("(gone)")) == 8
  expect rows[0] == "Truvy 267 722 574 18" and rows[22] == "Otis 2 142 0 0 6"
}
