// Reads the ledger, and measures its rows in windows of many shapes.
import test_tabs { BrowserTab, css, wait }
import ./helpers { choose, in_every_window, is_inside, lift_owners, open_page, race, race_until }
import ./life/fixtures { odette, run_for, shore_after }
import ./life/names { name_of }

with test_tabs

// These are Grown so far, Still standing, Owners ate and Wanderers ate.
fn totals(tab: BrowserTab) -> List<Text> { tab.texts(css(".totals dd")) }

test "the ledger's figures hold still while it's open, and are fresh when it's opened again" {
  set_time_limit(120s)
  tab = open_page()
  tab.click("10×")
  tab.click("Ledger")
  at_first = totals(tab)
  expect at_first == ["4,702.489 mg", "2,565.188 mg", "1,074.753 mg", "1,062.548 mg"]

  wait(60s / 10)
  expect totals(tab) == at_first
  expect tab.texts(css(".tide > :is(strong, span)")) == ["Tide 5", "High water in 23 s"]

  tab.click("Done")
  tab.click("Ledger")
  expect totals(tab) == ["5,330.955 mg", "2,452.516 mg", "1,477.764 mg", "1,400.675 mg"]
  expect tab.texts(css("tbody tr")).any(row => row.starts_with("Marcel 267 118 "))
}

test "after 10 minutes at 0.1 mm, Truvy has eaten most, and only Delilah and Odette have poached" {
  set_time_limit(600s)
  tab = open_page()
  tab.type("Set height", "100")
  race(tab, 10m)
  tab.click("Ledger")
  expect totals(tab) == ["11,561.363 mg", "1,378.212 mg", "6,128.878 mg", "4,054.273 mg"]
  rows = tab.texts(css("tbody tr"))
  expect rows.size == 15 and rows[0] == "Truvy 267 516 0 18"

  var poachers = List<Text>()
  for row in tab.texts(css("td")).chunks(5) {
    if row[3] != "0" { poachers.push("{row[0]} {row[3]}") }
  }

  expect poachers.sorted() == ["Delilah 18", "Odette 28"]
}

test "after 30 minutes at 0.9 mm, the ledger has 23 rows, and 8 of those owners have gone" {
  set_time_limit(1800s)
  tab = open_page()
  tab.type("Set height", "900")
  race(tab, 30m)
  tab.click("Ledger")
  expect totals(tab) == ["22,654.938 mg", "1,182.168 mg", "9,090.018 mg", "12,382.752 mg"]
  rows = tab.texts(css("tbody tr"))
  expect rows.size == 23 and rows.count(row => row.contains("(gone)")) == 8
  expect rows[0] == "Truvy 267 722 574 18" and rows[22] == "Otis 2 142 0 0 6"
}

test "the ledger lists the owners by what they've eaten, and its totals add up" {
  set_time_limit(120s)
  tab = open_page(is_paused: false)
  wait(1s)
  tab.click("Ledger")
  turf = shore_after(1s).rock.turf
  eaten = List.filled_by(15, owner => turf.eaten_by(:owner(owner)) / 1000).sorted().reversed()
  expect tab.texts(css("tbody tr > :nth-child(3)")) == eaten.map(amount => "{amount}")

  // Each amount stands beside the name of the owner that ate it.
  names = tab.texts(css("tbody tr > :nth-child(1)"))
  for owner in 0..15 {
    expect names.find(name_of(owner)).map(row => eaten[row]) == turf.eaten_by(:owner(owner)) / 1000
  }

  sums = totals(tab)
    .filter_map(text => text.replace(",", "").replace(".", "").replace(" mg", "").to_int())
  expect sums.size == 4 and sums[0] == turf.grown and sums[1..].sum() == turf.grown
  tab.click("Done")
  expect tab.count(css(".totals")) == 0
}

// Opens the ledger, checks that its rows add up, and returns them.
fn read_ledger(tab: BrowserTab) -> List<Text> {
  tab.click("Ledger")
  rows = tab.texts(css("tbody tr"))
  eaten = tab.texts(css("tbody tr > :nth-child(3)")).filter_map(text => text.to_int())
  expect eaten.size == rows.size and eaten == eaten.sorted().reversed()

  total = totals(tab)[2].replace(",", "").replace(" mg", "").to_float() else 0.0
  expect 0.0 <= total - F64(eaten.sum()) < F64(rows.size)
  tab.click("Done")
  rows
}

// The card's patches, milligrams and evictions.
fn card_figures(tab: BrowserTab) -> List<Text> {
  tab.texts(css(".owner .muted li")).map(text => Text(text.cut(' ').0))
}

test "an owner that has been succeeded keeps its row in the ledger, and its heir starts afresh" {
  set_time_limit(240s)
  tab = open_page()
  for _ in 0..6 { tab.click("Next owner") }
  tab.click("Lift away")
  expect read_ledger(tab).has("Pearl 194 71 0 0")

  race_until(tab, () => tab.is_visible("Young June has settled where Pearl lived."))
  rows = read_ledger(tab)
  expect rows.size == 16 and rows.filter(row => row.contains("gone")) == ["Pearl (gone) 0 71 0 0"]

  for _ in 0..15 { tab.click("Next owner") }
  expect tab.texts(css(".owner h2")) == ["June"]
  settled = card_figures(tab)
  expect rows[15] == "June {settled[0]} 0 0 {settled[2]}"

  race_until(tab, () => not tab.is_visible("0 evictions") and not tab.is_visible("0 mg eaten"))
  tab.click("Lift away")
  figures = card_figures(tab)

  race_until(tab, () => tab.is_visible("Young Pearl 2 has settled where June lived."))
  later_rows = read_ledger(tab)
  expect later_rows.size == 17 and later_rows[16].starts_with("Pearl 2 ")
  expect later_rows.filter(row => row.contains("gone"))
    == ["Pearl (gone) 0 71 0 0", "June (gone) 0 {figures[1]} 0 {figures[2]}"]
}

test "the ledger shows all of its rows when there are many, however it's sorted" {
  set_time_limit(240s)
  tab = open_page(is_paused: false)
  wait(1s)
  lift_owners(tab, 15)
  race_until(tab, () => not tab.is_visible("In the bucket"))
  expect read_ledger(tab).size == 30

  tab.click("Ledger")
  tab.click("Owner")
  names = List.filled_by(30, number => name_of(number) + (if number < 15 { " (gone)" } else { "" }))
  expect tab.texts(css("tbody tr > :nth-child(1)")) == names.sorted()
}

// The ledger's Poached column.
fn poached(tab: BrowserTab) -> List<Int> {
  expect tab.texts(css("thead th"))[3] == "Poached (mg)"
  tab.texts(css("tbody tr > :nth-child(4)")).filter_map(text => text.to_int())
}

test "when the page opens, nobody has poached" {
  set_time_limit(120s)
  tab = open_page()
  tab.click("Ledger")
  expect poached(tab) == List.filled(15, 0)
}

test "the ledger sorts by what each owner has poached, and a gone owner keeps its figure" {
  set_time_limit(240s)
  tab = open_page()
  tab.type("Set height", "900")
  choose(tab, "Odette")
  race(tab, 100s)
  tab.click("Lift away")
  race(tab, 225s)

  var world = shore_after(100s, set_height: 900)
  haul = world.rock.turf.poached_by(odette) / 1000
  world.lift(odette)
  run_for(edit world, 225s)

  tab.click("Ledger")
  tab.click("Poached (mg)")
  (names, figures) = (tab.texts(css("tbody tr > :nth-child(1)")), poached(tab))
  expect figures == figures.sorted() or figures == figures.sorted().reversed()
  expect haul > 0 and names.find("Odette (gone)").map(row => figures[row]) == haul
  for limpet in world.owners {
    expect names.find(name_of(limpet.number)).map(row => figures[row])
      == world.rock.turf.poached_by(limpet.number) / 1000
  }

  tab.click("Poached (mg)")
  expect poached(tab) == figures.reversed()
}

// Every heading, name and figure is whole, and none has to be scrolled to sideways.
fn expect_rows_whole(tab: BrowserTab) {
  expect not tab.overflows_horizontally(css(".ledger, .data-table, .ledger :is(td, dd)"))
  (window, ledger) = (tab.bounding_box(css("canvas")), tab.bounding_box(css(".ledger")))
  expect 0.0 <= ledger.x and ledger.x + ledger.width <= window.width
  for box in tab.bounding_boxes(css(".ledger :is(th button, td, .gone)")) {
    expect ledger.x <= box.x and box.x + box.width <= ledger.x + ledger.width
  }
}

test "on the smallest phone, Marcel's row is whole, and Sweeney has the most evictions" {
  set_time_limit(240s)
  tab = open_page(320, 640, has_touch: each(false, true))
  tab.click("Ledger")
  expect tab.texts(css("tbody tr")).has("Marcel 267 83 0 1")
  expect_rows_whole(tab)

  for _ in 0..2 { tab.click("Evictions") }
  cells = tab.texts(css("tbody tr:first-child td"))
  expect (cells[0], cells[4]) == ("Sweeney", "7")
}

// Each figure stands under its own heading, clear of the rest of its row. The headings are in sight
// even at the end of the list.
fn expect_figures_labeled(tab: BrowserTab) {
  tab.scroll_by(css(".ledger"), 0.0, 10_000.0)
  ledger = tab.bounding_box(css(".ledger"))
  (headings, cells) = (tab.bounding_boxes(css("th")), tab.bounding_boxes(css("td")))
  expect headings.size == 5 and cells.size == 5 * tab.count(css("tbody tr"))
  for index, button in tab.bounding_boxes(css("th button")) {
    expect is_inside(button, ledger)
    expect headings.filter(heading => heading.overlaps(button)) == [headings[index]]
  }

  for row in cells.chunks(5) {
    for column in 1..5 {
      expect (row[column].x, row[column].width) == (headings[column].x, headings[column].width)
      expect not row[..column].any(other => other.overlaps(row[column]))
    }
  }

  expect is_inside(cells[cells.size - 1], ledger)
}

fn expect_whole_in_any_window(tab: BrowserTab) {
  in_every_window(tab, () => {
    expect_rows_whole(tab)
    expect_figures_labeled(tab)
  })
}

test "in any window, every row is whole once all the first owners have gone" {
  set_time_limit(600s)
  tab = open_page(has_touch: each(false, true))
  lift_owners(tab, 15)
  race(tab, 162.5s)
  tab.click("Ledger")
  expect tab.count(css(".gone")) == 15
  expect_whole_in_any_window(tab)
}

// This takes minutes, so it's only tried with a touch screen, where the text is larger.
test "after 40 minutes at 0.9 mm, each column sorts on a phone, and every row is whole" {
  set_time_limit(1800s)
  tab = open_page(320, 640, has_touch: true)
  tab.type("Set height", "900")
  race(tab, 40m)
  tab.click("Ledger")
  expect tab.texts(css("td:first-child")).any(name => name.ends_with(" 2 (gone)"))

  for column, heading in ["Patches", "Eaten (mg)", "Poached (mg)", "Evictions"] {
    tab.click(heading)
    figures = tab.texts(css("td:nth-child({column + 2})"))
      .map(text => text.replace(",", "").to_int() else panic("{text} isn't a figure"))
    expect figures == figures.sorted() and figures.first() != figures.last()
  }

  expect_whole_in_any_window(tab)
}
