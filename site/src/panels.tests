// Reads the page's text, and works its controls.
import shading { vec2 }
import test_tabs { BrowserTab, becomes_true, css, open_blank_tab, open_tab, wait }
import ./helpers { first_view, lift_owners, open_page, race_until }
import ./life/fixtures { figaro, pearl, run_for, shore_after, sweeney }
import ./life/names { name_of }
import ./panels/words

with test_tabs

test "a browser with no GPU is told what it needs" {
  expect open_tab("/").is_visible("This page needs WebGPU.")
}

test "the gauge follows the tide, at the speed that's chosen" {
  set_time_limit(120s)
  tab = open_page(is_paused: false)
  wait(1s)
  expect tab.texts(css(".tide > :is(strong, span)")) == ["Tide 4", "High water in 17 s"]

  tab.click("Pause")
  wait(5s)
  expect tab.is_visible("High water in 17 s")

  tab.click("10×")
  wait(2s)
  expect tab.is_visible("Low water in 28 s")
}

test "the slider changes the set height" {
  set_time_limit(120s)
  tab = open_page(is_paused: false)
  wait(1s)
  expect tab.texts(css("output")) == ["0.5 mm"]
  tab.type("Set height", "200")
  expect tab.texts(css("output")) == ["0.2 mm"]
}

test "an owner that's let go over the sea waits in the bucket until it's put back" {
  set_time_limit(120s)
  tab = open_page(is_paused: false)
  wait(1s)
  first_view.drag(tab, shore_after(1s).owners[pearl].body.at(), vec2(2, 33))
  expect not tab.is_visible("In the bucket")
  tab.pointer_up()
  expect tab.is_visible("In the bucket")
  tab.click("Put Pearl back")
  expect not tab.is_visible("In the bucket")
}

test "tapping an owner opens its card, from which it can be lifted away" {
  set_time_limit(120s)
  tab = open_page(is_paused: false)
  wait(1s)
  first_view.click(tab, shore_after(1s).owners[pearl].body.at())
  wait(10s)
  world = shore_after(11s)
  limpet = world.owners[pearl]
  expect tab.texts(css(".owner :is(h2, p, b, li)")) == [
    "Pearl",
    words.describe(limpet.activity),
    "{(limpet.outing.expected_water(world.rock.water) + 19) / 20} s",
    "{(limpet.outing.trip() + 19) / 20} s",
    "{limpet.reserve.amount / 1000} mg",
    "Ate {(limpet.spent.eating + 19) / 20} s",
    "Guarded {(limpet.spent.guarding + 19) / 20} s",
    "Hurried 0 s",
    "194 patches",
    "{world.rock.turf.eaten_by(:owner(pearl)) / 1000} mg eaten",
    limpet.evictions.with_noun("eviction"),
  ]

  tab.click("Lift away")
  expect tab.is_visible("Lifted away") and tab.is_visible("Put Pearl back")
  tab.click("Put back")
  expect tab.is_visible("Sealed on its scar")
  tab.click("Next owner")
  expect tab.texts(css(".owner h2")) == ["Buzz"]
  tab.click("Close")
  expect tab.count(css(".owner")) == 0
}

test "the card's Splash gives an owner 15 seconds more, even when it's far from its scar" {
  set_time_limit(120s)
  tab = open_page(is_paused: false)
  wait(13s)
  tab.click("Pause")
  world = shore_after(13s)
  limpet = world.owners[sweeney]
  expect limpet.body.distance_to(limpet.scar.at) > 8

  for _ in 0..=limpet.number { tab.click("Next owner") }
  seconds = (limpet.outing.expected_water(world.rock.water) + 19) / 20
  expect tab.texts(css(".gauge b"))[0] == "{seconds} s"
  tab.click("Splash")
  expect tab.texts(css(".gauge b"))[0] == "{seconds + 15} s"
}

test "the ledger lists the owners by what they've eaten, and its totals add up" {
  set_time_limit(120s)
  tab = open_page(is_paused: false)
  wait(1s)
  tab.click("Ledger")
  turf = shore_after(1s).rock.turf
  eaten = List.filled_by(15, owner => turf.eaten_by(:owner(owner)) / 1000).sorted().reversed()
  expect tab.texts(css("tbody tr > :nth-child(3)")) == eaten.map(amount => "{amount}")

  // Each amount stands beside the name of the owner that ate it.
  names = tab.texts(css("tbody tr > :nth-child(1)"))
  for owner in 0..15 {
    expect names.find(name_of(owner)).map(row => eaten[row]) == turf.eaten_by(:owner(owner)) / 1000
  }

  totals = tab.texts(css(".totals dd"))
    .filter_map(text => text.replace(",", "").replace(".", "").replace(" mg", "").to_int())
  expect totals.size == 4 and totals[0] == turf.grown and totals[1..].sum() == turf.grown
  tab.click("Done")
  expect tab.count(css(".totals")) == 0
}

// Opens the ledger, checks that its rows add up, and returns them.
fn read_ledger(tab: BrowserTab) -> List<Text> {
  tab.click("Ledger")
  rows = tab.texts(css("tbody tr"))
  eaten = tab.texts(css("tbody tr > :nth-child(3)")).filter_map(text => text.to_int())
  expect eaten.size == rows.size and eaten == eaten.sorted().reversed()

  total = tab.texts(css(".totals dd"))[2].replace(",", "").replace(" mg", "").to_float() else 0.0
  expect 0.0 <= total - F64(eaten.sum()) < F64(rows.size)
  tab.click("Done")
  rows
}

// The card's patches, milligrams and evictions.
fn card_figures(tab: BrowserTab) -> List<Text> {
  tab.texts(css(".owner .muted li")).map(text => Text(text.cut(' ').0))
}

test "an owner that has been succeeded keeps its row in the ledger, and its heir starts afresh" {
  set_time_limit(240s)
  tab = open_blank_tab()
  tab.set_frame_rate(4)
  tab.visit("/")
  tab.click("Pause")
  for _ in 0..6 { tab.click("Next owner") }
  tab.click("Lift away")
  expect read_ledger(tab).has("Pearl 194 71 0 0")

  race_until(tab, () => tab.is_visible("Young June has settled where Pearl lived."))
  rows = read_ledger(tab)
  expect rows.size == 16 and rows.filter(row => row.contains("gone")) == ["Pearl (gone) 0 71 0 0"]

  for _ in 0..15 { tab.click("Next owner") }
  expect tab.texts(css(".owner h2")) == ["June"]
  settled = card_figures(tab)
  expect rows[15] == "June {settled[0]} 0 0 {settled[2]}"

  race_until(tab, () => not tab.is_visible("0 evictions") and not tab.is_visible("0 mg eaten"))
  tab.click("Lift away")
  figures = card_figures(tab)

  race_until(tab, () => tab.is_visible("Young Pearl 2 has settled where June lived."))
  later_rows = read_ledger(tab)
  expect later_rows.size == 17 and later_rows[16].starts_with("Pearl 2 ")
  expect later_rows.filter(row => row.contains("gone"))
    == ["Pearl (gone) 0 71 0 0", "June (gone) 0 {figures[1]} 0 {figures[2]}"]
}

test "the ledger shows all of its rows when there are many, however it's sorted" {
  set_time_limit(240s)
  tab = open_page(is_paused: false)
  wait(1s)
  lift_owners(tab, 15)
  race_until(tab, () => not tab.is_visible("In the bucket"))
  expect read_ledger(tab).size == 30

  tab.click("Ledger")
  tab.click("Owner")
  names = List.filled_by(30, number => name_of(number) + (if number < 15 { " (gone)" } else { "" }))
  expect tab.texts(css("tbody tr > :nth-child(1)")) == names.sorted()
}

test "the page tells the story of an owner that's stranded, and of its heir" {
  set_time_limit(120s)
  tab = open_page(is_paused: false)
  wait(47s)
  first_view.drag(tab, shore_after(47s).owners[pearl].body.at(), vec2(85, 30))
  tab.pointer_up()
  wait(11s)
  expect not tab.is_visible("Pearl dried out on the way home.")
  wait(2s)
  expect tab.is_visible("Pearl dried out on the way home.")

  tab.click("10×")
  wait(13s)
  expect tab.is_visible("Pearl's garden is open rock again.")
  expect becomes_true(10s, () => tab.is_visible("Young June has settled where Pearl lived."))
}

test "an owner that dies under the pointer isn't picked up" {
  set_time_limit(120s)
  tab = open_page(is_paused: false)
  wait(47s)
  var world = shore_after(47s)
  first_view.drag(tab, world.owners[pearl].body.at(), vec2(80, 15))
  expect tab.count(css(".grabbing")) == 1
  tab.pointer_up()
  wait(11s)

  world.lift(pearl)
  world.put_down(pearl, vec2(80, 15))
  run_for(edit world, 11s)
  first_view.point_at(tab, world.owners[pearl].body.at())
  tab.pointer_down()
  expect tab.count(css(".can-grab")) == 1
  wait(2s)
  expect tab.is_visible("Pearl dried out on the way home.")
  first_view.point_at(tab, world.owners[pearl].scar.at)
  expect tab.count(css(".grabbing")) == 0
}

test "an owner that's put back in the middle of a drag leaves the hand" {
  set_time_limit(120s)
  tab = open_page(is_paused: false)
  wait(1s)
  tab.click("Next owner")
  first_view.drag(tab, shore_after(1s).owners[figaro].body.at(), vec2(30, 20))
  expect tab.count(css(".grabbing")) == 1
  tab.press_in("Put back", "enter")
  expect tab.count(css(".grabbing")) == 0
}
