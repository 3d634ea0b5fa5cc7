// Reads what the panels say about the owners' reserves, from a page that has yet to tick.
import test_tabs { BrowserTab, css }
import ./helpers { choose, open_page, play, race, race_until }
import ./life/fixtures { bob, buzz, odette, pearl, run_for, shore_after }
import ./life/names { name_of }

with test_tabs

// The figure beside the card's Reserve gauge, if it has one.
fn reserve(tab: BrowserTab) -> Text? {
  row = try tab.texts(css(".gauge span")).find("Reserve")
  tab.texts(css(".gauge b"))[row]
}

// The ledger's Poached column.
fn poached(tab: BrowserTab) -> List<Int> {
  expect tab.texts(css("thead th"))[3] == "Poached (mg)"
  tab.texts(css("tbody tr > :nth-child(4)")).filter_map(text => text.to_int())
}

test "when the page opens, each card gives a reserve, and nobody is hungry or has poached" {
  set_time_limit(120s)
  tab = open_page()
  var figures = List<Text?>()
  for _ in 0..15 {
    tab.click("Next owner")
    figures.push(reserve(tab))
    expect not tab.is_visible("Hungry")
  }

  expect figures[pearl] == "48 mg" and figures[buzz] == "35 mg"
  expect figures[odette] == "35 mg" and figures[bob] == "51 mg"

  choose(tab, "Pearl")
  bar = css(`progress[aria-label="Reserve"]`)
  expect tab.attribute(bar, "value") == "48262" and tab.attribute(bar, "max") == "60000"

  tab.click("Ledger")
  expect poached(tab) == List.filled(15, 0)
}

test "at 0.9 mm, Odette's card says Hungry once her reserve is under 30 mg" {
  set_time_limit(120s)
  tab = open_page()
  tab.type("Set height", "900")
  choose(tab, "Odette")
  play(tab, 16s)
  expect reserve(tab) == "30 mg" and not tab.is_visible("Hungry")
  play(tab, 250ms)
  expect reserve(tab) == "29 mg" and tab.is_visible("Hungry")
}

test "Pearl's reserve keeps in the bucket, and June's starts full" {
  set_time_limit(240s)
  tab = open_page()
  choose(tab, "Pearl")
  tab.click("Lift away")
  race_until(tab, () => tab.is_visible("Pearl's garden is open rock again."))
  expect reserve(tab) == "48 mg"

  // A frame at this speed is 2.5 seconds long.
  race_until(tab, () => tab.is_visible("Young June has settled where Pearl lived."))
  choose(tab, "June")
  expect reserve(tab) == "59 mg"
  play(tab, 10s)
  expect reserve(tab) == "58 mg" and tab.is_visible("0 mg eaten")
}

test "Buzz starves after 97.75 s on a dry scar, and his garden passes to Kip" {
  set_time_limit(240s)
  tab = open_page()
  choose(tab, "Buzz")

  // He's in the bucket for the first of each pair, which takes in all the time that his scar is
  // wet.
  for (away, home) in [(35s, 27.5s), (40s, 27.5s), (47.5s, 27.5s), (40s, 15s)] {
    tab.click("Lift away")
    race(tab, away)
    tab.click("Put back")
    race(tab, home)
    expect tab.is_visible("Hungry") and tab.is_visible("Sealed on its scar")
  }

  expect reserve(tab) == "0 mg" and not tab.is_visible("Buzz starved.")
  play(tab, 500ms)
  expect tab.texts(css(".owner p")) == ["Starved"] and tab.is_visible("Buzz starved.")
  expect reserve(tab) is none and not tab.is_visible("Hungry") and not tab.is_visible("Lift away")

  race(tab, 117.5s)
  expect not tab.is_visible("0 patches")
  race(tab, 2.5s)
  expect tab.is_visible("0 patches") and tab.is_visible("Buzz's garden is open rock again.")
  race_until(tab, () => tab.is_visible("Young Kip has settled where Buzz lived."))
  tab.click("Ledger")
  expect tab.texts(css("tbody tr")).any(row => row.starts_with("Buzz (gone) 0 58 0 "))
}

test "the ledger sorts by what each owner has poached, and a gone owner keeps its figure" {
  set_time_limit(240s)
  tab = open_page()
  tab.type("Set height", "900")
  choose(tab, "Odette")
  race(tab, 100s)
  tab.click("Lift away")
  race(tab, 225s)

  var world = shore_after(100s, set_height: 900)
  haul = world.rock.turf.poached_by(odette) / 1000
  world.lift(odette)
  run_for(edit world, 225s)

  tab.click("Ledger")
  tab.click("Poached (mg)")
  (names, figures) = (tab.texts(css("tbody tr > :nth-child(1)")), poached(tab))
  expect figures == figures.sorted() or figures == figures.sorted().reversed()
  expect haul > 0 and names.find("Odette (gone)").map(row => figures[row]) == haul
  for limpet in world.owners {
    expect names.find(name_of(limpet.number)).map(row => figures[row])
      == world.rock.turf.poached_by(limpet.number) / 1000
  }

  tab.click("Poached (mg)")
  expect poached(tab) == figures.reversed()
}
