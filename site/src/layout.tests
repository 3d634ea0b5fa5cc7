// Measures the panels in windows of many shapes.
import shading { vec2 }
import test_tabs { BrowserTab, css }
import ./helpers {
  choose, framing, in_every_window, is_inside, lift_owners, open_page, panels_of, play, race,
  show_hints,
}
import ./life/fixtures { figaro, pearl, shore_after }
import ./life/names { name_of }
import ./life/owner { Owner }
import ./life/shore { Shore }

with test_tabs

// At low water, chooses Pearl and drags her onto dry rock, which gives her the tallest of cards.
fn strand_pearl(tab: BrowserTab) {
  play(tab, 46s)
  for _ in 0..6 { tab.click("Next owner") }
  framing(tab).drag(tab, shore_after(47s).owners[pearl].body.at(), vec2(30, 30))
  tab.pointer_up()
  play(tab, 1s)
  expect tab.texts(css(".owner h2, .gauge span"))
    == ["Pearl", "Water expected", "Trip home", "Moisture left", "Reserve"]
}

test "on a sideways phone, the card leaves the tide gauge clear, even with Moisture left" {
  set_time_limit(120s)
  tab = open_page(640, 360)
  play(tab, 1s)
  strand_pearl(tab)
  expect not tab.bounding_box(css(".owner")).overlaps(tab.bounding_box(css(".tide")))

  expect tab.texts(css(".gauge b"))[0] == "0 s"
  tab.click("Splash")
  expect tab.texts(css(".gauge b"))[0] == "15 s"
}

fn expect_gauge_clear(tab: BrowserTab) {
  gauge = tab.bounding_box(css(".tide"))
  expect is_inside(gauge, tab.bounding_box(css("canvas")))
  expect tab.bounding_boxes(css(".tide > *")).all(part => is_inside(part, gauge))
  expect not tab.bounding_boxes(css(".panel:not(.tide), h1")).any(other => other.overlaps(gauge))
  expect not tab.overflows_horizontally(css(".masthead, h1, .tide"))
}

fn expect_panels_apart(tab: BrowserTab) {
  expect_gauge_clear(tab)
  window = tab.bounding_box(css("canvas"))
  panels = panels_of(tab)
  for index, panel in panels {
    expect is_inside(panel, window) and not panels[..index].any(other => panel.overlaps(other))
  }
}

// The card has to be the tallest, with Moisture left.
fn expect_nothing_covered(tab: BrowserTab) {
  expect_panels_apart(tab)
  card = tab.bounding_box(css(".owner"))
  contents = tab.bounding_boxes(css(".owner :is(h2, p, span, progress, b, li, button)"))
  expect contents.size == 23
  for index, box in contents {
    expect is_inside(box, card) and not contents[..index].any(other => box.overlaps(other))
  }
}

test "in any window, no panel covers another, and the card shows all that's on it" {
  set_time_limit(600s)
  tab = open_page(1100, 700, has_touch: each(false, true))
  play(tab, 1s)
  strand_pearl(tab)

  // Everyone else may be in the bucket.
  is_bucket_full = each(false, true)
  if is_bucket_full {
    lift_owners(tab, 14)
    tab.click("Next owner")
  }

  in_every_window(tab, () => expect_nothing_covered(tab))
  if is_bucket_full { return }

  // Now Figaro is alone in the bucket, and Delilah has an ordinary card.
  for label in ["Close", "Next owner", "Lift away", "Next owner"] { tab.click(label) }
  in_every_window(tab, () => {
    expect tab.bounding_boxes(css(".owner, .bucket, .toolbar")).size == 3
    expect_panels_apart(tab)
  })
}

test "in tide 10 on a sideways touch screen, Figaro's card leaves the gauge and its bar clear" {
  set_time_limit(240s)
  tab = open_page(740, 360, has_touch: true)
  choose(tab, "Figaro")
  race(tab, 380s)
  expect tab.texts(css(".tide > :is(strong, span)")) == ["Tide 10", "High water in 28 s"]
  framing(tab).drag(tab, Shore().owners[figaro].scar.at, vec2(30, 30))
  tab.pointer_up()
  play(tab, 1s)
  expect tab.is_visible("Moisture left")

  for width in [740, 701, 2400] {
    tab.resize(width, 360)
    gauge = tab.bounding_box(css(".tide"))
    expect not tab.bounding_box(css(".owner")).overlaps(gauge)
    expect is_inside(tab.bounding_box(css(".tide progress")), gauge)
  }
}

test "in any window, the gauge is clear of every panel while it has the most to say" {
  set_time_limit(1800s)
  tab = open_page(1100, 700, has_touch: true)
  var tide = Shore.established().rock.water.tide, ticks = 0
  while tide.number < 99 {
    tide.step()
    ticks += 1
  }

  race(tab, 2.5s * ticks.ceil_div(50))
  expect tab.texts(css(".tide > :is(strong, span)")) == ["Tide 100", "High water in 31 s"]

  // The first plot's owner is stranded, whoever that is by now, and the second's is in the bucket.
  for label in ["Next owner", "Next owner", "Lift away", "Close", "Next owner"] { tab.click(label) }
  var number = 0
  while tab.texts(css(".owner h2")) != [name_of(number)] { number += 15 }
  framing(tab).drag(tab, Owner(number, 2).scar.at, vec2(50, 30))
  tab.pointer_up()
  play(tab, 1s)
  expect tab.is_visible("Moisture left") and tab.is_visible("In the bucket")
  in_every_window(tab, () => expect_nothing_covered(tab))

  show_hints(tab)
  in_every_window(tab, () => expect_gauge_clear(tab))
}
