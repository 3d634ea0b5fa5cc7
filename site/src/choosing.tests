// Chooses owners, and checks that they can be seen. Each check goes by the panels' own boxes.
import shading { Vec2, vec2 }
import test_tabs { BoundingBox, BrowserTab, becomes_true, css, wait }
import ./helpers {
  Framing, choose, framing, in_every_window, middle_of, open_page, panels_of, play, steer,
}
import ./life/fixtures { bob, coral, figaro, odette, run_for, shore_after, truvy }
import ./life/names { name_of }
import ./life/places { center_of }
import ./life/plot { plots }
import ./life/shore { Shore }
import ./life/terrain { middle }

with test_tabs

// Whether all of a circle on the rock is in the window and under none of these panels.
fn shows(seen: Framing, panels: [BoundingBox], at: Vec2, radius: F32) -> Bool {
  (pixel, reach) = (seen.pixel_of(at), radius * seen.scale - 0.1)
  reach <= pixel.x <= seen.window.x - reach
    and reach <= pixel.y <= seen.window.y - reach
    and panels.all(box => {
      across = (pixel.x - F32(box.x + box.width / 2.0)).abs() - F32(box.width / 2.0)
      down = (pixel.y - F32(box.y + box.height / 2.0)).abs() - F32(box.height / 2.0)
      vec2(max(across, 0), max(down, 0)).length() >= reach
    })
}

fn expect_owner_shown(tab: BrowserTab, seen: Framing, world: Shore, number: Size) {
  limpet = world.owners[number]
  at = if limpet.activity == :lifted { limpet.scar.at } else { limpet.body.at() }
  expect tab.texts(css(".owner h2")) == [name_of(number)]
  expect shows(seen, panels_of(tab), at, limpet.body.radius)
}

fn expect_owner_and_garden_shown(tab: BrowserTab, seen: Framing, world: Shore, number: Size) {
  expect_owner_shown(tab, seen, world, number)
  panels = panels_of(tab)
  for patch, holder in world.rock.turf.owners {
    if holder == number { expect shows(seen, panels, center_of(patch), 0.7) }
  }
}

test "Coral's card doesn't hide her or her garden, and she can be dragged from where she is" {
  set_time_limit(120s)
  (tab, world) = (open_page(1100, 700), shore_after(1s))
  play(tab, 1s)
  for _ in 0..15 { tab.click("Next owner") }
  expect_owner_and_garden_shown(tab, framing(tab), world, coral)
  framing(tab).drag(tab, world.owners[coral].body.at(), vec2(60, 30))
  expect tab.texts(css(".owner :is(h2, p)")) == ["Coral", "Lifted away"]
}

test "in any window, Next owner shows each owner and all of its garden" {
  set_time_limit(600s)
  (tab, world) = (open_page(1100, 700, has_touch: true), shore_after(1s))
  play(tab, 1s)
  in_every_window(tab, () => {
    for number in 0..15 {
      tab.click("Next owner")
      expect_owner_and_garden_shown(tab, framing(tab), world, number)
    }
  })
}

test "a lifted owner's scar is shown, and so is an owner that's far from its garden" {
  set_time_limit(120s)
  tab = open_page(360, 740)
  play(tab, 1s)
  var world = shore_after(1s)
  for _ in 0..=10 { tab.click("Next owner") }
  tab.click("Lift away")
  world.lift(truvy)

  tab.click("Next owner")
  framing(tab).drag(tab, world.owners[bob].body.at(), vec2(55, 50))
  tab.pointer_up()
  world.lift(bob)
  world.put_down(bob, vec2(55, 50))

  for _ in 0..14 { tab.click("Next owner") }
  expect tab.is_visible("Lifted away")
  expect_owner_shown(tab, framing(tab), world, truvy)
  tab.click("Next owner")
  expect tab.is_visible("Hurrying home")
  expect_owner_shown(tab, framing(tab), world, bob)
}

test "on a phone, a hungry and stranded owner's card hides neither her nor the tide gauge" {
  set_time_limit(240s)
  (width, height) = each((320, 640), (640, 360))
  tab = open_page(width, height, has_touch: true)
  tab.type("Set height", "900")
  choose(tab, "Odette")
  play(tab, 16250ms)
  expect tab.is_visible("Hungry")
  for label in ["Lift away", "Close"] { tab.click(label) }
  play(tab, 32500ms)
  tab.click("Put Odette back")

  // Only Odette is compared with the page, and on dry rock nothing else sways her.
  var world = Shore()
  framing(tab).drag(tab, world.owners[odette].scar.at, vec2(62, 36))
  tab.pointer_up()
  play(tab, 1s)
  world.lift(odette)
  world.put_down(odette, vec2(62, 36))
  run_for(edit world, 1s)

  framing(tab).tap(tab, world.owners[odette].body.at())
  expect_owner_shown(tab, framing(tab), world, odette)
  choose(tab, "Odette")
  expect_owner_shown(tab, framing(tab), world, odette)
  expect ["Reserve", "Hungry", "Moisture left"].all(words => tab.is_visible(words))
  card = tab.bounding_box(css(".owner"))
  expect not card.overlaps(tab.bounding_box(css(".tide")))
  for box in tab.bounding_boxes(css(".owner :is(strong, .gauge, button)")) {
    expect card.y <= box.y and box.y + box.height <= card.y + card.height
  }

  wait(2s)
  tab.click("Splash")
  expect tab.texts(css(".gauge b"))[0] == "15 s"
  tab.click("Lift away")
  expect tab.is_visible("Lifted away") and tab.is_visible("Hungry")
  tab.click("Close")
}

test "at the closest zoom, each owner is shown while the bucket fills" {
  set_time_limit(240s)
  (width, height) = each((320, 640), (501, 640), (640, 360), (801, 501))
  tab = open_page(width, height, has_touch: true)
  play(tab, 1s)
  var world = shore_after(1s)
  tab.focus(css("canvas"))
  for _ in 0..20 { tab.press("+") }
  for number in 0..15 {
    tab.click("Next owner")
    expect_owner_shown(tab, framing(tab, scale: 46), world, number)
    tab.click("Lift away")
    world.lift(number)
  }

  tab.click("Next owner")
  expect_owner_shown(tab, framing(tab, scale: 46), world, figaro)
}

test "a finger's tap shows an owner and its garden" {
  set_time_limit(240s)
  (width, height) = each((360, 740), (640, 360), (1100, 700))
  (tab, world) = (open_page(width, height, has_touch: true), shore_after(1s))
  play(tab, 1s)
  var tapped = 0
  for limpet in world.owners {
    seen = framing(tab)
    if not shows(seen, panels_of(tab), limpet.body.at(), 2) { continue }
    seen.tap(tab, limpet.body.at())
    expect_owner_and_garden_shown(tab, framing(tab), world, limpet.number)
    tab.click("Close")
    tapped += 1
  }

  expect tapped >= 5
}

test "a finger's tap on an owner doesn't press any button that appears under it" {
  set_time_limit(240s)
  tab = open_page(360, 740, has_touch: true)
  play(tab, 1s)
  limpet = shore_after(1s).owners[odette]
  for _ in 0..8 { tab.click("Next owner") }
  card = tab.texts(css(".owner"))
  tab.focus(css("canvas"))
  sight = steer(tab, middle, limpet.body.at())

  for button in tab.bounding_boxes(css(".owner button")) {
    // Once the view is zoomed in, it can be panned until she's where the button will be.
    tab.click("Close")
    for _ in 0..20 { tab.press_in(css("canvas"), "+") }
    seen = framing(tab, sight, scale: 46)
    under_button = seen.place_under(middle_of(button))
    grip = limpet.body.at() - vec2(0, 4)
    seen.drag(tab, grip, grip + under_button - limpet.body.at())
    tab.pointer_up()

    // Any sooner, the page would ignore a press on the button as the second half of a double one.
    wait(2s)
    seen.tap(tab, under_button)
    expect tab.texts(css(".owner")) == card
  }
}

test "Enter shows the owner that's in the sight, and its garden, even if it's held down" {
  set_time_limit(240s)
  (width, height) = each((320, 640), (640, 360), (1100, 700))
  (tab, world) = (open_page(width, height), shore_after(1s))
  play(tab, 1s)
  tab.press_in("Pause", "shift+tab")
  var sight = middle
  for number in [figaro, coral] {
    sight = steer(tab, sight, world.owners[number].body.at())
    tab.key_down("enter")
    tab.key_repeat("enter")
    tab.key_up("enter")
    expect_owner_and_garden_shown(tab, framing(tab, sight), world, number)
  }
}

test "a tap on an owner where nothing would be hidden doesn't move the view" {
  set_time_limit(120s)
  (tab, world) = (open_page(1100, 700), shore_after(1s))
  play(tab, 1s)
  seen = framing(tab)
  seen.click(tab, world.owners[odette].body.at())
  expect tab.texts(css(".owner h2")) == ["Odette"]
  expect framing(tab) == seen
}

test "once the viewer has zoomed in, a tap leaves the view alone though the garden is cut off" {
  set_time_limit(120s)
  (tab, world) = (open_page(1100, 700), shore_after(1s))
  play(tab, 1s)
  tab.focus(css("canvas"))
  for _ in 0..20 { tab.press("+") }
  seen = framing(tab, scale: 46)
  expect not shows(seen, [], world.owners[odette].plot().center - vec2(0, 6), 0.7)
  seen.tap(tab, world.owners[odette].body.at())
  expect tab.texts(css(".owner h2")) == ["Odette"]
  expect framing(tab, scale: 46) == seen
}

test "an owner isn't shown under a toast" {
  set_time_limit(120s)
  tab = open_page(320, 640)
  play(tab, 1s)
  tab.click("Next owner")
  tab.click("Lift away")
  tab.click("10×")
  expect becomes_true(15s, () => tab.is_visible("Figaro's garden is open rock again."))
  tab.click("Pause")
  tab.click("Next owner")
  covers = panels_of(tab) + tab.bounding_boxes(css(".toast"))
  expect shows(framing(tab), covers, plots[1].center, 7)
}
