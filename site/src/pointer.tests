// Drags and pinches on the rock, with a mouse or with fingers.
import shading { vec2 }
import test_tabs { css, wait }
import ./helpers { choose, first_view, framing, open_page }
import ./life/fixtures { figaro, pearl, run_for, shore_after }
import ./life/shore { Shore }

with test_tabs

test "a pinch that begins on Odette zooms in, and doesn't lift, choose or splash her" {
  set_time_limit(120s)
  tab = open_page(has_touch: true)
  before = framing(tab)
  (on_odette, thirty_pixels) = (vec2(49.6, 30.2), vec2(30, 0) / before.scale)
  before.finger_down(tab, on_odette)
  before.finger_down(tab, on_odette + thirty_pixels * 2, finger: 2)
  before.finger_move(tab, on_odette - thirty_pixels)
  before.finger_move(tab, on_odette + thirty_pixels * 3, finger: 2)
  expect tab.count(css(".grabbing")) == 0
  tab.finger_up()
  tab.finger_up(finger: 2)
  expect tab.count(css(".grabbing, .owner, .bucket")) == 0

  // At twice the scale, the same place is still between the fingers.
  between = on_odette + thirty_pixels
  expect (framing(tab, scale: 16).pixel_of(between) - before.pixel_of(between)).length() < 0.1

  choose(tab, "Odette")
  expect tab.texts(css(".owner p")) == ["Sealed on its scar"]
  expect tab.texts(css(".gauge b"))[0] == "0 s"
}

test "Pearl stays in the hand until June takes her plot, and then there's nobody to let go" {
  set_time_limit(120s)
  tab = open_page()
  choose(tab, "Pearl")
  tab.click("10×")
  framing(tab).drag(tab, Shore.established().owners[pearl].body.at(), vec2(50, 30))
  wait(150s / 10)
  expect tab.count(css(".grabbing")) == 1 and tab.count(css(".bucket")) == 0
  expect tab.texts(css(".owner :is(h2, p)")) == ["Pearl", "Lifted away"]

  wait(12.5s / 10)
  expect tab.is_visible("Young June has settled where Pearl lived.")
  expect tab.count(css(".grabbing, .owner")) == 0
  tab.pointer_up()
  expect tab.count(css(".bucket")) == 0
  tab.click("Next owner")
  expect tab.texts(css(".owner h2")) == ["Buzz"]
}

test "let go over her own card, Odette lands on the rock that's under it" {
  set_time_limit(120s)
  tab = open_page()
  choose(tab, "Odette")
  seen = framing(tab)
  (pixel, card) = (seen.pixel_of(vec2(80, 48)).to_f64(), tab.bounding_box(css(".owner")))
  expect card.x < pixel.x < card.x + card.width and card.y < pixel.y < card.y + card.height

  seen.drag(tab, vec2(49.6, 30.2), vec2(80, 48))
  tab.pointer_up()
  expect tab.count(css(".bucket")) == 0 and tab.texts(css(".owner p")) == ["Hurrying home"]
  expect tab.texts(css(".gauge b"))[..2] == ["0 s", "19 s"]
}

test "an owner that dies under the pointer isn't picked up" {
  set_time_limit(120s)
  tab = open_page(is_paused: false)
  wait(47s)
  var world = shore_after(47s)
  first_view.drag(tab, world.owners[pearl].body.at(), vec2(80, 15))
  expect tab.count(css(".grabbing")) == 1
  tab.pointer_up()
  wait(11s)

  world.lift(pearl)
  world.put_down(pearl, vec2(80, 15))
  run_for(edit world, 11s)
  first_view.point_at(tab, world.owners[pearl].body.at())
  tab.pointer_down()
  expect tab.count(css(".can-grab")) == 1
  wait(2s)
  expect tab.is_visible("Pearl dried out on the way home.")
  first_view.point_at(tab, world.owners[pearl].scar.at)
  expect tab.count(css(".grabbing")) == 0
}

test "an owner that's put back in the middle of a drag leaves the hand" {
  set_time_limit(120s)
  tab = open_page(is_paused: false)
  wait(1s)
  tab.click("Next owner")
  first_view.drag(tab, shore_after(1s).owners[figaro].body.at(), vec2(30, 20))
  expect tab.count(css(".grabbing")) == 1
  tab.press_in("Put back", "enter")
  expect tab.count(css(".grabbing")) == 0
}
