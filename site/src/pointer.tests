// Drags and pinches on the rock, with a mouse or with fingers.
import shading { vec2 }
import test_tabs { css, wait }
import ./helpers { choose, framing, open_page }
import ./life/fixtures { pearl }
import ./life/shore { Shore }

with test_tabs

test "a pinch that begins on Odette zooms in, and doesn't lift, choose or splash her" {
  set_time_limit(120s)
  tab = open_page(has_touch: true)
  before = framing(tab)
  first = before.pixel_of(vec2(49.6, 30.2)).to_f64()
  tab.finger_down(css("canvas"), first.x, first.y)
  tab.finger_down(css("canvas"), first.x + 60.0, first.y, finger: 2)
  tab.finger_move(css("canvas"), first.x - 30.0, first.y)
  tab.finger_move(css("canvas"), first.x + 90.0, first.y, finger: 2)
  expect tab.count(css(".grabbing")) == 0
  tab.finger_up()
  tab.finger_up(finger: 2)
  expect tab.count(css(".grabbing, .owner, .bucket")) == 0

  // At twice the scale, the same place is still between the fingers.
  between = vec2(49.6 + 30.0 / 8, 30.2)
  expect (framing(tab, scale: 16).pixel_of(between) - before.pixel_of(between)).length() < 0.1

  choose(tab, "Odette")
  expect tab.texts(css(".owner p")) == ["Sealed on its scar"]
  expect tab.texts(css(".gauge b"))[0] == "0 s"
}

test "Pearl stays in the hand until June takes her plot, and then there's nobody to let go" {
  set_time_limit(120s)
  tab = open_page()
  choose(tab, "Pearl")
  tab.click("10×")
  framing(tab).drag(tab, Shore.established().owners[pearl].body.at(), vec2(50, 30))
  wait(150s / 10)
  expect tab.count(css(".grabbing")) == 1 and tab.count(css(".bucket")) == 0
  expect tab.texts(css(".owner :is(h2, p)")) == ["Pearl", "Lifted away"]

  wait(12.5s / 10)
  expect tab.is_visible("Young June has settled where Pearl lived.")
  expect tab.count(css(".grabbing, .owner")) == 0
  tab.pointer_up()
  expect tab.count(css(".bucket")) == 0
  tab.click("Next owner")
  expect tab.texts(css(".owner h2")) == ["Buzz"]
}

test "let go over her own card, Odette lands on the rock that's under it" {
  set_time_limit(120s)
  tab = open_page()
  choose(tab, "Odette")
  seen = framing(tab)
  (pixel, card) = (seen.pixel_of(vec2(80, 48)).to_f64(), tab.bounding_box(css(".owner")))
  expect card.x < pixel.x < card.x + card.width and card.y < pixel.y < card.y + card.height

  seen.drag(tab, vec2(49.6, 30.2), vec2(80, 48))
  tab.pointer_up()
  expect tab.count(css(".bucket")) == 0 and tab.texts(css(".owner p")) == ["Hurrying home"]
  expect tab.texts(css(".gauge b"))[..2] == ["0 s", "19 s"]
}
