// Lets owners go on the bucket's panel, and beside it.
import shading { Vec2, vec2 }
import test_tabs { BoundingBox, BrowserTab, css }
import ./helpers { choose, framing, open_fresh, play, race }
import ./life/shore { Shore }

with test_tabs

const floyd = 8

fn middle_of(box: BoundingBox) -> Vec2 {
  vec2(F32(box.x + box.width / 2.0), F32(box.y + box.height / 2.0))
}

// Presses at one pixel, and moves to another without letting go.
fn slide_finger(tab: BrowserTab, from: Vec2, to: Vec2) {
  tab.finger_down(css("canvas"), F64(from.x), F64(from.y))
  tab.finger_move(css("canvas"), F64(to.x), F64(to.y))
}

fn in_bucket(tab: BrowserTab) -> List<Text> { tab.texts(css(".bucket button")) }

// It's low water on a phone, and Odette is in the bucket. Returns the pixel of Floyd's scar too.
fn open_at_low_water() -> (BrowserTab, Vec2) {
  tab = open_fresh(360, 740, has_touch: true)
  choose(tab, "Odette")
  tab.click("Lift away")
  race(tab, 45s)
  choose(tab, "Floyd")
  tab.click("Close")
  (tab, framing(tab).pixel_of(Shore().owners[floyd].scar.at))
}

test "let go on the bucket or on Odette's button, Floyd joins her until he's put back" {
  set_time_limit(240s)
  (tab, scar) = open_at_low_water()
  slide_finger(tab, scar, middle_of(tab.bounding_box(each(css(".bucket"), "Put Odette back"))))
  tab.finger_up()
  expect in_bucket(tab) == ["Odette", "Floyd"]
  choose(tab, "Floyd")
  expect tab.texts(css(".owner p")) == ["Lifted away"]

  play(tab, 20s)
  expect in_bucket(tab) == ["Odette", "Floyd"] and tab.texts(css(".owner p")) == ["Lifted away"]
  tab.click("Put Floyd back")
  expect in_bucket(tab) == ["Odette"] and tab.texts(css(".owner p")) == ["Sealed on its scar"]
}

test "let go on the rock, clear of every panel, Floyd lands there" {
  set_time_limit(240s)
  (tab, scar) = open_at_low_water()
  slide_finger(tab, scar, framing(tab).pixel_of(vec2(63, 20)))
  tab.finger_up()
  expect in_bucket(tab) == ["Odette"]

  // A tap there finds him.
  pixel = framing(tab).pixel_of(vec2(63, 20))
  tab.finger_down(css("canvas"), F64(pixel.x), F64(pixel.y))
  tab.finger_up()
  expect tab.texts(css(".owner :is(h2, p)")) == ["Floyd", "Hurrying home"]
}
