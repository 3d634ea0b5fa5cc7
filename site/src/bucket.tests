// Lets owners go on the bucket's panel, and beside it.
import shading { Vec2, vec2 }
import test_tabs { BoundingBox, BrowserTab, css }
import ./helpers { choose, framing, open_fresh, play, race, steer }
import ./life/fixtures { floyd }
import ./life/places { patch_at }
import ./life/shore { Shore }
import ./life/terrain { middle }

with test_tabs

fn middle_of(box: BoundingBox) -> Vec2 {
  vec2(F32(box.x + box.width / 2.0), F32(box.y + box.height / 2.0))
}

// Presses at one pixel, and moves to another without letting go.
fn slide_finger(tab: BrowserTab, from: Vec2, to: Vec2) {
  tab.finger_down(css("canvas"), F64(from.x), F64(from.y))
  tab.finger_move(css("canvas"), F64(to.x), F64(to.y))
}

fn in_bucket(tab: BrowserTab) -> List<Text> { tab.texts(css(".bucket button")) }

// It's low water on a phone, and Odette is in the bucket. Returns the pixel of Floyd's scar too.
fn open_at_low_water() -> (BrowserTab, Vec2) {
  tab = open_fresh(360, 740, has_touch: true)
  choose(tab, "Odette")
  tab.click("Lift away")
  race(tab, 45s)
  choose(tab, "Floyd")
  tab.click("Close")
  (tab, framing(tab).pixel_of(Shore().owners[floyd].scar.at))
}

test "let go on the bucket or on Odette's button, Floyd joins her until he's put back" {
  set_time_limit(240s)
  (tab, scar) = open_at_low_water()
  slide_finger(tab, scar, middle_of(tab.bounding_box(each(css(".bucket"), "Put Odette back"))))
  tab.finger_up()
  expect in_bucket(tab) == ["Odette", "Floyd"]
  choose(tab, "Floyd")
  expect tab.texts(css(".owner p")) == ["Lifted away"]

  play(tab, 20s)
  expect in_bucket(tab) == ["Odette", "Floyd"] and tab.texts(css(".owner p")) == ["Lifted away"]
  tab.click("Put Floyd back")
  expect in_bucket(tab) == ["Odette"] and tab.texts(css(".owner p")) == ["Sealed on its scar"]
}

test "let go on the rock, clear of every panel, Floyd lands there" {
  set_time_limit(240s)
  (tab, scar) = open_at_low_water()
  slide_finger(tab, scar, framing(tab).pixel_of(vec2(63, 20)))
  tab.finger_up()
  expect in_bucket(tab) == ["Odette"]

  // A tap there finds him.
  pixel = framing(tab).pixel_of(vec2(63, 20))
  tab.finger_down(css("canvas"), F64(pixel.x), F64(pixel.y))
  tab.finger_up()
  expect tab.texts(css(".owner :is(h2, p)")) == ["Floyd", "Hurrying home"]
}

type Drop = by_mouse | by_finger | by_canceled_touch

fn drop(tab: BrowserTab, way: Drop, from: Vec2, to: Vec2) {
  if way == :by_mouse {
    tab.point_at(css("canvas"), F64(from.x), F64(from.y))
    tab.pointer_down()
    tab.point_at(css("canvas"), F64(to.x), F64(to.y))
    tab.pointer_up()
  } else {
    slide_finger(tab, from, to)
    if way == :by_finger { tab.finger_up() } else { tab.cancel_touch() }
  }
}

test "wherever the bucket is, it takes all that's let go on it, and nothing from beside it" {
  set_time_limit(600s)
  (way, world) = (each(Drop.by_mouse, Drop.by_finger, Drop.by_canceled_touch), Shore())
  tab = open_fresh(has_touch: way != :by_mouse)
  choose(tab, "Odette")
  tab.click("Lift away")

  // Close up, there's rock under the bucket in every window.
  tab.focus(css("canvas"))
  for _ in 0..20 { tab.press("+") }
  scar = world.owners[floyd].scar.at

  for (width, height) in [(320, 640), (640, 360), (1100, 700)] {
    tab.resize(width, height)
    choose(tab, "Floyd")
    (seen, box) = (framing(tab, scale: 46), tab.bounding_box(css(".bucket")))
    reach = vec2(F32(box.width), F32(box.height)) / 2
    for side in [vec2(-1, 0), vec2(1, 0), vec2(0, -1), vec2(0, 1)] {
      for is_inside in [true, false] {
        pixel = middle_of(box) + side * (reach + (if is_inside { -2 } else { 2 }))
        place = (pixel - seen.corner) / seen.scale
        expect world.rock.has_turf(patch_at(place))

        drop(tab, way, seen.pixel_of(scar), pixel)
        expect in_bucket(tab) == (if is_inside { ["Odette", "Floyd"] } else { ["Odette"] })
        if not is_inside { tab.click("Lift away") }
        tab.click("Put back")
      }
    }
  }
}

test "the keys let an owner go on the rock, even where the bucket lies over it" {
  set_time_limit(240s)
  tab = open_fresh(360, 740)
  choose(tab, "Odette")
  tab.click("Lift away")
  tab.click("Close")
  tab.focus(css("canvas"))
  scar = Shore().owners[floyd].scar.at
  steer(tab, middle, scar)
  tab.press("space")
  steer(tab, scar, vec2(64, 7))
  expect tab.bounding_box(css(".sight")).overlaps(tab.bounding_box(css(".bucket")))

  tab.press("space")
  expect in_bucket(tab) == ["Odette"] and tab.count(css(".grabbing")) == 0
}
