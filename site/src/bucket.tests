// Lets owners go on the bucket's panel, and beside it.
import shading { Vec2, vec2 }
import test_tabs { BrowserTab, css, wait }
import ./helpers { Framing, choose, first_view, framing, middle_of, open_page, play, race, steer }
import ./life/fixtures { floyd, pearl, shore_after }
import ./life/places { patch_at }
import ./life/shore { Shore }
import ./life/terrain { middle }

with test_tabs

type Drop = by_mouse | by_finger | by_canceled_touch

fn drop(tab: BrowserTab, seen: Framing, way: Drop, from: Vec2, to: Vec2) {
  if way == :by_mouse {
    seen.drag(tab, from, to)
    tab.pointer_up()
  } else {
    seen.finger_down(tab, from)
    seen.finger_move(tab, to)
    if way == :by_finger { tab.finger_up() } else { tab.cancel_touch() }
  }
}

fn in_bucket(tab: BrowserTab) -> List<Text> { tab.texts(css(".bucket button")) }

// It's low water on a phone, and Odette is in the bucket. Returns the place of Floyd's scar too.
fn open_at_low_water() -> (BrowserTab, Vec2) {
  tab = open_page(360, 740, has_touch: true)
  choose(tab, "Odette")
  tab.click("Lift away")
  race(tab, 45s)
  choose(tab, "Floyd")
  tab.click("Close")
  (tab, Shore().owners[floyd].scar.at)
}

test "let go on the bucket or on Odette's button, Floyd joins her until he's put back" {
  set_time_limit(240s)
  (tab, scar) = open_at_low_water()
  (seen, box) = (framing(tab), tab.bounding_box(each(css(".bucket"), "Put Odette back")))
  drop(tab, seen, :by_finger, scar, seen.place_under(middle_of(box)))
  expect in_bucket(tab) == ["Odette", "Floyd"]
  choose(tab, "Floyd")
  expect tab.texts(css(".owner p")) == ["Lifted away"]

  play(tab, 20s)
  expect in_bucket(tab) == ["Odette", "Floyd"] and tab.texts(css(".owner p")) == ["Lifted away"]
  tab.click("Put Floyd back")
  expect in_bucket(tab) == ["Odette"] and tab.texts(css(".owner p")) == ["Sealed on its scar"]
}

test "let go on the rock, clear of every panel, Floyd lands there" {
  set_time_limit(240s)
  (tab, scar) = open_at_low_water()
  drop(tab, framing(tab), :by_finger, scar, vec2(63, 20))
  expect in_bucket(tab) == ["Odette"]

  // A tap there finds him.
  framing(tab).tap(tab, vec2(63, 20))
  expect tab.texts(css(".owner :is(h2, p)")) == ["Floyd", "Hurrying home"]
}

test "wherever the bucket is, it takes all that's let go on it, and nothing from beside it" {
  set_time_limit(600s)
  (way, world) = (each(Drop.by_mouse, Drop.by_finger, Drop.by_canceled_touch), Shore())
  tab = open_page(has_touch: way != :by_mouse)
  choose(tab, "Odette")
  tab.click("Lift away")

  // Close up, there's rock under the bucket in every window.
  tab.focus(css("canvas"))
  for _ in 0..20 { tab.press("+") }
  scar = world.owners[floyd].scar.at

  for (width, height) in [(320, 640), (640, 360), (1100, 700)] {
    tab.resize(width, height)
    choose(tab, "Floyd")
    (seen, box) = (framing(tab, scale: 46), tab.bounding_box(css(".bucket")))
    reach = vec2(F32(box.width), F32(box.height)) / 2
    for side in [vec2(-1, 0), vec2(1, 0), vec2(0, -1), vec2(0, 1)] {
      for is_inside in [true, false] {
        pixel = middle_of(box) + side * (reach + (if is_inside { -2 } else { 2 }))
        place = seen.place_under(pixel)
        expect world.rock.has_turf(patch_at(place))

        drop(tab, seen, way, scar, place)
        expect in_bucket(tab) == (if is_inside { ["Odette", "Floyd"] } else { ["Odette"] })
        if not is_inside { tab.click("Lift away") }
        tab.click("Put back")
      }
    }
  }
}

test "the keys let an owner go on the rock, even where the bucket lies over it" {
  set_time_limit(240s)
  tab = open_page(360, 740)
  choose(tab, "Odette")
  tab.click("Lift away")
  tab.click("Close")
  tab.focus(css("canvas"))
  scar = Shore().owners[floyd].scar.at
  steer(tab, middle, scar)
  tab.press("space")
  steer(tab, scar, vec2(64, 7))
  expect tab.bounding_box(css(".sight")).overlaps(tab.bounding_box(css(".bucket")))

  tab.press("space")
  expect in_bucket(tab) == ["Odette"] and tab.count(css(".grabbing")) == 0
}

test "an owner that's let go over the sea waits in the bucket until it's put back" {
  set_time_limit(120s)
  tab = open_page(is_paused: false)
  wait(1s)
  first_view.drag(tab, shore_after(1s).owners[pearl].body.at(), vec2(2, 33))
  expect not tab.is_visible("In the bucket")
  tab.pointer_up()
  expect tab.is_visible("In the bucket")
  tab.click("Put Pearl back")
  expect not tab.is_visible("In the bucket")
}
