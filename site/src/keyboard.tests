// Does with the keys each thing that a pointer can do on the rock.
import shading { vec2 }
import test_tabs { BrowserTab, css, wait }
import ./helpers { first_view, open_page, steer }
import ./life/fixtures { mabel, pearl, shore_after }
import ./life/terrain { middle }

with test_tabs

fn with_keys_on_rock() -> BrowserTab {
  tab = open_page(is_paused: false)
  wait(1s)
  tab.press_in("Pause", "enter")
  tab.press("shift+tab")
  expect tab.is_focused(css("canvas"))
  tab
}

test "the arrows move a sight, which shows only while the keys are on the rock" {
  set_time_limit(120s)
  tab = with_keys_on_rock()
  steer(tab, middle, vec2(60, 29))
  sight = tab.bounding_box(css(".sight"))
  expect (sight.x + sight.width / 2.0, sight.y + sight.height / 2.0) == (504.0, 272.0)
  expect tab.is_visible(css(".sight"))
  tab.press("tab")
  expect not tab.is_visible(css(".sight"))
}

test "Enter meets the owner that's in the sight, or else splashes there" {
  set_time_limit(120s)
  tab = with_keys_on_rock()
  world = shore_after(1s)
  limpet = world.owners[pearl]
  steer(tab, middle, limpet.body.at())
  tab.press("enter")
  expect tab.texts(css(".owner h2")) == ["Pearl"]

  steer(tab, limpet.body.at(), limpet.body.at() + vec2(4, 0))
  tab.press("enter")
  seconds = (limpet.outing.expected_water(world.rock.water) + 19) / 20
  expect tab.texts(css(".gauge b"))[0] == "{seconds + 15} s"
}

test "Space picks an owner up, and lets it go on the rock or over the sea" {
  set_time_limit(120s)
  tab = with_keys_on_rock()
  var world = shore_after(1s)
  start = world.owners[pearl].body.at()
  steer(tab, middle, start)
  tab.press("enter")
  tab.press("space")
  steer(tab, start, middle)
  expect tab.is_visible("Lifted away") and not tab.is_visible("In the bucket")
  tab.press("space")
  world.lift(pearl)
  world.put_down(pearl, middle)
  expect tab.texts(css(".gauge b"))
    == ["0 s", "{(world.owners[pearl].outing.trip() + 19) / 20} s", "47 mg"]

  tab.press("space")
  steer(tab, middle, vec2(54, -10))
  tab.press("space")
  expect tab.is_visible("Put Pearl back")
}

test "the keys zoom in on the sight, and out again" {
  set_time_limit(120s)
  tab = with_keys_on_rock()
  world = shore_after(1s)
  steer(tab, middle, world.owners[pearl].body.at())
  for _ in 0..12 { tab.press("+") }

  // Pearl now fills the middle of the window.
  first_view.click(tab, first_view.place_under(vec2(456, 340)))
  expect tab.texts(css(".owner h2")) == ["Pearl"]

  tab.press("0")
  first_view.click(tab, world.owners[mabel].body.at())
  expect tab.texts(css(".owner h2")) == ["Mabel"]
}
