// Chooses owners, and checks that they can be seen. Each check goes by the panels' own boxes.
import shading { Vec2, vec2 }
import test_tabs { BoundingBox, BrowserTab, css }
import ./helpers { Framing, framing, open_window, shore_after }
import ./life/names { name_of }
import ./life/places { center_of }
import ./life/shore { Shore }

with test_tabs

// Whether all of a circle on the rock is in the window and under none of these panels.
fn shows(seen: Framing, panels: [BoundingBox], at: Vec2, radius: F32) -> Bool {
  (pixel, reach) = (seen.pixel_of(at), radius * seen.scale - 0.1)
  reach <= pixel.x <= seen.window.x - reach
    and reach <= pixel.y <= seen.window.y - reach
    and panels.all(box => {
      across = (pixel.x - F32(box.x + box.width / 2.0)).abs() - F32(box.width / 2.0)
      down = (pixel.y - F32(box.y + box.height / 2.0)).abs() - F32(box.height / 2.0)
      vec2(max(across, 0), max(down, 0)).length() >= reach
    })
}

fn expect_owner_shown(tab: BrowserTab, seen: Framing, world: Shore, number: Size) {
  limpet = world.owners[number]
  at = if limpet.activity == :lifted { limpet.scar.at } else { limpet.body.at() }
  expect tab.texts(css(".owner h2")) == [name_of(number)]
  expect shows(seen, tab.bounding_boxes(css(".panel")), at, limpet.body.radius)
}

fn expect_owner_and_garden_shown(tab: BrowserTab, seen: Framing, world: Shore, number: Size) {
  expect_owner_shown(tab, seen, world, number)
  panels = tab.bounding_boxes(css(".panel"))
  for patch, holder in world.rock.turf.owners {
    if holder == number { expect shows(seen, panels, center_of(patch), 0.7) }
  }
}

test "Coral's card doesn't hide her or her garden, and she can be dragged from where she is" {
  set_time_limit(120s)
  (tab, world) = (open_window(1100, 700), shore_after(0))
  for _ in 0..15 { tab.click("Next owner") }
  expect_owner_and_garden_shown(tab, framing(tab), world, 14)
  framing(tab).drag(tab, world.owners[14].body.at(), vec2(60, 30))
  expect tab.texts(css(".owner :is(h2, p)")) == ["Coral", "Lifted away"]
}
