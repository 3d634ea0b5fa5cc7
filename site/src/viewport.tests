fn window_of(width: F64, height: F64) -> Viewport {
  var sight = Viewport()
  sight.resize(width, height)
  sight
}

test "zooming keeps the same place under the pointer, and a drag carries it along" {
  var sight = window_of(912.0, 608.0)
  expect sight.place_under(264.0, 200.0) == vec2(30, 20)

  sight.follow(Motion { x: 264.0, y: 200.0, scale: 4.0 })
  expect sight.place_under(264.0, 200.0) == vec2(30, 20)
  expect sight.place_under(296.0, 200.0) == vec2(31, 20)

  sight.follow(Motion { x: 300.0, y: 180.0, dx: 36.0, dy: -20.0 })
  expect sight.place_under(300.0, 180.0) == vec2(30, 20)
}

test "the rock can't be dragged or shrunk out of sight" {
  var sight = window_of(912.0, 608.0)
  whole = sight.camera()
  sight.follow(Motion { x: 0.0, y: 0.0, dx: 5000.0, scale: 0.0 })
  expect sight.camera() == whole
}

test "a phone starts close enough to see the limpets, and can zoom out to the whole rock" {
  var sight = window_of(400.0, 800.0)
  expect sight.camera().size.x == 50
  sight.follow(Motion { x: 200.0, y: 400.0, scale: 0.1 })
  expect sight.camera().size.x.is_near(114, 0.01)
}

const card: Rect = Rect { x: 612.0, y: 308.0, width: 300.0, height: 300.0 }

fn is_near(a: Vec2, b: Vec2) -> Bool { (a - b).length() < 0.01 }

// The spot starts at (664, 440). It's 24 pixels in radius, and is given 9.6 more.
test "a spot is brought out from under a panel by the shortest way" {
  var sight = window_of(912.0, 608.0)
  expect sight.reveal([Spot { at: vec2(80, 50), radius: 3 }], [card])
  expect is_near(sight.pixel_of(vec2(80, 50)), vec2(578.4, 440))
}

test "the view stays put if a panel only cuts the corner between the spots, or there's no room" {
  var sight = window_of(912.0, 608.0)
  before = sight.camera()
  expect sight.reveal(
    [Spot { at: vec2(70, 50), radius: 3 }, Spot { at: vec2(90, 30), radius: 3 }],
    [card],
  )
  expect not sight.reveal([Spot { at: vec2(80, 50), radius: 39 }], [card])
  expect sight.camera() == before
}

test "a shifted view pans back without a jump, and no farther out to sea" {
  var sight = window_of(912.0, 608.0)
  whole = sight.camera()
  expect sight.reveal([Spot { at: vec2(80, 50), radius: 3 }], [card])
  grabbed = sight.place_under(400.0, 300.0)

  sight.follow(Motion { x: 0.0, y: 0.0, dx: -400.0, dy: -300.0 })
  expect is_near(sight.place_under(400.0, 300.0), grabbed)
  sight.follow(Motion { x: 430.0, y: 300.0, dx: 30.0 })
  expect is_near(sight.place_under(430.0, 300.0), grabbed)
  sight.follow(Motion { x: 900.0, y: 300.0, dx: 470.0 })
  expect sight.camera() == whole
}

test "a shifted view zooms in on what's under the pointer, and out to the whole rock" {
  var sight = window_of(912.0, 608.0)
  whole = sight.camera()
  expect sight.reveal([Spot { at: vec2(80, 50), radius: 3 }], [card])
  grabbed = sight.place_under(800.0, 200.0)

  sight.follow(Motion { x: 800.0, y: 200.0, scale: 2.0 })
  expect is_near(sight.place_under(800.0, 200.0), grabbed) and sight.is_zoomed_in()
  sight.follow(Motion { x: 800.0, y: 200.0, scale: 0.0 })
  expect sight.camera() == whole and not sight.is_zoomed_in()
}

test "after any gesture and any shift, the pointer and the camera agree, and the zoom is kept" (
  window: (u8, u8),
  gesture: (i8, i8, u8),
  place: (u8, u8),
  boxes: [(u8, u8); 3],
) {
  (width, height) = (640.0 + F64(window.0) * 4.0, 640.0 + F64(window.1))
  var sight = window_of(width, height)
  (dx, dy) = (F64(gesture.0) * 5.0, F64(gesture.1) * 5.0)
  sight.follow(Motion { x: 300.0, y: 300.0, dx, dy, scale: F64(gesture.2) / 32.0 })
  size = sight.camera().size

  // Three panels this small can't fill the window.
  spot = Spot { at: vec2(F32(place.0), F32(place.1)) / 255 * terrain.size, radius: 1 }
  panels =
    boxes.map(((x, y)) => Rect { x: F64(x) * 4.0, y: F64(y) * 3.0, width: 200.0, height: 200.0 })
  expect sight.reveal([spot], panels)

  camera = sight.camera()
  drawn = ((spot.at - camera.top_left) / camera.size).to_f64()
  (x, y) = (drawn.x * width, drawn.y * height)
  expect camera.size == size and is_near(sight.place_under(x, y), spot.at)
  expect 0.0 < x < width and 0.0 < y < height
  expect not panels.any(panel => panel.overlaps(Rect {
    x: x - 3.0,
    y: y - 3.0,
    width: 6.0,
    height: 6.0,
  }))
}
