fn window_of(width: F64, height: F64) -> Viewport {
  var sight = Viewport()
  sight.resize(width, height)
  sight
}

test "zooming keeps the same place under the pointer, and a drag carries it along" {
  var sight = window_of(912.0, 608.0)
  expect sight.place_under(264.0, 200.0) == vec2(30, 20)

  sight.follow(Motion { x: 264.0, y: 200.0, scale: 4.0 })
  expect sight.place_under(264.0, 200.0) == vec2(30, 20)
  expect sight.place_under(296.0, 200.0) == vec2(31, 20)

  sight.follow(Motion { x: 300.0, y: 180.0, dx: 36.0, dy: -20.0 })
  expect sight.place_under(300.0, 180.0) == vec2(30, 20)
}

test "the rock can't be dragged or shrunk out of sight" {
  var sight = window_of(912.0, 608.0)
  whole = sight.camera()
  sight.follow(Motion { x: 0.0, y: 0.0, dx: 5000.0, scale: 0.0 })
  expect sight.camera() == whole
}

test "a phone starts close enough to see the limpets, and can zoom out to the whole rock" {
  var sight = window_of(400.0, 800.0)
  expect sight.camera().size.x == 50
  sight.follow(Motion { x: 200.0, y: 400.0, scale: 0.1 })
  expect sight.camera().size.x.is_near(114, 0.01)
}
