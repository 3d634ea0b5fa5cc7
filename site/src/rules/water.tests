fn water_after(ticks: Int) -> Water {
  var water = Water(_ => 200)
  for _ in 0..ticks { water.step() }
  water
}

test "a patch is wet from when the tide passes it until the tide falls back" {
  expect water_after(200).lasts(0) == 0
  expect water_after(201).lasts(0) == 959
  expect water_after(1159).lasts(0) == 1
  expect water_after(1160).lasts(0) == 0
}

test "the next tide begins at low water, and has a different peak" {
  expect water_after(1359).tide.number == 0
  next = water_after(1360).tide
  expect next.number == 1 and next.level == 0 and next.is_rising and next.peak() == 620
}

test "each splash wets dry rock for 15 seconds more, up to 30" {
  var water = water_after(0)
  for expected in [300, 600, 600] {
    water.splash(5)
    expect water.lasts(5) == expected and water.lasts(6) == 0
  }
}

test "a splash at high water is still there after the tide has gone" {
  var water = water_after(680)
  water.splash(5)
  for _ in 0..480 { water.step() }
  expect water.lasts(5) == 300 and water.lasts(6) == 0
}
