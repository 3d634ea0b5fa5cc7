fn garden_with_height(height: Height) -> Turf {
  var turf = Turf()
  turf.grow(7, height)
  turf.stake(1, 7)
  turf
}

test "an owner trims its garden to the set height, and a second bite gets nothing" {
  var turf = garden_with_height(820)
  expect turf.scrape(:owner(1), 7) == 320
  expect turf.scrape(:owner(1), 7) == 0
  expect turf.heights[7] == 500 and turf.eaten_by(:owner(1)) == 320
}

test "an owner leaves a patch alone if the set height is raised above it" {
  var turf = garden_with_height(600)
  turf.change_set_height(700)
  expect turf.scrape(:owner(1), 7) == 0
  expect turf.heights[7] == 600
}

test "a wanderer scrapes a garden bare, even if it has the same number as the owner" {
  var turf = garden_with_height(820)
  expect turf.scrape(:wanderer(1), 7) == 820
  expect turf.heights[7] == 0
  expect turf.eaten_by(:wanderer(1)) == 820 and turf.eaten_by(:owner(1)) == 0
}

test "a patch changes hands only after its owner gives it up" {
  var turf = garden_with_height(0)
  turf.give_up(2, 7)
  turf.stake(2, 7)
  expect turf.owners[7] == 1

  turf.give_up(1, 7)
  turf.stake(2, 7)
  expect turf.owners[7] == 2
}

test "what an owner takes from open rock or a neighbor is poached, and is eaten too" {
  var turf = garden_with_height(820)
  for patch in 8..=9 { turf.grow(patch, 400) }
  turf.stake(2, 9)
  for patch in 7..=9 { _ = turf.scrape(:owner(1), patch) }
  expect turf.heights[7..=9] == [500, 0, 0] and turf.owners[9] == 2
  expect turf.poached_by(1) == 800 and turf.eaten_by(:owner(1)) == 1120 and turf.poached_by(2) == 0
}
