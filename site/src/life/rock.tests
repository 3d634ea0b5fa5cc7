import shading { vec2 }

test "trimmed algae grows back faster than bare rock, and none grows in the sea" {
  var rock = Rock()
  (trimmed, bare, sea) = (patch_at(vec2(50, 30)), patch_at(vec2(51, 30)), patch_at(vec2(1, 1)))
  rock.turf.grow(trimmed, 500)
  for _ in 0..400 { rock.step() }
  expect [trimmed, bare, sea].map(patch => rock.turf.heights[patch]) == [580, 30, 0]
}

test "an owner stakes only turf that's near it, within its reach, and free" {
  var rock = Rock()
  center = plot_of(7).center
  rock.turf.stake(8, patch_at(center + vec2(1, 1)))
  rock.stake_around(7, center + vec2(2, 0), 4, 4)
  expect rock.owner_at(center) == 7 and rock.owner_at(center + vec2(1, 1)) == 8
  expect rock.owner_at(center + vec2(5, 0)) is none
  expect rock.owner_at(center - vec2(3, 0)) is none

  rock.stake_around(7, center, 200, 200)
  expect rock.owner_at(vec2(1, 1)) is none
}
