// The same touches always give the same shore. These figures were recorded from the program, and no
// rule gives them, so a failure means only that something now moves, eats or grows differently.
//
// If you didn't mean to change that, the earliest moment that fails tells you where to look. If you
// did, record the new figures, but only for the moments that your change could have reached.
import ./fixtures { shore_after }
import ./names { name_of }
import ./shore { Shore }

// Algae is in thousandths of a milligram. `position_sum` adds up the owners' coordinates, so it
// changes if any of them is a thousandth of a patch out of place.
data Census {
  algae_grown: Int,
  algae_standing: Int,
  bites: Int,
  wanderers: Int,
  evictions: Int,
  position_sum: Int,
}

fn census_of(shore: Shore) -> Census {
  Census {
    algae_grown: shore.rock.turf.grown,
    algae_standing: shore.rock.turf.heights.sum(),
    bites: shore.rock.bites.count,
    wanderers: shore.wanderers.size,
    evictions: shore.owners.sum(limpet => limpet.evictions),
    position_sum: shore.owners.sum(limpet => limpet.outing.at.x + limpet.outing.at.y),
  }
}

test "trimming, guarding and wandering go as recorded, up to the first hunger" {
  expect census_of(shore_after(218s)) == Census {
    algae_grown: 7_029_600,
    algae_standing: 2_234_567,
    bites: 35_075,
    wanderers: 36,
    evictions: 96,
    position_sum: 1_272_546,
  }
}

test "Floyd's poaching goes as recorded, up to the tick in which he's caught" {
  expect census_of(shore_after(222.65s)) == Census {
    algae_grown: 7_079_134,
    algae_standing: 2_172_607,
    bites: 35_705,
    wanderers: 36,
    evictions: 97,
    position_sum: 1_248_358,
  }
}

test "at 0.9 mm, Odette's poaching goes as recorded, up to the tick in which she's caught" {
  expect census_of(shore_after(23.3s, set_height: 900)) == Census {
    algae_grown: 4_920_016,
    algae_standing: 2_552_534,
    bites: 17_368,
    wanderers: 46,
    evictions: 34,
    position_sum: 1_255_164,
  }
}

// Every owner has plenty to trim here, so the limit on trimming in one spot holds nobody up.
test "ten undisturbed minutes go as recorded, with their catches and skids" {
  set_time_limit(120s)
  shore = shore_after(10m)
  expect census_of(shore) == Census {
    algae_grown: 11_306_691,
    algae_standing: 2_391_466,
    bites: 64_212,
    wanderers: 37,
    evictions: 157,
    position_sum: 1_243_037,
  }

  // Each row has a name, patches, algae eaten, algae poached and evictions.
  turf = shore.rock.turf
  rows = shore.owners.map(limpet => {
    number = limpet.number
    (eaten, poached) = (turf.eaten_by(:owner(number)), turf.poached_by(number))
    "{name_of(number)} {shore.rock.garden_size(number)} {eaten} {poached} {limpet.evictions}"
  })

  expect rows == [
    "Figaro 192 339076 0 3", "Delilah 188 318147 0 4", "Sweeney 254 308038 21772 22",
    "Mabel 209 285158 0 10", "Vidal 201 344320 0 2", "Pearl 194 332466 0 0",
    "Buzz 264 283505 0 17", "Odette 192 258634 31255 14", "Floyd 253 273847 11011 16",
    "Marcel 267 366266 0 15", "Truvy 267 390906 0 11", "Bob 188 342852 0 3",
    "Pixie 281 284698 0 19", "Otis 192 307363 0 7", "Coral 180 286488 4412 14",
  ]
}
