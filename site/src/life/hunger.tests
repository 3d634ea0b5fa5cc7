// Follows the owners' reserves on the shore that a visitor finds.
import ./shore { Shore }

const pearl = 5
const buzz = 6
const odette = 7
const floyd = 8
const bob = 11

fn run_for(edit shore: Shore, ticks: Int) {
  for _ in 0..ticks { shore.step() }
}

// Returns how many ticks it took.
fn run_until(edit shore: Shore, condition: fn(Shore) -> Bool) -> ignorable Int {
  var ticks = 0
  while not condition(shore) {
    expect ticks < 10_000
    shore.step()
    ticks += 1
  }

  ticks
}

fn hungry(shore: Shore) -> List<Size> {
  shore.owners.filter(limpet => limpet.reserve.is_hungry).map(limpet => limpet.number)
}

test "when the page opens, the owners have lived on their reserves for three tides" {
  expect Shore().owners.all(limpet => limpet.reserve.amount == 60_000)
  shore = Shore.established()
  expect [pearl, buzz, odette, bob].map(plot => shore.owners[plot].reserve.amount / 1000)
    == [48, 35, 35, 51]
  expect hungry(shore).is_empty()
}

test "left alone, Floyd is the first to turn hungry, and until then hunger changes nothing" {
  var shore = Shore.established()
  run_for(edit shore, 218 * 20)

  // These figures were taken before owners had reserves.
  expect (shore.rock.turf.grown, shore.rock.turf.heights.sum()) == (7_029_600, 2_234_567)
  expect (shore.rock.bites.count, shore.wanderers.size) == (35_075, 36)
  expect shore.owners.sum(limpet => limpet.evictions) == 96
  expect shore.owners.sum(limpet => limpet.outing.at.x + limpet.outing.at.y) == 1_272_546

  expect run_until(edit shore, now => not hungry(now).is_empty()) == 6
  expect hungry(shore) == [floyd] and shore.rock.water.tide.number + 1 == 7
}

test "at 0.9 mm, Odette is the first to turn hungry, after 16.15 s" {
  var shore = Shore.established()
  shore.set_height(900)
  expect run_until(edit shore, now => not hungry(now).is_empty()) == 323
  expect hungry(shore) == [odette] and shore.owners[odette].reserve.amount / 1000 == 29
}

test "a lifted owner burns nothing, and its heir starts full and burns a third as fast" {
  var shore = Shore.established()
  kept = shore.owners[pearl].reserve
  shore.lift(pearl)
  run_for(edit shore, 120 * 20)
  expect shore.owners[pearl].reserve == kept

  // June takes her first turn in the tick in which she settles.
  run_until(edit shore, now => now.owners[pearl].number == 20)
  expect shore.owners[pearl].reserve.amount == 60_000 - 6
  run_for(edit shore, 199)
  expect shore.rock.turf.eaten_by(:owner(20)) == 0
  expect shore.owners[pearl].reserve.amount == 58_800
}
