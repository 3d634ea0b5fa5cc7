// Watches for owners that trim on one spot.
import shading { Vec2, vec2 }
import ./fixtures { Notch, PlotNumber, coral }
import ./owner { Activity, Owner, in_garden }
import ./places { patches_near }
import ./rock { Rock }
import ./shore { Shore }
import ./wanderer { Wanderer }

type Offset = Int where -6 <= it <= 6

// Where an owner was after each tick in which it moved or trimmed, and whether it trimmed.
pub type Trail { steps: List<(Vec2, Bool)> = [] }

pub fn Trail.new() -> Trail { Trail {} }

// Adds the owner's latest tick. If it trimmed in that, returns the most ticks that it has now
// trimmed for, since any moment from which it has stayed within a patch of where it then was.
pub fn Trail.add(edit self, limpet: Owner) -> Int {
  here = limpet.body.at()
  is_trimming = limpet.activity == :eating
  if is_trimming or @steps.last()?.0 != here { @steps.push((here, is_trimming)) }
  if not is_trimming { return 0 }

  var trimmed = 0, most = 0
  for moment, (at, was_trimming) in reverse @steps {
    // No earlier moment can be within a patch of both this place and the owner.
    if (at - here).length() > 2.01 { break }
    if was_trimming { trimmed += 1 }
    if @steps[moment..].all(((later, _)) => (later - at).length() <= 1) { most = trimmed }
  }

  most
}

test "in half an hour at a tall set height, no owner trims for over 5 s within a patch" {
  set_time_limit(600s)
  var shore = Shore.established(), trails = List.filled(15, Trail())
  shore.set_height(each(900, 800, 700))
  for _ in 0..30 * 60 * 20 {
    shore.step()
    for plot, limpet in shore.owners { expect trails[plot].add(limpet) <= 5 * 20 }
  }
}

fn grow_tuft(edit ground: Rock, at: Vec2, radius: F32) {
  for patch in patches_near(at, radius) { ground.turf.grow(patch, 1000) }
}

test "whatever tufts its garden has, at any set height, an owner doesn't trim long on one spot" (
  number: PlotNumber,
  notch: Notch,
  tufts: [(Offset, Offset, Notch); 3],
) {
  set_time_limit(120s)
  var (limpet, ground) = in_garden(30s, number: number)
  var trail = Trail(), nobody = List<Wanderer>()
  ground.turf.change_set_height(notch * 100)
  for (x, y, size) in tufts {
    grow_tuft(edit ground, limpet.plot().center + vec2(F32(x), F32(y)), 0.6 + F32(size) * 0.1)
    for _ in 0..25 * 20 {
      limpet.step(edit ground, edit nobody)
      expect trail.add(limpet) <= 5 * 20
    }
  }
}

// What an owner turns to in this many seconds, and for how many ticks each time.
fn diary(edit limpet: Owner, edit ground: Rock, seconds: Int) -> List<(Activity, Int)> {
  var entries = List<(Activity, Int)>(), nobody = List<Wanderer>()
  for _ in 0..seconds * 20 {
    limpet.step(edit ground, edit nobody)
    if entries.last()?.0 != limpet.activity { entries.push((limpet.activity, 0)) }
    entries[entries.size - 1].1 += 1
  }

  entries
}

// Coral, a good while after she has trimmed the only tuft in her garden.
fn after_tuft() -> (Owner, Rock) {
  var (limpet, ground) = in_garden(30s, number: coral)
  grow_tuft(edit ground, limpet.plot().center, 0.7)
  story = diary(edit limpet, edit ground, 60)
  expect story.map(entry => entry.0) == [:patrolling, :eating, :patrolling]
  expect story[2].1 > 40 * 20 and ground.turf.eaten_by(:owner(coral)) > 0
  (limpet, ground)
}

test "an owner that has given up on a tuft guards, and trims it again in the next tide" {
  var (limpet, ground) = after_tuft()
  eaten = ground.turf.eaten_by(:owner(coral))
  grow_tuft(edit ground, limpet.plot().center, 0.7)
  while ground.water.tide.number == 0 or ground.water.tide.is_rising { ground.water.step() }
  _ = diary(edit limpet, edit ground, 15)
  expect ground.turf.eaten_by(:owner(coral)) == 2 * eaten
}

test "an owner that has given up on a tuft trims at once if the rest of its garden is tall enough" {
  var (limpet, ground) = after_tuft()
  ground.sow()
  expect diary(edit limpet, edit ground, 10) == [(:eating, 200)]
}

test "an owner that has given up on a tuft poaches once it's hungry" {
  var (limpet, ground) = after_tuft()
  grow_tuft(edit ground, limpet.plot().center - vec2(11, 0), 2)
  story = diary(edit limpet, edit ground, 45)
  expect story[..2].map(entry => entry.0) == [:patrolling, :poaching]
}
