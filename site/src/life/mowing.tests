// Owners trim their gardens, and never for long on one spot.
import shading { vec2 }
import ./fixtures { Notch, PlotNumber, coral, odette }
import ./shore { Shore }
import ./trail { Trail }

type TuftOffset = Int where -6 <= it <= 6

test "an owner mows most of its garden to the set height, and none of it lower" {
  var (limpet, ground) = in_garden(20s, has_algae: true)
  set_height = each(100, 500, 900)
  ground.turf.change_set_height(set_height)

  // A second sowing takes all of the garden above the tallest setting.
  if set_height > 500 { ground.sow() }
  run_alone(edit limpet, edit ground, 200s)

  garden =
    patches_near(limpet.plot().center, 12).filter(patch => ground.turf.owners[patch] == odette)
  heights = garden.map(patch => ground.turf.heights[patch])
  expect heights.min() == set_height and ground.turf.set_height == set_height
  expect heights.count(height => height == set_height) > garden.size * 2 / 3
}

test "in half an hour at a tall set height, no owner trims for over 5 s within a patch" {
  set_time_limit(600s)
  var shore = Shore.established(), trails = List.filled(15, Trail())
  shore.set_height(each(900, 800, 700))
  for _ in 0..30 * 60 * 20 {
    shore.step()
    for plot, limpet in shore.owners { expect trails[plot].add(limpet) <= 5 * 20 }
  }
}

fn grow_tuft(edit ground: Rock, at: Vec2, radius: F32) {
  for patch in patches_near(at, radius) { ground.turf.grow(patch, 1000) }
}

test "whatever tufts its garden has, at any set height, an owner doesn't trim long on one spot" (
  number: PlotNumber,
  notch: Notch,
  tufts: [(TuftOffset, TuftOffset, Notch); 3],
) {
  set_time_limit(120s)
  var (limpet, ground) = in_garden(30s, number: number)
  var trail = Trail(), nobody = List<Wanderer>()
  ground.turf.change_set_height(notch * 100)
  for (x, y, size) in tufts {
    grow_tuft(edit ground, limpet.plot().center + vec2(F32(x), F32(y)), 0.6 + F32(size) * 0.1)
    for _ in 0..25 * 20 {
      limpet.step(edit ground, edit nobody)
      expect trail.add(limpet) <= 5 * 20
    }
  }
}

// What an owner turns to in this many seconds, and for how many ticks each time.
fn diary(edit limpet: Owner, edit ground: Rock, seconds: Int) -> List<(Activity, Int)> {
  var entries = List<(Activity, Int)>(), nobody = List<Wanderer>()
  for _ in 0..seconds * 20 {
    limpet.step(edit ground, edit nobody)
    if entries.last()?.0 != limpet.activity { entries.push((limpet.activity, 0)) }
    entries[entries.size - 1].1 += 1
  }

  entries
}

// Coral, a good while after she has trimmed the only tuft in her garden.
fn after_tuft() -> (Owner, Rock) {
  var (limpet, ground) = in_garden(30s, number: coral)
  grow_tuft(edit ground, limpet.plot().center, 0.7)
  story = diary(edit limpet, edit ground, 60)
  expect story.map(entry => entry.0) == [:patrolling, :eating, :patrolling]
  expect story[2].1 > 40 * 20 and ground.turf.eaten_by(:owner(coral)) > 0
  (limpet, ground)
}

test "an owner that has given up on a tuft guards, and trims it again in the next tide" {
  var (limpet, ground) = after_tuft()
  eaten = ground.turf.eaten_by(:owner(coral))
  grow_tuft(edit ground, limpet.plot().center, 0.7)
  while ground.water.tide.number == 0 or ground.water.tide.is_rising { ground.water.step() }
  _ = diary(edit limpet, edit ground, 15)
  expect ground.turf.eaten_by(:owner(coral)) == 2 * eaten
}

test "an owner that has given up on a tuft trims at once if the rest of its garden is tall enough" {
  var (limpet, ground) = after_tuft()
  ground.sow()
  expect diary(edit limpet, edit ground, 10) == [(:eating, 200)]
}

test "an owner that has given up on a tuft poaches once it's hungry" {
  var (limpet, ground) = after_tuft()
  grow_tuft(edit ground, limpet.plot().center - vec2(11, 0), 2)
  story = diary(edit limpet, edit ground, 45)
  expect story[..2].map(entry => entry.0) == [:patrolling, :poaching]
}
