// The whole world: the rock and all that lives on it. Nothing here knows how it's drawn.
import random { Rng }
import shading
import ../rules/grid { patch_count }
import ./owner { Owner }
import ./places { center_of }
import ./plot { plots }
import ./rock { Rock }
import ./wanderer { Wanderer }

const most_wanderers = 50

// There's one owner for each plot, in the plots' order. The dice have a fixed seed, so the same
// touches always give the same story.
pub type Shore {
  pub readonly rock: Rock,
  pub readonly owners: List<Owner>,
  pub readonly wanderers: List<Wanderer> = [],
  wanderers_ever: Size = 0,
  dice: Rng = random.new(7),
}

pub fn Shore.new() -> Shore {
  var ground = Rock()
  owners =
    List.filled_by(plots.size, number => Owner(number, 1.7 + shading.random(number + 40) * 0.55))

  // The gardens spread a little at a time, so that neighbors meet halfway.
  for round in 1..=20 {
    for limpet in owners {
      ground.stake_around(limpet.number, limpet.plot().center, 12, limpet.reach() * F32(round) / 20)
    }
  }

  ground.sow()
  Shore { rock: ground, owners }
}

// The shore as a visitor finds it: three tides old, with the fourth well up the rock.
pub fn Shore.established() -> Shore {
  var shore = Shore()
  while shore.rock.water.tide.number < 3 or shore.rock.water.tide.level < 265 { shore.step() }
  shore
}

pub fn Shore.splash(edit self, at: shading.Vec2) { @rock.splash(at) }

pub fn Shore.step(edit self) {
  for edit limpet in @owners { limpet.step(edit @rock, edit @wanderers) }
  for edit limpet in @wanderers { limpet.step(edit @rock, edit @dice) }
  @jostle()
  @wanderers.retain(limpet => not limpet.is_gone())
  @settle_wanderer()
  @rock.step()
}

fn Shore.jostle(edit self) {
  bodies = @wanderers.map(limpet => limpet.body) + @owners.map(limpet => limpet.body)
  for index, edit limpet in @wanderers {
    for other_index, other in bodies {
      if other_index != index and limpet.body.touches(other) { limpet.give_way(other, @rock) }
    }
  }
}

// The sea drops a larva on one patch at each tick. The more unowned algae it finds there, the
// likelier it is to stay.
fn Shore.settle_wanderer(edit self) {
  patch = @dice.below(patch_count)
  is_open = @rock.turf.owners[patch] is none and @rock.water.lasts(patch) > 0
  vacancies = most_wanderers - @wanderers.size
  if is_open and @dice.below(40_000) < @rock.turf.heights[patch] * vacancies {
    @wanderers.push(Wanderer(@wanderers_ever, center_of(patch)))
    @wanderers_ever += 1
  }
}
