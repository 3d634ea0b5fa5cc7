// The whole world: the rock and all that lives on it. Nothing here knows how it's drawn.
import shading { random }
import ./owner { Owner }
import ./plot { plots }
import ./rock { Rock }

// There's one owner for each plot, in the plots' order.
pub type Shore { pub readonly rock: Rock, pub readonly owners: List<Owner> }

pub fn Shore.new() -> Shore {
  var ground = Rock()
  owners = List.filled_by(plots.size, number => Owner(number, 1.7 + random(number + 40) * 0.55))

  // The gardens spread a little at a time, so that neighbors meet halfway.
  for round in 1..=20 {
    for limpet in owners {
      ground.stake_around(limpet.number, limpet.plot().center, 12, limpet.reach() * F32(round) / 20)
    }
  }

  ground.sow()
  Shore { rock: ground, owners }
}

pub fn Shore.step(edit self) {
  for edit limpet in @owners { limpet.step(edit @rock) }
  @rock.step()
}
