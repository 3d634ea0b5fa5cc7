// The whole world: the rock and all that lives on it. Nothing here knows how it's drawn.
import ./plot { plots }
import ./rock { Rock }

pub type Shore { pub readonly rock: Rock }

pub fn Shore.new() -> Shore {
  var ground = Rock()

  // The gardens spread a little at a time, so that neighbors meet halfway.
  for round in 1..=20 {
    for owner, site in plots {
      ground.stake_around(owner, site.center, 12, 7.6 * F32(round) / 20)
    }
  }

  ground.sow()
  Shore { rock: ground }
}

pub fn Shore.step(edit self) { @rock.step() }
