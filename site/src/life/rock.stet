// All that the animals live on: the turf, and the water over it.
import ../rules/tide { top_level }
import ../rules/turf { Turf }
import ../rules/water { Water }
import ./places { center_of }
import ./terrain

pub data Rock { turf: Turf, water: Water }

pub fn Rock.new() -> Rock {
  Rock {
    turf: Turf(),
    water: Water(patch => terrain.elevation_at(center_of(patch)).to_int_clamped(0, top_level)),
  }
}

pub fn Rock.step(edit self) { @water.step() }
