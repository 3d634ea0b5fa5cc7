// All that the animals live on: the turf, the water over it, and the marks that they leave.
import shading { Vec2, noise }
import ../rules/grid { Patch, patch_count }
import ../rules/tide { ticks_per_second, top_level }
import ../rules/turf { Height, Turf }
import ../rules/water { Water }
import ./bites { Bites }
import ./places { center_of, patch_at, patches_near }
import ./plot { plot_of }
import ./terrain

// Each patch takes its turn to grow once in this many ticks.
const growth_interval = 2 * ticks_per_second

// A splash is about wide enough to wet one garden.
pub const splash_radius: F32 = 9.5

// `unguarded` lists the owners that are missing from their gardens, which wanderers can smell.
pub data Rock { turf: Turf, water: Water, bites: Bites = Bites(), unguarded: List<Int> = [] }

pub fn Rock.new() -> Rock {
  Rock {
    turf: Turf(),
    water: Water(patch => terrain.elevation_at(center_of(patch)).to_int_clamped(0, top_level)),
  }
}

pub fn Rock.has_turf(self, patch: Patch) -> Bool {
  F32(@water.elevations[patch]) >= terrain.turf_line
}

pub fn Rock.owner_at(self, at: Vec2) -> Int? { @turf.owners[patch_at(at)] }

pub fn Rock.garden_size(self, owner: Int) -> Size { @turf.owners.count(holder => holder == owner) }

pub fn Rock.garden(self, owner: Int) -> List<Patch> {
  var found = List<Patch>()
  for patch in 0..patch_count {
    if @turf.owners[patch] == owner { found.push(patch) }
  }

  found
}

// The patch's owner, unless it's missing.
pub fn Rock.guard_of(self, patch: Patch) -> Int? {
  owner = try @turf.owners[patch]
  if @unguarded.has(owner) { none } else { owner }
}

// Gives an owner the free turf in a circle, so far as it's within `reach` of its plot's center.
pub fn Rock.stake_around(edit self, owner: Int, at: Vec2, radius: F32, reach: F32) {
  for patch in patches_near(at, radius) {
    if @has_turf(patch) and plot_of(owner).reach_to(center_of(patch)) <= reach {
      @turf.stake(owner, patch)
    }
  }
}

pub fn Rock.give_up_garden(edit self, owner: Int) {
  claim every patch, holder in old @turf.owners {
    @turf.owners[patch] == (if holder == owner { none } else { holder })
  }

  for patch in 0..patch_count { @turf.give_up(owner, patch) }
}

// Starts the gardens off thick, and the rest of the rock with a patchy film.
pub fn Rock.sow(edit self) {
  for patch in 0..patch_count {
    if not @has_turf(patch) { continue }
    film = (noise(center_of(patch) * 0.2) * 250).to_int_clamped(0, 250)
    @turf.grow(patch, if @turf.owners[patch] is none { film } else { film + 550 })
  }
}

pub fn Rock.splash(edit self, at: Vec2) {
  claim every patch: Patch { @water.lasts(patch) >= (old @water).lasts(patch) }

  for patch in patches_near(at, splash_radius + 2) {
    place = center_of(patch)
    ragged_edge = splash_radius + noise(place * 0.22 + at) * 4 - 2
    if (place - at).length() < ragged_edge { @water.splash(patch) }
  }
}

pub fn Rock.step(edit self) {
  claim identical(@turf.eaten, old @turf.eaten) and @turf.owners == old @turf.owners
  claim @water.now == old @water.now + 1
  claim every patch: Patch { @water.lasts(patch) >= (old @water).lasts(patch) - 1 }

  @water.step()
  for patch in @water.now % growth_interval..patch_count by growth_interval {
    if @has_turf(patch) { @turf.grow(patch, growth(@turf.heights[patch])) }
  }
}

// Bare rock is slow to green over, and tall algae shades itself. That's why light grazing pays.
table growth(height: Height) -> Height {
  0..=99    => 3
  100..=299 => 5
  300..=699 => 8
  700..=849 => 4
  else      => 2
}
