// How long each patch will stay wet, from the tide and from the viewer's splashes.
import ./grid { Patch, patch_count }
import ./tide { Level, Tide, ticks_per_second }

// One splash adds this much time, but a rock only holds so much more water than the tide leaves.
pub const splash_ticks = 15 * ticks_per_second
pub const most_splash_ticks = 30 * ticks_per_second

// `now` counts the ticks, and `splashed_until` has the tick at which each patch's splash dries.
pub type Water {
  pub readonly tide: Tide,
  pub readonly now: Size,
  pub readonly elevations: List<Level>,
  splashed_until: List<Size>,
} where elevations.size == patch_count and splashed_until.size == patch_count

pub fn Water.new(elevation_of: fn(Patch) -> Level) -> Water {
  Water {
    tide: Tide(),
    now: 0,
    elevations: List.filled_by(patch_count, patch => elevation_of(patch)),
    splashed_until: List.filled(patch_count, 0),
  }
}

// How many more ticks the patch stays wet, unless it's splashed again or the tide comes up to it.
pub fn Water.lasts(self, patch: Patch) -> Int {
  claim result >= 0
  claim (result > 0) == (@tide.level > @elevations[patch] or @now < @splashed_until[patch])

  max(@tide.covers_for(@elevations[patch]), @splash_lasts(patch))
}

pub fn Water.splash_lasts(self, patch: Patch) -> Int { max(@splashed_until[patch] - @now, 0) }

pub fn Water.step(edit self) {
  // No patch dries sooner than it was expected to.
  claim every patch: Patch { @lasts(patch) >= (old self).lasts(patch) - 1 }

  // Nor later, unless the rising tide has just reached it.
  claim every patch: Patch {
    @lasts(patch) == max((old self).lasts(patch) - 1, 0)
      or old @tide.level <= @elevations[patch] < @tide.level
  }

  @tide.step()
  @now += 1
}

pub fn Water.splash(edit self, patch: Patch) {
  claim @lasts(patch) == min(
    old @lasts(patch) + splash_ticks,
    max(old @lasts(patch), @tide.covers_for(@elevations[patch]) + most_splash_ticks),
  )
  claim every other: Patch { other == patch or @lasts(other) == (old self).lasts(other) }

  // A splash never costs an animal any of its time.
  claim @lasts(patch) >= old @lasts(patch)

  limit = @tide.covers_for(@elevations[patch]) + most_splash_ticks
  until = @now + min(@lasts(patch) + splash_ticks, limit)
  @splashed_until[patch] = max(@splashed_until[patch], until)
}
