// The tide rises or falls by one level at each tick, so a depth of water is also a length of time.

pub const ticks_per_second = 20
pub const top_level = 1000

pub type Level = Int where 0 <= it <= top_level

// The peaks go from spring tides to neap tides and back again.
const peaks: [Level; 6] = [680, 620, 560, 620, 680, 740]

// `number` counts the tides, each of which begins at low water.
pub type Tide { pub readonly number: Size, pub readonly level: Level, pub readonly is_rising: Bool }
  claim if @is_rising { @level < peak_of(@number) } else { 0 < @level <= peak_of(@number) }

fn peak_of(number: Size) -> Level { peaks[number % peaks.size] }

pub fn Tide.new() -> Tide { Tide { number: 0, level: 0, is_rising: true } }

pub fn Tide.peak(self) -> Level { peak_of(@number) }

// How many more ticks a place stays under water, which is 0 if it's dry now.
pub fn Tide.covers_for(self, elevation: Level) -> Int {
  claim result >= 0 and (result > 0) == (@level > elevation)

  if @level <= elevation { return 0 }
  still_to_rise = if @is_rising { @peak() - @level } else { 0 }
  2 * still_to_rise + @level - elevation
}

pub fn Tide.step(edit self) {
  // The forecast comes true: it counts down by exactly one tick at a time.
  claim every elevation: Level {
    (old self).covers_for(elevation) == 0
      or @covers_for(elevation) == (old self).covers_for(elevation) - 1
  }

  if @is_rising {
    @level += 1
    @is_rising = @level < peak_of(@number)
  } else {
    @level -= 1
    if @level == 0 { (@number, @is_rising) = (@number + 1, true) }
  }
}
