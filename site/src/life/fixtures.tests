// What the tests of a whole shore share. The helpers for an owner by itself are in owner.tests.
import ./names { name_of }
import ./shore { Shore }

// The first owners' numbers, which are their plots' too.
pub const figaro = 0
pub const sweeney = 2
pub const mabel = 3
pub const vidal = 4
pub const pearl = 5
pub const buzz = 6
pub const odette = 7
pub const floyd = 8
pub const marcel = 9
pub const truvy = 10
pub const bob = 11
pub const pixie = 12
pub const otis = 13
pub const coral = 14

expect [figaro, sweeney, mabel, vidal, pearl, buzz, odette].map(number => name_of(number))
  == ["Figaro", "Sweeney", "Mabel", "Vidal", "Pearl", "Buzz", "Odette"]

expect [floyd, marcel, truvy, bob, pixie, otis, coral].map(number => name_of(number))
  == ["Floyd", "Marcel", "Truvy", "Bob", "Pixie", "Otis", "Coral"]

pub type PlotNumber = Int where 0 <= it < 15

// A set height, in tenths of a millimeter.
pub type Notch = Int where 1 <= it <= 9

pub const one_tick = 50ms

pub fn ticks_in(time: Duration) -> Int {
  expect time.ms() % one_tick.ms() == 0
  time.ms() / one_tick.ms()
}

pub fn run_for(edit shore: Shore, time: Duration) {
  for _ in 0..ticks_in(time) { shore.step() }
}

// Returns how many ticks it took.
pub fn run_until(edit shore: Shore, condition: fn(Shore) -> Bool) -> ignorable Int {
  var ticks = 0
  while not condition(shore) {
    expect ticks < 10_000
    shore.step()
    ticks += 1
  }

  ticks
}

// Tides are counted from 0 here, and from 1 on the gauge.
pub fn run_until_tide(edit shore: Shore, number: Int) {
  while shore.rock.water.tide.number < number { shore.step() }
}

// The dice have a fixed seed, so this shore is just like the page's, once that has run for so long.
pub fn shore_after(time: Duration, set_height: Int = 500) -> Shore {
  var shore = Shore.established()
  shore.set_height(set_height)
  run_for(edit shore, time)
  shore
}
