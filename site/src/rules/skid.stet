// The path of a poacher that has been caught: straight away from its charger, and fast at first.
import ./grid { Across, Down, Point, columns, patch_width, rows, squared }
import ./tide { ticks_per_second }

const full_length = 4 * patch_width
const full_ticks = ticks_per_second

// `charger` and `from` are where the two owners' middles were when their shells touched, and `at`
// is where the poacher is after skidding for `ticks`.
pub type Skid {
  pub readonly charger: Point,
  pub readonly from: Point,
  pub readonly at: Point,
  pub readonly ticks: Size,
}
  // It lasts a second at most, and never goes more than four patches.
  claim @ticks <= 20
  claim squared(@at.x - @from.x) + squared(@at.y - @from.y) <= squared(4 * patch_width)

pub fn Skid.new(charger: Point, from: Point) -> Skid { Skid { charger, from, at: from, ticks: 0 } }

// The skid a tick later. It's none if the second is up, or if that would be off the grid.
pub fn Skid.next(self) -> Skid? {
  claim if result is some(next) {
    (next.charger, next.from, next.ticks) == (@charger, @from, @ticks + 1)
  }

  // It only ends early if it began within four patches of the grid's edge.
  claim result is not none
    or @ticks == 20
    or not 4 <= @from.x / patch_width < columns - 4
    or not 4 <= @from.y / patch_width < rows - 4

  if @ticks == full_ticks { return none }
  ticks_left = full_ticks - @ticks - 1
  covered = full_length - full_length * ticks_left * ticks_left / (full_ticks * full_ticks)

  // If the two middles were at the very same point, one way is as good as another.
  (across, down) = if @from == @charger {
    (1, 0)
  } else {
    (@from.x - @charger.x, @from.y - @charger.y)
  }

  // These are magnified so that rounding the gap costs little, even when that's tiny.
  (x, y) = resize(across * 1000, down * 1000, covered)
  at = Point { x: try Across.of(@from.x + x), y: try Down.of(@from.y + y) }
  Skid { ..self, at, ticks: @ticks + 1 }
}

// An offset in the same direction, of this length or just under.
fn resize(across: Int, down: Int, length: Size) -> (Int, Int) {
  claim squared(result.0) + squared(result.1) <= squared(length)

  gap = (across * across + down * down).isqrt() + 1
  (x, y) = (across * length / gap, down * length / gap)

  // The gap is rounded up and both parts toward zero, so rounding can only shorten it.
  proof rounds_toward_zero(across * length, gap)
  proof rounds_toward_zero(down * length, gap)
  prove (squared(across) + squared(down)) * squared(length) <= squared(gap) * squared(length)
  (x, y)
}

proof fn rounds_toward_zero(n: Int, divisor: Int) {
  require divisor > 0
  claim squared(n / divisor) * squared(divisor) <= squared(n)
}
