// The shore is a grid of square patches. Places on it are whole numbers, so that the rules about
// them can be proved.

pub const columns = 108
pub const rows = 66
pub const patch_count = columns * rows

// A patch is this many of a Point's units wide.
pub const patch_width = 1000

// Patches are numbered in rows, from the top left.
pub type Patch = Int where 0 <= it < patch_count

pub type Across = Int where 0 <= it < columns * patch_width
pub type Down = Int where 0 <= it < rows * patch_width
pub data Point { x: Across, y: Down }

pub fn Point.patch(self) -> Patch {
  claim result % columns == @x / patch_width and result / columns == @y / patch_width

  @y / patch_width * columns + @x / patch_width
}

// The claims compare distances by their squares, which are whole numbers too.
pub spec fn squared(n: Int) -> Int { n * n }

expect Point { x: 999, y: 999 }.patch() == 0
expect Point { x: 2000, y: 1000 }.patch() == 110
