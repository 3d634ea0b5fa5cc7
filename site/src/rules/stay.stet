// How long an owner has been trimming without getting anywhere.
import ./grid { Point, patch_width, squared }
import ./tide { ticks_per_second }

const longest_trim = 5 * ticks_per_second

// A place where the owner was, and the ticks that it has trimmed for since.
data Mark { at: Point, trimmed: Size = 0 }

// Where a tick left the owner, and whether it spent that tick trimming.
pub data Turn { at: Point, has_trimmed: Bool }

// `turns` is the owner's whole life on the rock, which only the proofs keep.
pub type Stay { marks: List<Mark> = [], pub readonly turns: ProofOnly<List<Turn>> = proof_only([]) }
  // From any moment, it trims for five seconds at most while it stays within a patch of there.
  claim every start in 0..@turns.size {
    if has_stayed(@turns, start) { trimmed_since(@turns, start) <= 5 * ticks_per_second }
  }
  // There's a mark for every such moment.
  claim every start in 0..@turns.size {
    if has_stayed(@turns, start) {
      any mark in @marks {
        mark.at == @turns[start].at and mark.trimmed >= trimmed_since(@turns, start)
      }
    }
  }

spec fn has_stayed(turns: [Turn], start: Int) -> Bool {
  every later in start..turns.size {
    (from, to) = (turns[start].at, turns[later].at)
    squared(from.x - to.x) + squared(from.y - to.y) <= squared(patch_width)
  }
}

spec fn trimmed_since(turns: [Turn], start: Int) -> Int {
  turns[start..].count(turn => turn.has_trimmed)
}

pub fn Stay.new() -> Stay { Stay {} }

pub fn Stay.allows_trimming(self) -> Bool { @marks.all(mark => mark.trimmed < longest_trim) }

// Records a tick that left the owner at this place.
pub fn Stay.step(edit self, at: Point, has_trimmed: Bool) {
  proved require not has_trimmed or @allows_trimming()
  claim @turns == old @turns + [Turn { at, has_trimmed }]

  @turns = proof_only(@turns + [Turn { at, has_trimmed }])
  @marks.retain(mark => is_within_a_patch(mark.at, at))
  if not @marks.any(mark => mark.at == at) { @marks.push(Mark { at }) }
  if has_trimmed {
    for edit mark in @marks { mark.trimmed += 1 }
  }
}

fn is_within_a_patch(a: Point, b: Point) -> Bool {
  (across, down) = (a.x - b.x, a.y - b.y)
  across * across + down * down <= patch_width * patch_width
}

test "five seconds of trimming add up over any breaks, and only leaving the spot ends the wait" {
  var stay = Stay()
  stay.step(Point { x: 5000, y: 5000 }, false)
  for tick in 0..100 {
    expect stay.allows_trimming()
    stay.step(Point { x: 4000 + tick % 2 * 2000, y: 5000 }, true)
    stay.step(Point { x: 5600, y: 5800 }, false)
  }

  expect not stay.allows_trimming()
  stay.step(Point { x: 5600, y: 5801 }, false)
  expect stay.allows_trimming()
}
