// The tests' own measure of trimming on one spot. It shares nothing with rules/stay.stet, which it
// checks.
import shading { Vec2 }
import ./owner { Owner }

// Where an owner was after each tick in which it moved or trimmed, and whether it trimmed.
pub type Trail { steps: List<(Vec2, Bool)> = [] }

pub fn Trail.new() -> Trail { Trail {} }

// Adds the owner's latest tick. If it trimmed in that, returns the most ticks that it has now
// trimmed for, since any moment from which it has stayed within a patch of where it then was.
pub fn Trail.add(edit self, limpet: Owner) -> Int {
  here = limpet.body.at()
  is_trimming = limpet.activity == :eating
  if is_trimming or @steps.last()?.0 != here { @steps.push((here, is_trimming)) }
  if not is_trimming { return 0 }

  var trimmed = 0, most = 0
  for moment, (at, was_trimming) in reverse @steps {
    // No earlier moment can be within a patch of both this place and the owner.
    if (at - here).length() > 2.01 { break }
    if was_trimming { trimmed += 1 }
    if @steps[moment..].all(((later, _)) => (later - at).length() <= 1) { most = trimmed }
  }

  most
}
