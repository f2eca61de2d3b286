// This file is only here for the proofs, and users can't import it. A function that takes a closure
// is proved for the closures that it's given, so these give it ones that could answer anything.

import ./lsystem { Growth, Rewrite }

pub data RuleFailed {}

// The rules give each symbol whatever answer the list has for it, and fail if it has none.
pub fn step_by_any_rules(edit growth: Growth<Int>, answers: [Rewrite<Int>?]) {
  claim growth.latest().tokens().size <= old growth.size_limit
  claim if fails { identical(growth, old growth) }

  growth.step(site => answers[site.index] else fail RuleFailed {})
}
