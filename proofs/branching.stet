// What the proof of `toward_tips` needs.

part of branching

// Users' programs prove `toward_tips` again for their own symbols, and this keeps that search
// short.
proof fn only_the_first_is_next<S: Owned + Copy>(
  branching: Branching<S>,
  lower: Int,
  first: Int,
  is_wanted: fn(S) -> Bool,
) {
  spec tokens = branching.tokens()

  require lies_below(tokens, lower, first), is_wanted_at(tokens, first, is_wanted)
  require every other in lower + 1..first {
    if is_wanted_at(tokens, other, is_wanted) { branching.branch_end(other) <= first }
  }

  claim is_next_above(tokens, lower, first, is_wanted)
  claim every beyond in first + 1..branching.branch_end(first) {
    not is_next_above(tokens, lower, beyond, is_wanted)
  }

  // The branch of each earlier wanted symbol has closed.
  prove every other in lower + 1..first {
    if is_wanted_at(tokens, other, is_wanted) {
      branching.branch_end(other) < first
        and depth(tokens, branching.branch_end(other) + 1) < depth(tokens, other)
    }
  }

  // The way to anything later in this branch passes through `first`.
  prove every beyond in first + 1..branching.branch_end(first) { lies_below(tokens, first, beyond) }
}
