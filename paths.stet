// What "toward the root" and "toward the tips" mean. The claims are written in these terms, which
// only count brackets, and know nothing of the links that the code follows.

import ./sequence { Token, depth }

// Whether the branch that `start` is in, or the main axis, stays open all the way to `end`.
pub spec fn stays_open<S>(tokens: [Token<S>], start: Int, end: Int) -> Bool {
  0 <= start <= end <= tokens.size
    and every at in start..=end { depth(tokens, at) >= depth(tokens, start) }
}

// Whether the branch that `index` is in, or the main axis, ends just before `end`.
pub spec fn is_branch_end<S>(tokens: [Token<S>], index: Int, end: Int) -> Bool {
  stays_open(tokens, index, end)
    and depth(tokens, end) == depth(tokens, index)
    and (end == tokens.size or tokens[end] is :close)
}

// Whether there's a symbol at `lower` that's on the path from the root to `upper`. A symbol in a
// sibling branch isn't, since that branch has closed before `upper`.
pub spec fn lies_below<S>(tokens: [Token<S>], lower: Int, upper: Int) -> Bool {
  lower < upper and stays_open(tokens, lower, upper) and tokens[lower] is :symbol(_)
}

// Whether `upper` continues the axis of the symbol at `lower`, and isn't in one of its side
// branches.
pub spec fn shares_axis<S>(tokens: [Token<S>], lower: Int, upper: Int) -> Bool {
  lies_below(tokens, lower, upper) and depth(tokens, lower) == depth(tokens, upper)
}

pub spec fn is_wanted_at<S>(tokens: [Token<S>], index: Int, is_wanted: fn(S) -> Bool) -> Bool {
  0 <= index < tokens.size and tokens[index] is :symbol(symbol) and is_wanted(symbol)
}

// Whether `lower` is on the path from the root to `upper`, and nothing on that path between the two
// is wanted.
pub spec fn is_clear_path<S>(
  tokens: [Token<S>],
  lower: Int,
  upper: Int,
  is_wanted: fn(S) -> Bool,
) -> Bool {
  lies_below(tokens, lower, upper) and every other in lower + 1..upper {
    not (lies_below(tokens, other, upper) and is_wanted_at(tokens, other, is_wanted))
  }
}

// Whether `lower` is the first wanted symbol on the path from `upper` to the root.
pub spec fn is_next_below<S>(
  tokens: [Token<S>],
  lower: Int,
  upper: Int,
  is_wanted: fn(S) -> Bool,
) -> Bool {
  is_clear_path(tokens, lower, upper, is_wanted) and is_wanted_at(tokens, lower, is_wanted)
}

// Whether `upper` is the first wanted symbol on a path from `lower` to a tip.
pub spec fn is_next_above<S>(
  tokens: [Token<S>],
  lower: Int,
  upper: Int,
  is_wanted: fn(S) -> Bool,
) -> Bool {
  is_clear_path(tokens, lower, upper, is_wanted) and is_wanted_at(tokens, upper, is_wanted)
}

// Whether `upper` is the first wanted symbol after `lower` on its own axis.
pub spec fn is_next_ahead<S>(
  tokens: [Token<S>],
  lower: Int,
  upper: Int,
  is_wanted: fn(S) -> Bool,
) -> Bool {
  is_next_above(tokens, lower, upper, is_wanted) and shares_axis(tokens, lower, upper)
}
