// Where each branch ends and what each symbol stands on, so that a rule finds its context without
// counting brackets.

part proofs/branching

import ./paths {
  is_branch_end, is_next_above, is_next_ahead, is_next_below, is_wanted_at, lies_below, shares_axis,
  stays_open,
}
import ./sequence { Sequence, Token, depth, has_no_empty_branch, is_balanced }

// A generation's sequence, with the links of its branch structure.
pub type Branching<S: Owned + Copy> {
  pub readonly sequence: Sequence<S>,

  // For each token, the index of its neighbor toward the root, or `no_symbol`.
  below: List<Int>,

  // For each token, and for the end, where a walk toward the tips can skip to. There are two kinds
  // of link, and each has a function that reads it:
  // - `past_branches` goes from an opening bracket to just past its branch, and any that directly
  //   follow.
  // - `branch_end` goes from anywhere else to the bracket that closes the branch, or on the main
  //   axis, to the number of tokens.
  // No token needs both, so they share a list. A second would add 8 bytes to the history for each
  // token, and time to each step.
  skips: List<Size>,
}
  claim has_no_empty_branch(@sequence.tokens)
  claim @below.size == @sequence.tokens.size
  claim every index, below in @below { is_nearest_below(@sequence.tokens, below, index) }
  claim @skips.size == @sequence.tokens.size + 1
  claim every index, skip in @skips { is_skip(@sequence.tokens, index, skip) }

const no_symbol = -1

pub fn Branching.new(take sequence: Sequence<S>) -> Branching<S> {
  proved require has_no_empty_branch(sequence.tokens)
  claim identical(result.sequence, old sequence)

  below = link_to_root(sequence.tokens)
  skips = find_skips(sequence.tokens)
  Branching { sequence, below, skips }
}

fn link_to_root<S>(tokens: [Token<S>]) -> List<Int> {
  proved require is_balanced(tokens)
  claim result.size == tokens.size
  claim every index, link in result { is_nearest_below(tokens, link, index) }

  var below = List<Int>(), forks = List<Int>(), latest = no_symbol
  below.reserve(tokens.size)
  for index, token in tokens {
    invariant below.size == index and forks.size == depth(tokens, index)
    invariant is_nearest_below(tokens, latest, index)
    invariant every level, fork in forks { is_fork(tokens, level, fork, index) }

    below.push(latest)
    match token {
      :symbol(_) => latest = index
      :open => forks.push(latest)
      :close => latest = forks.pop() else panic("the brackets are balanced")
    }
  }

  below
}

fn find_skips<S>(tokens: [Token<S>]) -> List<Size> {
  proved require is_balanced(tokens)
  claim result.size == tokens.size + 1
  claim every index, skip in result { is_skip(tokens, index, skip) }

  var skips = List<Size>.filled(tokens.size + 1, tokens.size)
  for index in reverse 0..tokens.size {
    // Users' programs need this to prove that a cut never panics.
    invariant skips.size == tokens.size + 1
      and every at in index..=tokens.size { is_skip(tokens, at, skips[at]) }

    // No branch opens where `past_branches` stops, so the link there is to the end of this one.
    end = skips[past_branches(tokens, skips, index + 1)]
    skips[index] = match tokens[index] {
      :symbol(_) => end
      :open => past_branches(tokens, skips, end + 1)
      :close => index
    }
  }

  skips
}

// Returns the first index from `index` on that isn't in a side branch of its axis.
fn past_branches<S>(tokens: [Token<S>], skips: [Size], index: Size) -> Size {
  if tokens.get(index) is some(:open) { skips[index] } else { index }
}

pub fn Branching.tokens(self) -> [Token<S>] { @sequence.tokens }

// Returns the index just after the last token in the branch of the symbol at `index`.
pub fn Branching.branch_end(self, index: Size) -> Size {
  proved require @tokens().get(index) is some(:symbol(_))
  claim is_branch_end(@tokens(), index, result)

  @skips[index]
}

// Returns the index of the nearest wanted symbol on the path from `index` to the root.
pub fn Branching.toward_root(self, index: Size, is_wanted: fn(S) -> Bool) -> Size? {
  proved require index < @tokens().size
  claim every lower: Int {
    (result is some(found) and found == lower) == is_next_below(@tokens(), lower, index, is_wanted)
  }

  var at = @below[index]
  while at != no_symbol {
    invariant at == no_symbol or lies_below(@tokens(), at, index)
    invariant every other in at + 1..index {
      not (lies_below(@tokens(), other, index) and is_wanted_at(@tokens(), other, is_wanted))
    }

    if @tokens()[at] is :symbol(symbol) and is_wanted(symbol) { return at }
    at = @below[at]
  }

  none
}

// Returns the index of the nearest wanted symbol on each path from `index` to a tip, in order.
pub fn Branching.toward_tips(self, index: Size, is_wanted: fn(S) -> Bool) -> List<Size> {
  proved require @tokens().get(index) is some(:symbol(_))
  claim every place in 1..result.size { result[place - 1] < result[place] }
  claim every tip: Size {
    result.has(tip) == is_next_above(@tokens(), index, tip, is_wanted)
  }

  end = @branch_end(index)
  var found = List<Size>(), at = index + 1
  while at < end {
    invariant index < at <= end
    invariant every tip: Size {
      found.has(tip) == (tip < at and is_next_above(@tokens(), index, tip, is_wanted))
    }

    invariant every other in index + 1..at {
      if is_wanted_at(@tokens(), other, is_wanted) { @branch_end(other) <= at }
    }

    if @tokens()[at] is :symbol(symbol) and is_wanted(symbol) {
      // No wanted symbol is in the way of this one, and it's in the way of the rest of its branch.
      proof only_the_first_is_next(self, index, at, is_wanted)

      found.push(at)
      at = @branch_end(at)
    } else {
      at += 1
    }
  }

  found
}

// Returns the index of the nearest wanted symbol after `index` on the same axis.
pub fn Branching.ahead(self, index: Size, is_wanted: fn(S) -> Bool) -> Size? {
  proved require @tokens().get(index) is some(:symbol(_))
  claim every upper: Int {
    (result is some(found) and found == upper) == is_next_ahead(@tokens(), index, upper, is_wanted)
  }

  var at = past_branches(@tokens(), @skips, index + 1)
  while @tokens().get(at) is some(:symbol(symbol)) {
    invariant shares_axis(@tokens(), index, at) and @tokens().get(at) is not some(:open)
    invariant every other in index + 1..at {
      not (shares_axis(@tokens(), index, other) and is_wanted_at(@tokens(), other, is_wanted))
    }

    decreases @tokens().size - at

    if is_wanted(symbol) { return at }
    at = past_branches(@tokens(), @skips, at + 1)
  }

  none
}

spec fn is_skip<S>(tokens: [Token<S>], index: Int, skip: Int) -> Bool {
  if tokens.get(index) is some(:open) {
    is_past_branches(tokens, index, skip)
  } else {
    is_branch_end(tokens, index, skip)
  }
}

// Whether only side branches lie between `start` and `end`, and no other begins there.
spec fn is_past_branches<S>(tokens: [Token<S>], start: Int, end: Int) -> Bool {
  stays_open(tokens, start, end)
    and depth(tokens, end) == depth(tokens, start)
    and tokens.get(end) is not some(:open)
    and every at in start..end {
      depth(tokens, at) > depth(tokens, start) or tokens[at] is :open
    }
}

spec fn is_nearest_below<S>(tokens: [Token<S>], link: Int, index: Int) -> Bool {
  (link == no_symbol or lies_below(tokens, link, index))
    and every other in link + 1..index { not lies_below(tokens, other, index) }
}

// Whether `fork` is the nearest symbol below `index` that's at most `level` branches deep.
spec fn is_fork<S>(tokens: [Token<S>], level: Int, fork: Int, index: Int) -> Bool {
  (fork == no_symbol or (lies_below(tokens, fork, index) and depth(tokens, fork) <= level))
    and every other in fork + 1..index {
      not (lies_below(tokens, other, index) and depth(tokens, other) <= level)
    }
}
