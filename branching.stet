// Where each branch ends and what each symbol stands on, so that a rule finds its context without
// counting brackets.

import ./sequence { Sequence, Token, depth, is_balanced }

// A sequence with the links of its branch structure.
pub type Branching<S: Owned + Copy> {
  pub readonly sequence: Sequence<S>,

  // For each token, the index of its neighbor toward the root, or `no_symbol`.
  below: List<Int>,

  // For each token, and for the end, the index of the bracket that closes the branch it's in. On
  // the main axis, that's the number of tokens. An opening bracket counts as outside its own
  // branch.
  ends: List<Size>,
}
  claim @ends.size == @sequence.tokens.size + 1
  claim every index, end in @ends { is_branch_end(@sequence.tokens, index, end) }

const no_symbol = -1

pub fn Branching.new(take sequence: Sequence<S>) -> Branching<S> {
  claim identical(result.sequence, old sequence)

  below = link_to_root(sequence.tokens)
  ends = find_ends(sequence.tokens)
  Branching { sequence, below, ends }
}

fn link_to_root<S>(tokens: [Token<S>]) -> List<Int> {
  var below = List<Int>(), forks = List<Int>(), latest = no_symbol
  below.reserve(tokens.size)
  for index, token in tokens {
    below.push(latest)
    match token {
      :symbol(_) => latest = index
      :open => forks.push(latest)
      :close => latest = forks.pop() else panic("the brackets are balanced")
    }
  }

  below
}

fn find_ends<S>(tokens: [Token<S>]) -> List<Size> {
  proved require is_balanced(tokens)
  claim result.size == tokens.size + 1
  claim every index, end in result { is_branch_end(tokens, index, end) }

  var ends = List<Size>.filled(tokens.size + 1, tokens.size)
  for index in reverse 0..tokens.size {
    invariant every done in index..=tokens.size { is_branch_end(tokens, done, ends[done]) }

    ends[index] = match tokens[index] {
      :symbol(_) => ends[index + 1]
      :open => ends[ends[index + 1] + 1]
      :close => index
    }
  }

  ends
}

pub fn Branching.tokens(self) -> [Token<S>] { @sequence.tokens }

// Returns the index just after the last token in the branch that `index` is in.
pub fn Branching.branch_end(self, index: Size) -> Size {
  claim is_branch_end(@tokens(), index, result)

  @ends[index]
}

// Returns the index of the nearest wanted symbol on the path from `index` to the root.
pub fn Branching.toward_root(self, index: Size, is_wanted: fn(S) -> Bool) -> Size? {
  var at = @below[index]
  while at != no_symbol {
    if @tokens()[at] is :symbol(symbol) and is_wanted(symbol) { return at }
    at = @below[at]
  }

  none
}

// Returns the index of the nearest wanted symbol on each path from `index` to a tip, in order.
pub fn Branching.toward_tips(self, index: Size, is_wanted: fn(S) -> Bool) -> List<Size> {
  var found = List<Size>(), at = index + 1
  while at < @ends[index] {
    if @tokens()[at] is :symbol(symbol) and is_wanted(symbol) {
      found.push(at)
      at = @ends[at]  // The rest of its branch lies beyond it.
    } else {
      at += 1
    }
  }

  found
}

// Returns the index of the nearest wanted symbol after `index` on the same axis.
pub fn Branching.ahead(self, index: Size, is_wanted: fn(S) -> Bool) -> Size? {
  var at = index + 1
  while at < @ends[index] {
    if @tokens()[at] is :symbol(symbol) and is_wanted(symbol) { return at }
    at = if @tokens()[at] is :open { @ends[at + 1] + 1 } else { at + 1 }
  }

  none
}

// Whether the branch that `start` is in, or the main axis, stays open all the way to `end`.
pub spec fn stays_open<S>(tokens: [Token<S>], start: Int, end: Int) -> Bool {
  0 <= start <= end <= tokens.size
    and every at in start..=end { depth(tokens, at) >= depth(tokens, start) }
}

// Whether the branch that `index` is in, or the main axis, ends just before `end`.
pub spec fn is_branch_end<S>(tokens: [Token<S>], index: Int, end: Int) -> Bool {
  stays_open(tokens, index, end)
    and depth(tokens, end) == depth(tokens, index)
    and (end == tokens.size or tokens[end] is :close)
}
