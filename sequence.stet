// Sequences of symbols whose brackets are balanced.

part proofs/sequence

// A side branch lies between an `open` and its `close`.
pub type Token<S> = symbol(S) | open | close

// Symbols and side branches, from the root toward the tips. There's no way to make one whose
// brackets aren't balanced, so a rule can't unbalance a generation.
pub type Sequence<S: Owned + Copy> { pub readonly tokens: List<Token<S>> }
  claim is_balanced(@tokens)

// A list of tokens isn't a sequence. `stray_close` has the index of the first bracket that closes
// nothing, and `left_open` has the number of branches that never end.
pub type Unbalanced = stray_close(Size) | left_open(Size)

Unbalanced is Shown {
  fn text(self) -> Text {
    match self {
      :stray_close(index) => "the bracket at index {index} closes no branch"
      :left_open(count) => "the sequence ends inside {count.with_noun("branch", "branches")}"
    }
  }
}

// Returns these symbols in a row, with no branches. A '[' or a ']' is a symbol like any other, so
// use `from_tokens` for a string that has branches.
pub fn Sequence.new(symbols: [S]) -> Sequence<S> {
  claim identical(result.tokens, in_a_row(symbols))

  Sequence<S> { tokens: [] }.then(symbols)
}

// Returns the sequence that has exactly these tokens, such as those that were read from a file.
pub fn Sequence.from_tokens(take tokens: List<Token<S>>) -> Sequence<S> fails Unbalanced {
  claim succeeds == is_balanced(old tokens)
  claim if succeeds { identical(result.tokens, old tokens) }

  var open_count = 0
  for index, token in tokens {
    match token {
      :symbol(_) => {}
      :open => open_count += 1
      :close if open_count == 0 => fail :stray_close(index)
      :close => open_count -= 1
    }
  }

  if open_count > 0 { fail :left_open(open_count) }
  Sequence { tokens }
}

// This is for the package's own code, which proves the balance and so needn't test it.
internal fn Sequence.from_balanced(take tokens: List<Token<S>>) -> Sequence<S> {
  proved require is_balanced(tokens)

  Sequence { tokens }
}

// Continues the main axis with these symbols.
pub fn Sequence.then(take self, symbols: [S]) -> Sequence<S> {
  claim identical(result.tokens, old @tokens + in_a_row(symbols))

  var tokens = take @tokens
  for symbol in symbols { tokens.push(:symbol(symbol)) }
  Sequence { tokens }
}

// Continues the main axis with a sequence, which may have branches of its own.
pub fn Sequence.join(take self, take rest: Sequence<S>) -> Sequence<S> {
  claim identical(result.tokens, old @tokens + old rest.tokens)

  spec front = @tokens
  spec back = rest.tokens

  var tokens = take @tokens
  tokens.append(take rest.tokens)

  // Each part keeps its own depths.
  proof depth_within(tokens, front, 0)
  proof depth_within(tokens, back, front.size)

  Sequence { tokens }
}

// Adds a side branch of these symbols.
pub fn Sequence.branch(take self, symbols: [S]) -> Sequence<S> {
  claim identical(result.tokens, old @tokens + bracketed(in_a_row(symbols)))

  @graft(Sequence.new(symbols))
}

// Adds a sequence, which may have branches of its own, as a side branch.
pub fn Sequence.graft(take self, take side: Sequence<S>) -> Sequence<S> {
  claim identical(result.tokens, old @tokens + bracketed(old side.tokens))

  spec front = @tokens
  spec inner = side.tokens

  var tokens = take @tokens
  tokens.push(:open)
  tokens.append(take side.tokens)
  tokens.push(:close)

  // The front keeps its depths. Users' programs prove this again, and the steps keep that short.
  proof {
    depth_within(tokens, front, 0)
    prove depth(tokens, front.size) == 0
    prove depth(tokens, front.size + 1) == 1
  }

  // The side branch lies one level deeper than it did, until the last bracket closes it.
  proof {
    depth_within(tokens, inner, front.size + 1)
    prove depth(tokens, tokens.size - 1) == 1
    prove depth(tokens, tokens.size) == 0
  }

  Sequence { tokens }
}

// Prints as in `stem [ leaf ] bud(2)`.
Sequence<S: Owned + Copy + Shown> is Shown {
  fn text(self) -> Text {
    words = @tokens.map(token => match token {
      :symbol(symbol) => "{symbol}"
      :open => "["
      :close => "]"
    })

    words.join(" ")
  }
}

pub spec fn in_a_row<S>(symbols: [S]) -> [Token<S>] {
  symbols.map(symbol => Token<S>.symbol(symbol))
}

pub spec fn bracketed<S>(tokens: [Token<S>]) -> [Token<S>] {
  [Token<S>.open] + tokens + [Token<S>.close]
}

// The number of branches that are open just before the token at `index`.
pub spec fn depth<S>(tokens: [Token<S>], index: Int) -> Int {
  if index <= 0 or index > tokens.size { return 0 }

  depth(tokens, index - 1) + depth_change(tokens[index - 1])
}

pub spec fn depth_change<S>(token: Token<S>) -> Int {
  match token {
    :open => 1
    :close => -1
    :symbol(_) => 0
  }
}

// No bracket closes a branch that isn't open, and no branch is left open.
pub spec fn is_balanced<S>(tokens: [Token<S>]) -> Bool {
  depth(tokens, tokens.size) == 0 and every index in 0..=tokens.size { depth(tokens, index) >= 0 }
}

// An innermost branch that had no symbols would close as soon as it opened.
pub spec fn has_no_empty_branch<S>(tokens: [Token<S>]) -> Bool {
  every index in 1..tokens.size { not (tokens[index - 1] is :open and tokens[index] is :close) }
}
