// What the proofs of `choose` and `successor` need. The second keeps a list of fates beside the
// draft.

part of rewriting

// How many answers this one is made of, counting itself.
spec fn answer_count<S: Owned + Copy>(answer: Rewrite<S>) -> Int {
  claim result > 0

  :one_of(alternatives) = answer else return 1
  1 + alternatives.sum(alternative => answer_count(alternative.1))
}

// The fate that an answer without alternatives gives a symbol.
spec fn fate_of<S: Owned + Copy>(answer: Rewrite<S>, symbol: S) -> Fate<S> {
  claim answer is :one_of(_) or allows(answer, symbol, result)

  match answer {
    :keep | :one_of(_) => Fate { tokens: [Token<S>.symbol(symbol)], cuts: false, answer: none }
    :replace(replacement) => Fate { tokens: replacement.tokens, cuts: false, answer: none }
    :cut => Fate { tokens: [], cuts: true, answer: none }
    :cut_after(stump) => Fate { tokens: stump.tokens, cuts: true, answer: none }
  }
}

// These fates, and then ones that write nothing, up to `end`.
spec fn vanished_to<S: Owned + Copy>(fates: [Fate<S>], end: Int) -> [Fate<S>] {
  decreases end - fates.size
  claim result.size == max(fates.size, end)
  claim every index, fate in result {
    if index < fates.size {
      identical(fate, fates[index])
    } else {
      fate.tokens.is_empty() and not fate.cuts and fate.answer is none
    }
  }

  claim identical(written(result), written(fates))

  if end <= fates.size {
    fates
  } else {
    vanished_to(fates, end - 1) + [Fate<S> { tokens: [], cuts: false, answer: none }]
  }
}

// A right fate for the next token leaves the earlier ones right.
proof fn one_more_fate<S: Owned + Copy>(tokens: [Token<S>], fates: [Fate<S>], fate: Fate<S>) {
  spec more = fates + [fate]

  require are_right_fates(tokens, fates), fates.size < tokens.size
  require not is_cut_off(tokens, fates, fates.size)
  require if tokens[fates.size] is :symbol(symbol) {
    fate.answer is some(answer) and allows(answer, symbol, fate)
  } else {
    identical(fate.tokens, [tokens[fates.size]]) and not fate.cuts
  }

  claim are_right_fates(tokens, more)
  claim identical(written(more), written(fates) + stamped(fate.tokens, fates.size))
  claim not is_cut_off(tokens, more, fates.size)
}

// Jumping to `end` after a symbol passes over all that it cuts off, and nothing else.
proof fn skips_just_the_cut<S: Owned + Copy>(tokens: [Token<S>], fates: [Fate<S>], end: Int) {
  spec last = fates.size - 1
  spec more = vanished_to(fates, end)

  require are_right_fates(tokens, fates), 0 < fates.size <= end <= tokens.size
  require not is_cut_off(tokens, fates, last)
  require if fates[last].cuts { is_branch_end(tokens, last, end) } else { end == fates.size }

  claim are_right_fates(tokens, more)
  claim not is_cut_off(tokens, more, end)
}
