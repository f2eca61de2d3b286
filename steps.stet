// What a step should write. The claims are written in these terms, which the code doesn't use.

import ./rewriting { Rewrite }
import ./sequence { Token }

// What becomes of a token: these are written in its place, and the rest of its branch may be cut.
pub spec data Fate<S> { tokens: List<Token<S>>, cuts: Bool }

// Whether a rule that gives this answer for a symbol lets it have this fate.
pub spec fn allows<S: Owned + Copy>(answer: Rewrite<S>, symbol: S, fate: Fate<S>) -> Bool {
  match answer {
    :keep => identical(fate.tokens, [Token<S>.symbol(symbol)]) and not fate.cuts
    :replace(replacement) => identical(fate.tokens, replacement.tokens) and not fate.cuts
    :cut => fate.tokens.is_empty() and fate.cuts
    :cut_after(stump) => identical(fate.tokens, stump.tokens) and fate.cuts
    :one_of(alternatives) => any alternative in alternatives {
      alternative.0 > 0.0 and allows(alternative.1, symbol, fate)
    }
  }
}

// Whether these are the weights of an answer's alternatives, or of some that are nested in those.
pub spec fn has_weights<S: Owned + Copy>(answer: Rewrite<S>, weights: [F64]) -> Bool {
  :one_of(alternatives) = answer else return false
  identical(weights, alternatives.map(alternative => alternative.0))
    or any alternative in alternatives { has_weights(alternative.1, weights) }
}

// A token of the next generation, with the index of the token that it came from.
pub spec data Entry<S> { token: Token<S>, parent: Int }

pub spec fn stamped<S>(tokens: [Token<S>], parent: Int) -> [Entry<S>] {
  tokens.map(token => Entry { token, parent })
}

// Whether a list of tokens and a list of their parents hold exactly these entries.
pub spec fn spells_out<S>(entries: [Entry<S>], tokens: [Token<S>], parents: [Size]) -> Bool {
  tokens.size == entries.size and parents.size == entries.size and every index, entry in entries {
    identical(tokens[index], entry.token) and parents[index] == entry.parent
  }
}

// The entries without the brackets of the branches that have no symbols.
pub spec fn pruned<S>(entries: [Entry<S>]) -> [Entry<S>] {
  last = entries.last() else return []
  before = pruned(entries[..entries.size - 1])
  if last.token is :close and before.size > 0 and before[before.size - 1].token is :open {
    before[..before.size - 1]
  } else {
    before + [last]
  }
}

// Whether something that no pruning can remove lies past the limit.
pub spec fn overflows<S>(entries: [Entry<S>], size_limit: Int) -> Bool {
  any index, entry in pruned(entries) { index >= size_limit and entry.token is not :open }
}

// Nothing that follows an overflow brings a generation back within its limit.
pub proof fn overflow_is_final<S>(entries: [Entry<S>], count: Int, size_limit: Int) {
  require 0 <= count <= entries.size, overflows(entries[..count], size_limit)
  claim overflows(entries, size_limit)
  decreases entries.size

  if count < entries.size {
    overflow_is_final(entries[..entries.size - 1], count, size_limit)
  }
}
