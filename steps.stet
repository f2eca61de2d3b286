// What a step should write. The claims are written in these terms, which the code doesn't use.

import ./sequence { Token }

// A token of the next generation, with the index of the token that it came from.
pub spec data Entry<S> { token: Token<S>, parent: Int }

pub spec fn stamped<S>(tokens: [Token<S>], parent: Int) -> [Entry<S>] {
  tokens.map(token => Entry { token, parent })
}

// Whether a list of tokens and a list of their parents hold exactly these entries.
pub spec fn spells_out<S>(entries: [Entry<S>], tokens: [Token<S>], parents: [Size]) -> Bool {
  tokens.size == entries.size and parents.size == entries.size and every index, entry in entries {
    identical(tokens[index], entry.token) and parents[index] == entry.parent
  }
}

// The entries without the brackets of the branches that have no symbols.
pub spec fn pruned<S>(entries: [Entry<S>]) -> [Entry<S>] {
  last = entries.last() else return []
  before = pruned(entries[..entries.size - 1])
  if last.token is :close and before.size > 0 and before[before.size - 1].token is :open {
    before[..before.size - 1]
  } else {
    before + [last]
  }
}

// Whether something that no pruning can remove lies past the limit.
pub spec fn overflows<S>(entries: [Entry<S>], size_limit: Int) -> Bool {
  any index, entry in pruned(entries) { index >= size_limit and entry.token is not :open }
}

// Nothing that follows an overflow brings a generation back within its limit.
pub proof fn overflow_is_final<S>(entries: [Entry<S>], count: Int, size_limit: Int) {
  require 0 <= count <= entries.size, overflows(entries[..count], size_limit)
  claim overflows(entries, size_limit)
  decreases entries.size

  if count < entries.size {
    overflow_is_final(entries[..entries.size - 1], count, size_limit)
  }
}
