// What a step should write. The claims are written in these terms, which the code doesn't use.

part proofs/steps

import ./generation { Generation, Site, Stage }
import ./paths { stays_open }
import ./rewriting { BadWeights, Rewrite }
import ./sequence { Token }

// Whether `next` is what the rules write for every token of `current`, less its empty branches.
pub spec fn is_successor<S: Owned + Copy, E>(
  current: Generation<S>,
  rules: fn(Site<S>) -> Rewrite<S> fails E,
  next: Stage<S>,
) -> Bool {
  any fates: List<Fate<S>> {
    fates.size == current.tokens().size
      and are_right_fates(current.tokens(), fates)
      and have_answers_of(current, rules, fates)
      and spells_out(without_empty_branches(written(fates)), next.branching.tokens(), next.parents)
  }
}

// Whether what the rules write for the first so many tokens is too large, whatever follows it.
pub spec fn cannot_fit<S: Owned + Copy, E>(
  current: Generation<S>,
  rules: fn(Site<S>) -> Rewrite<S> fails E,
  size_limit: Int,
) -> Bool {
  any fates: List<Fate<S>> {
    are_right_fates(current.tokens(), fates)
      and have_answers_of(current, rules, fates)
      and overflows(written(fates), size_limit)
  }
}

// Whether the rules gave these weights for the symbol at this index, and they really are bad.
pub spec fn is_rightly_refused<S: Owned + Copy, E>(
  current: Generation<S>,
  rules: fn(Site<S>) -> Rewrite<S> fails E,
  bad: BadWeights,
) -> Bool {
  current.site(bad.index) is some(site)
    and rules(site) returns answer
    and may_reach(answer, bad.weights)
    and not are_good_weights(bad.weights)
}

// Whether each answer is what the rules say of that symbol in `current`. So none of them depends on
// what has been written in this step.
pub spec fn have_answers_of<S: Owned + Copy, E>(
  current: Generation<S>,
  rules: fn(Site<S>) -> Rewrite<S> fails E,
  fates: [Fate<S>],
) -> Bool {
  every index, fate in fates {
    if fate.answer is some(answer) {
      current.site(index) is some(site) and rules(site) returns given and identical(given, answer)
    }
  }
}

// What becomes of a token: these are written in its place, and the rest of its branch may be cut.
pub spec data Fate<S: Owned + Copy> {
  tokens: List<Token<S>>,
  cuts: Bool,
  answer: Rewrite<S>?,  // It's none if the rules weren't asked.
}

// Whether a rule that gives this answer for a symbol lets it have this fate.
pub spec fn allows<S: Owned + Copy>(answer: Rewrite<S>, symbol: S, fate: Fate<S>) -> Bool {
  match answer {
    :keep => identical(fate.tokens, [Token<S>.symbol(symbol)]) and not fate.cuts
    :replace(replacement) => identical(fate.tokens, replacement.tokens) and not fate.cuts
    :cut => fate.tokens.is_empty() and fate.cuts
    :cut_after(stump) => identical(fate.tokens, stump.tokens) and fate.cuts
    :one_of(alternatives) => are_good_weights(weights_of(alternatives))
      and any alternative in alternatives {
        alternative.0 > 0.0 and allows(alternative.1, symbol, fate)
      }
  }
}

pub spec fn weights_of<S: Owned + Copy>(alternatives: [(F64, Rewrite<S>)]) -> [F64] {
  alternatives.map(alternative => alternative.0)
}

// Whether no weight is negative or NaN, and their total is finite and above 0.
pub spec fn are_good_weights(weights: [F64]) -> Bool {
  0.0 < weights.sum() < F64.infinity() and every weight in weights { weight >= 0.0 }
}

// Whether these are the weights of an answer's alternatives, or of some that are nested in one that
// may be picked.
pub spec fn may_reach<S: Owned + Copy>(answer: Rewrite<S>, weights: [F64]) -> Bool {
  :one_of(alternatives) = answer else return false
  identical(weights, weights_of(alternatives))
    or any alternative in alternatives { alternative.0 > 0.0 and may_reach(alternative.1, weights) }
}

// Whether the token at `index` is in the rest of the branch of a symbol that cuts. The bracket that
// closes that branch isn't.
pub spec fn is_cut_off<S: Owned + Copy>(tokens: [Token<S>], fates: [Fate<S>], index: Int) -> Bool {
  any earlier, fate in fates {
    earlier < index and fate.cuts and stays_open(tokens, earlier, index + 1)
  }
}

// Whether the token at `index` has a right fate. What's cut off vanishes, any other bracket stays,
// and any other symbol gets what its answer allows.
pub spec fn is_right_fate<S: Owned + Copy>(
  tokens: [Token<S>],
  fates: [Fate<S>],
  index: Int,
) -> Bool {
  if not (0 <= index < fates.size <= tokens.size) { return false }

  fate = fates[index]
  if is_cut_off(tokens, fates, index) {
    fate.tokens.is_empty() and not fate.cuts
  } else if tokens[index] is :symbol(symbol) {
    fate.answer is some(answer) and allows(answer, symbol, fate)
  } else {
    identical(fate.tokens, [tokens[index]]) and not fate.cuts
  }
}

// Whether these are right fates for the first so many tokens.
pub spec fn are_right_fates<S: Owned + Copy>(tokens: [Token<S>], fates: [Fate<S>]) -> Bool {
  every index in 0..fates.size { is_right_fate(tokens, fates, index) }
}

// A token of the next generation, with the index of the token that it came from.
pub spec data Entry<S> { token: Token<S>, parent: Int }

pub spec fn stamped<S>(tokens: [Token<S>], parent: Int) -> [Entry<S>] {
  tokens.map(token => Entry { token, parent })
}

// What the fates write, in order. Each token's parent is the one whose fate wrote it.
pub spec fn written<S: Owned + Copy>(fates: [Fate<S>]) -> [Entry<S>] {
  last = fates.last() else return []
  written(fates[..fates.size - 1]) + stamped(last.tokens, fates.size - 1)
}

// Whether a list of tokens and a list of their parents hold exactly these entries.
pub spec fn spells_out<S>(entries: [Entry<S>], tokens: [Token<S>], parents: [Size]) -> Bool {
  tokens.size == entries.size and parents.size == entries.size and every index, entry in entries {
    identical(tokens[index], entry.token) and parents[index] == entry.parent
  }
}

// The entries without the brackets of the branches that have no symbols.
pub spec fn without_empty_branches<S>(entries: [Entry<S>]) -> [Entry<S>] {
  last = entries.last() else return []
  before = without_empty_branches(entries[..entries.size - 1])
  if last.token is :close and before.size > 0 and before[before.size - 1].token is :open {
    before[..before.size - 1]
  } else {
    before + [last]
  }
}

// Whether something lies past the limit that can't turn out to be part of an empty branch.
pub spec fn overflows<S>(entries: [Entry<S>], size_limit: Int) -> Bool {
  any index, entry in without_empty_branches(entries) {
    index >= size_limit and entry.token is not :open
  }
}
