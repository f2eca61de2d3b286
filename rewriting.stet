// Applies the user's rules to one generation.

part proofs/rewriting

import random { Rng }
import ./draft { Draft, TooLarge }
import ./generation { Generation, Site, Stage, are_in_order, has_fresh_places, leads_back }
import ./luck { are_inherited }
import ./paths { is_branch_end }
import ./sequence { Sequence, Token, depth }
import ./steps {
  Entry, Fate, allows, are_good_weights, are_right_fates, cannot_fit, may_reach, have_answers_of,
  is_cut_off, is_successor, overflows, without_empty_branches, dropping_keeps_order, stamped,
  is_rightly_refused, written,
}

// What a rule does with a symbol.
pub type Rewrite<S: Owned + Copy> =
  | keep
  | replace(Sequence<S>)  // An empty sequence removes just this symbol.
  | cut  // Removes this symbol and the rest of its branch, with the side branches that grow there.
  | cut_after(Sequence<S>)  // Cuts in the same way, and leaves this sequence as the stump.
  | one_of(List<(F64, Rewrite<S>)>)  // Picks one at random, in proportion to its weight.

// The alternatives for the symbol at `index` in the latest generation can't be picked from.
pub data BadWeights { index: Size, weights: List<F64> }

BadWeights is Shown {
  fn text(self) -> Text {
    "the weights {@weights} for the symbol at index {@index} need a finite total above 0, and none may be negative"
  }
}

// Returns the generation that follows `current`.
pub fn successor<S: Owned + Copy, E>(
  current: Generation<S>,
  size_limit: Size,
  rules: fn(Site<S>) -> Rewrite<S> fails E,
) -> Stage<S> {
  claim if succeeds { result.branching.tokens().size <= size_limit }
  claim if succeeds {
    leads_back(result.branching.tokens(), result.parents, current.tokens())
  }

  claim if succeeds { are_in_order(result.parents, current.tokens().size) }
  claim if succeeds { result.lucks.size == result.branching.tokens().size }
  claim if succeeds {
    are_inherited(result.lucks, result.parents, result.places, current.lucks())
  }

  claim if succeeds { has_fresh_places(result) }
  claim if succeeds { is_successor(current, rules, result) }
  claim if fails TooLarge(_) { cannot_fit(current, rules, size_limit) }
  claim if fails BadWeights(bad) { is_rightly_refused(current, rules, bad) }

  spec tokens = current.tokens()
  spec var fates: List<Fate<S>> = []
  var next = Draft<S>.new(size_limit), index = 0
  while index < current.tokens().size {
    invariant next.open_count() == depth(current.tokens(), index)
    invariant leads_back(next.tokens, next.parents, current.tokens())
    invariant fates.size == index and are_right_fates(tokens, fates)
    invariant have_answers_of(current, rules, fates)
    invariant identical(next.added, written(fates))

    // A cut jumps to the end of its branch, so the loop never stands on what's been cut off.
    invariant not is_cut_off(tokens, fates, index)

    if current.site(index) is some(site) {
      answer = rules(site)
      chosen = choose(answer, site)
      spec fate = Fate { ..fate_of(chosen, site.symbol), answer }
      proof one_more_fate(tokens, fates, fate)
      spec fates = fates + [fate]
      index = apply(chosen, site, edit next)
      proof skips_just_the_cut(tokens, fates, index)
      spec fates = vanished_to(fates, index)
    } else {
      spec fate = Fate<S> { tokens: [tokens[index]], cuts: false, answer: none }
      proof one_more_fate(tokens, fates, fate)
      spec fates = fates + [fate]
      next.add(current.tokens()[index], parent: index)
      index += 1
    }
  }

  // What was written is in the order of its parents, and dropping brackets leaves it so.
  proof dropping_keeps_order(written(fates), fates.size)
  next.finish(current.lucks())
}

// Returns the answer that's left once any alternatives have been picked from, by the symbol's luck.
fn choose<S: Owned + Copy>(answer: Rewrite<S>, site: Site<S>) -> read Rewrite<S> {
  from answer
  claim if succeeds { result is not :one_of(_) }
  claim every fate: Fate<S> {
    if succeeds and allows(result, site.symbol, fate) { allows(answer, site.symbol, fate) }
  }

  claim if fails bad { bad.index == site.index and may_reach(answer, bad.weights) }
  claim if fails bad { not are_good_weights(bad.weights) }

  var chosen: read Rewrite<S> = answer, rng = site.luck().picks()
  while chosen is :one_of(alternatives) {
    // Whatever the chosen answer may write, or be refused for, the whole answer may too.
    invariant every fate: Fate<S> {
      if allows(chosen, site.symbol, fate) { allows(answer, site.symbol, fate) }
    }

    invariant every list: List<F64> {
      if may_reach(chosen, list) { may_reach(answer, list) }
    }

    decreases answer_count(chosen)

    weights = alternatives.map(((weight, _)) => weight)
    picked = pick(weights, edit rng) else fail BadWeights { index: site.index, weights }
    chosen = alternatives[picked].1
  }

  chosen
}

// Returns a position in `weights`, each as likely as its share of their total.
//
// `Rng.weighted` won't do. It counts a negative or NaN weight as 0, which would hide a slip in the
// user's formula, it's unfair to tiny weights, and its picks may change in a later release of Stet.
fn pick(weights: [F64], edit rng: Rng) -> Size? {
  claim (result is not none) == are_good_weights(weights)
  claim if result is some(picked) { picked < weights.size and weights[picked] > 0.0 }

  total = weights.sum()
  if not (weights.all(weight => weight >= 0.0) and total > 0.0 and total.is_finite()) {
    return none
  }

  // Shares are compared, since `draw * total` would lose most of its digits if the total were tiny.
  draw = rng.float()
  var so_far = 0.0
  for at, weight in weights {
    invariant identical(so_far, weights[..at].sum())
    invariant so_far >= 0.0 and not (draw < so_far / total)

    so_far += weight
    if draw < so_far / total { return at }
  }

  // The last sum is the total itself, so rounding leaves no draw without an alternative.
  prove identical(so_far, total) and so_far / total == 1.0
  panic("the shares add up to 1, and a draw is less than that")
}

// Writes what becomes of a symbol, and returns the index of the next token that isn't cut off.
fn apply<S: Owned + Copy>(rewrite: Rewrite<S>, site: Site<S>, edit next: Draft<S>) -> Size {
  spec tokens = site.generation.tokens()
  spec fate = fate_of(rewrite, site.symbol)
  spec all = old next.added + stamped(fate.tokens, site.index)

  proved require rewrite is not :one_of(_)
  claim if succeeds { identical(next.added, all) } else { overflows(all, next.size_limit) }
  claim if succeeds {
    if fate.cuts { is_branch_end(tokens, site.index, result) } else { result == site.index + 1 }
  }

  claim next.size_limit == old next.size_limit
  claim if succeeds { next.open_count() == (old next).open_count() }
  claim next.only_gained_from(old next, site.index)
  claim if succeeds { site.index < result <= tokens.size }
  claim if succeeds { depth(tokens, result) == depth(tokens, site.index) }

  match rewrite {
    :keep => next.add(:symbol(site.symbol), parent: site.index)
    :replace(replacement) | :cut_after(replacement) => next.add_all(replacement, parent: site.index)
    :cut => {}
    :one_of(_) => never
  }

  if rewrite is :cut | :cut_after(_) { site.branch_end() } else { site.index + 1 }
}
