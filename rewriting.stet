// Applies the user's rules to one generation.

import random { Rng }
import ./draft { Draft }
import ./generation { Generation, Site, Stage, leads_back }
import ./sequence { Sequence, depth }
import ./steps { Fate, allows, has_weights }

// What a rule does with a symbol.
pub type Rewrite<S: Owned + Copy> =
  | keep
  | replace(Sequence<S>)  // An empty sequence removes just this symbol.
  | cut  // Removes this symbol and the rest of its branch, with the side branches that grow there.
  | cut_after(Sequence<S>)  // Cuts in the same way, and leaves this sequence as the stump.
  | one_of(List<(F64, Rewrite<S>)>)  // Picks one at random, in proportion to its weight.

// The alternatives for the symbol at `index` in the latest generation can't be picked from.
pub data BadWeights { index: Size, weights: List<F64> }

BadWeights is Shown {
  fn text(self) -> Text {
    "the weights {@weights} for the symbol at index {@index} need a finite total above 0, and none may be negative"
  }
}

// Returns the generation that follows `current`.
pub fn successor<S: Owned + Copy, E>(
  current: Generation<S>,
  size_limit: Size,
  edit rng: Rng,
  rules: fn(Site<S>) -> Rewrite<S> fails E,
) -> Stage<S> {
  claim if succeeds { result.branching.tokens().size <= size_limit }
  claim if succeeds {
    leads_back(result.branching.tokens(), result.parents, current.tokens())
  }

  var next = Draft<S>.new(size_limit), index = 0
  while index < current.tokens().size {
    invariant next.open_count() == depth(current.tokens(), index)
    invariant leads_back(next.tokens, next.parents, current.tokens())

    if current.site(index) is some(site) {
      answer = rules(site)
      index = apply(choose(answer, site, edit rng), site, edit next)
    } else {
      next.add(current.tokens()[index], parent: index)
      index += 1
    }
  }

  next.finish()
}

// Returns the answer that's left once any alternatives have been picked from.
fn choose<S: Owned + Copy>(answer: Rewrite<S>, site: Site<S>, edit rng: Rng) -> read Rewrite<S> {
  from answer
  claim if succeeds { result is not :one_of(_) }
  claim every fate: Fate<S> {
    if succeeds and allows(result, site.symbol, fate) { allows(answer, site.symbol, fate) }
  }

  claim if fails bad { bad.index == site.index and has_weights(answer, bad.weights) }

  :one_of(alternatives) = answer else return answer
  weights = alternatives.map(((weight, _)) => weight)
  picked = pick(weights, edit rng) else fail BadWeights { index: site.index, weights }
  choose(alternatives[picked].1, site, edit rng)
}

// `weighted` would count a negative or NaN weight as 0, and so hide a slip in the user's formula.
fn pick(weights: [F64], edit rng: Rng) -> Size? {
  claim if result is some(picked) { picked < weights.size and weights[picked] > 0.0 }

  if weights.all(weight => weight >= 0.0) { try rng.weighted(weights) } else { none }
}

// Writes what becomes of a symbol, and returns the index of the next token that isn't cut off.
fn apply<S: Owned + Copy>(rewrite: Rewrite<S>, site: Site<S>, edit next: Draft<S>) -> Size {
  spec tokens = site.generation.tokens()

  proved require rewrite is not :one_of(_)
  claim next.size_limit == old next.size_limit
  claim if succeeds { next.open_count() == (old next).open_count() }
  claim next.only_gained_from(old next, site.index)
  claim if succeeds { site.index < result <= tokens.size }
  claim if succeeds { depth(tokens, result) == depth(tokens, site.index) }

  match rewrite {
    :keep => next.add(:symbol(site.symbol), parent: site.index)
    :replace(replacement) | :cut_after(replacement) => next.add_all(replacement, parent: site.index)
    :cut => {}
    :one_of(_) => never
  }

  if rewrite is :cut | :cut_after(_) {
    site.generation.branch_end(site.index)
  } else {
    site.index + 1
  }
}
