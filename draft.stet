// A generation, while it's being written from the start that was given or by a step.

import ./branching { Branching }
import ./generation { Stage, are_in_order, has_fresh_places }
import ./luck { Luck, are_inherited, inherit, places_among }
import ./sequence { Sequence, Token, depth, depth_change, has_no_empty_branch }
import ./steps { Entry, overflow_is_final, overflows, without_empty_branches, spells_out, stamped }

// A generation would have had more symbols and brackets than the limit.
pub data TooLarge { size_limit: Size }

TooLarge is Shown {
  fn text(self) -> Text {
    "the generation would have more symbols and brackets than its size_limit of {@size_limit}"
  }
}

pub type Draft<S: Owned + Copy> {
  pub readonly tokens: List<Token<S>>,
  pub readonly parents: List<Size>,
  pub readonly size_limit: Size,

  // All that has been added, with the brackets that have since been dropped.
  pub readonly added: ProofOnly<List<Entry<S>>>,
}
  claim @parents.size == @tokens.size
  claim spells_out(without_empty_branches(@added), @tokens, @parents)
  claim has_no_empty_branch(@tokens)
  claim every index in 0..=@tokens.size { depth(@tokens, index) >= 0 }
  claim every index, token in @tokens { index < @size_limit or token is :open }

// The number of branches that have been opened and not yet closed.
pub spec fn Draft.open_count(self) -> Int { depth(@tokens, @tokens.size) }

// Whether each symbol has this parent, or else has stayed as it was in the earlier draft.
pub spec fn Draft.only_gained_from(self, earlier: Draft<S>, parent: Int) -> Bool {
  every index, token in @tokens {
    if token is :symbol(_) and @parents[index] != parent {
      earlier.tokens.get(index) is some(:symbol(_)) and earlier.parents[index] == @parents[index]
    }
  }
}

pub fn Draft.new(size_limit: Size) -> Draft<S> {
  claim result.open_count() == 0 and result.size_limit == size_limit and result.added.is_empty()

  Draft { tokens: [], parents: [], size_limit, added: proof_only([]) }
}

// Adds a token, unless it closes a branch with nothing in it. That branch is dropped.
pub fn Draft.add(edit self, take token: Token<S>, parent: Size) fails TooLarge {
  spec all = old @added + [Entry { token: old token, parent }]

  proved require token is not :close or @open_count() > 0
  claim if succeeds { identical(@added, all) } else { overflows(all, @size_limit) }
  claim if succeeds {
    @open_count() == (old self).open_count() + depth_change(old token)
  }

  if token is :close and @tokens.last() is some(:open) {
    _ = @tokens.pop()
    _ = @parents.pop()
    @added = proof_only(all)
    return
  }

  // An opening bracket may yet be dropped, so it doesn't count until something follows it.
  if token is not :open and @tokens.size >= @size_limit {
    fail TooLarge { size_limit: @size_limit }
  }

  @tokens.push(token)
  @parents.push(parent)
  @added = proof_only(all)
}

pub fn Draft.add_all(edit self, replacement: Sequence<S>, parent: Size) fails TooLarge {
  spec all = old @added + stamped(replacement.tokens, parent)

  claim if succeeds { identical(@added, all) } else { overflows(all, @size_limit) }
  claim if succeeds { @open_count() == (old self).open_count() }
  claim @only_gained_from(old self, parent)

  for index, token in replacement.tokens {
    invariant @open_count() == (old self).open_count() + depth(replacement.tokens, index)
    invariant @only_gained_from(old self, parent)
    invariant identical(@added, all[..old @added.size + index])

    spec with_token = @added + [Entry { token, parent }]
    prove identical(with_token, all[..with_token.size])
    proof if overflows(with_token, @size_limit) {
      overflow_is_final(all, with_token.size, @size_limit)
    }

    @add(token, parent)
  }
}

// `before` has the lucks of the generation that the parents are in.
pub fn Draft.finish(take self, before: [Luck]) -> Stage<S> {
  proved require @open_count() == 0, are_in_order(@parents, before.size)
  claim result.lucks.size == result.branching.tokens().size
  claim are_inherited(result.lucks, result.parents, result.places, before)
  claim has_fresh_places(result)
  claim result.branching.tokens().size <= old @size_limit
  claim spells_out(without_empty_branches(old @added), result.branching.tokens(), result.parents)

  lucks = inherit(@tokens, @parents, before)
  spec places = places_among(@tokens, @parents)
  sequence = Sequence.from_balanced(take @tokens)
  Stage {
    branching: Branching(sequence),
    parents: take @parents,
    lucks,
    places: proof_only(places),
  }
}
