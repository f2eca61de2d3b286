// The next generation, while a step is writing it.

import ./branching { Branching }
import ./generation { Stage }
import ./sequence { Sequence, Token, depth, depth_change }

// A generation would have had more symbols and brackets than the limit.
pub data TooLarge { size_limit: Size }

TooLarge is Shown {
  fn text(self) -> Text {
    "the generation would have more symbols and brackets than its size_limit of {@size_limit}"
  }
}

pub type Draft<S: Owned + Copy> {
  pub readonly tokens: List<Token<S>>,
  pub readonly parents: List<Size>,
  pub readonly size_limit: Size,
}
  claim @parents.size == @tokens.size
  claim every index in 0..=@tokens.size { depth(@tokens, index) >= 0 }
  claim every index, token in @tokens { index < @size_limit or token is :open }

// The number of branches that have been opened and not yet closed.
pub spec fn Draft.open_count(self) -> Int { depth(@tokens, @tokens.size) }

// Whether each symbol has this parent, or else has stayed as it was in the earlier draft.
pub spec fn Draft.only_gained_from(self, earlier: Draft<S>, parent: Int) -> Bool {
  every index, token in @tokens {
    if token is :symbol(_) and @parents[index] != parent {
      earlier.tokens.get(index) is some(:symbol(_)) and earlier.parents[index] == @parents[index]
    }
  }
}

pub fn Draft.new(size_limit: Size) -> Draft<S> {
  claim result.open_count() == 0 and result.size_limit == size_limit

  Draft { tokens: [], parents: [], size_limit }
}

// Adds a token, unless it closes a branch with nothing in it. That branch is dropped.
pub fn Draft.add(edit self, take token: Token<S>, parent: Size) fails TooLarge {
  proved require token is not :close or @open_count() > 0
  claim if succeeds {
    @open_count() == (old self).open_count() + depth_change(old token)
  }

  if token is :close and @tokens.last() is some(:open) {
    _ = @tokens.pop()
    _ = @parents.pop()
    return
  }

  // An opening bracket may yet be dropped, so it doesn't count until something follows it.
  if token is not :open and @tokens.size >= @size_limit {
    fail TooLarge { size_limit: @size_limit }
  }

  @tokens.push(token)
  @parents.push(parent)
}

pub fn Draft.add_all(edit self, replacement: Sequence<S>, parent: Size) fails TooLarge {
  claim if succeeds { @open_count() == (old self).open_count() }
  claim @only_gained_from(old self, parent)

  for index, token in replacement.tokens {
    invariant @open_count() == (old self).open_count() + depth(replacement.tokens, index)
    invariant @only_gained_from(old self, parent)

    @add(token, parent)
  }
}

pub fn Draft.finish(take self) -> Stage<S> {
  proved require @open_count() == 0
  claim result.branching.tokens().size <= old @size_limit

  sequence = Sequence.from_balanced(take @tokens)
  Stage { branching: Branching(sequence), parents: take @parents }
}
