// The next generation, while a step is writing it.

import ./branching { Branching }
import ./generation { Stage }
import ./sequence { Sequence, Token }

// A generation would have had more symbols and brackets than the limit.
pub data TooLarge { size_limit: Size }

TooLarge is Shown {
  fn text(self) -> Text {
    "the generation would have more symbols and brackets than its size_limit of {@size_limit}"
  }
}

pub type Draft<S: Owned + Copy> { tokens: List<Token<S>>, parents: List<Size>, size_limit: Size }

pub fn Draft.new(size_limit: Size) -> Draft<S> { Draft { tokens: [], parents: [], size_limit } }

// Adds a token, unless it closes a branch with nothing in it. That branch is dropped.
pub fn Draft.add(edit self, take token: Token<S>, parent: Size) fails TooLarge {
  if token is :close and @tokens.last() is some(:open) {
    _ = @tokens.pop()
    _ = @parents.pop()
    return
  }

  // An opening bracket may yet be dropped, so it doesn't count until something follows it.
  if token is not :open and @tokens.size >= @size_limit {
    fail TooLarge { size_limit: @size_limit }
  }

  @tokens.push(token)
  @parents.push(parent)
}

pub fn Draft.add_all(edit self, replacement: Sequence<S>, parent: Size) fails TooLarge {
  for token in replacement.tokens { @add(token, parent) }
}

pub fn Draft.finish(take self) -> Stage<S> {
  sequence = Sequence.from_tokens(take @tokens) catch _ {
    panic("rewriting keeps a sequence balanced")
  }

  Stage { branching: Branching(sequence), parents: take @parents }
}
