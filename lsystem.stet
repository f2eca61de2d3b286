// Grows bracketed sequences of your own symbols by parallel rewriting.

pub module

import ./branching { Branching }
import ./generation
import ./sequence

pub type Token<S> = sequence.Token<S>
pub type Sequence<S: Owned + Copy> = sequence.Sequence<S>
pub type Unbalanced = sequence.Unbalanced
pub type Generation<S: Owned + Copy> = generation.Generation<S>
pub type Site<S: Owned + Copy> = generation.Site<S>

// What a rule does with a symbol.
pub type Rewrite<S: Owned + Copy> = keep | replace(Sequence<S>)

// A generation would have had more symbols and brackets than the limit.
pub data TooLarge { size_limit: Size }

TooLarge is Shown {
  fn text(self) -> Text {
    "the generation would have more symbols and brackets than its size_limit of {@size_limit}"
  }
}

// A starting sequence, and every generation that has been grown from it.
pub type Growth<S: Owned + Copy> { history: List<Branching<S>>, pub readonly size_limit: Size }
  claim @history.size > 0
  claim every grown in @history { grown.tokens().size <= @size_limit }

// No generation, including the start, may have more than `size_limit` symbols and brackets.
pub fn Growth.new(take start: Sequence<S>, size_limit: Size) -> Growth<S> fails TooLarge {
  claim fails == (old start.tokens.size > size_limit)

  if start.tokens.size > size_limit { fail TooLarge { size_limit } }
  Growth { history: [Branching(start)], size_limit }
}

pub fn Growth.latest(self) -> Generation<S> { Generation.new(@history, @history.size - 1) }

// Returns a generation by its number, or none if it hasn't been grown. The start is number 0.
pub fn Growth.generation(self, number: Int) -> Generation<S>? {
  if 0 <= number < @history.size { Generation.new(@history, number) } else { none }
}

// Grows one generation, by asking `rules` what becomes of each symbol of the latest one. If the
// step is refused, or `rules` fails, nothing changes.
pub fn Growth.step<S: Owned + Copy, E>(edit self, rules: fn(Site<S>) -> Rewrite<S> fails E)
    fails E | TooLarge {
  claim if fails { identical(self, old self) }

  next = successor(@latest(), @size_limit, rules)
  @history.push(Branching(next))
}

fn successor<S: Owned + Copy, E>(
  current: Generation<S>,
  size_limit: Size,
  rules: fn(Site<S>) -> Rewrite<S> fails E,
) -> Sequence<S> {
  var tokens = List<Token<S>>()
  for index, token in current.tokens() {
    if current.site(index) is some(site) and rules(site) is :replace(replacement) {
      tokens.extend(replacement.tokens)
    } else {
      tokens.push(token)
    }

    if tokens.size > size_limit { fail TooLarge { size_limit } }
  }

  Sequence.from_tokens(tokens) catch _ { panic("balanced replacements keep a sequence balanced") }
}
