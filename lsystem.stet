// Grows bracketed sequences of your own symbols by parallel rewriting.

pub module

import ./branching { Branching }
import ./draft { Draft }
import ./generation
import ./sequence

pub type Token<S> = sequence.Token<S>
pub type Sequence<S: Owned + Copy> = sequence.Sequence<S>
pub type Unbalanced = sequence.Unbalanced
pub type Generation<S: Owned + Copy> = generation.Generation<S>
pub type Site<S: Owned + Copy> = generation.Site<S>
pub type TooLarge = draft.TooLarge

// What a rule does with a symbol.
pub type Rewrite<S: Owned + Copy> =
  | keep
  | replace(Sequence<S>)  // An empty sequence removes just this symbol.
  | cut  // Removes this symbol and the rest of its branch, with the side branches that grow there.
  | cut_after(Sequence<S>)  // Cuts in the same way, and leaves this sequence as the stump.

// A starting sequence, and every generation that has been grown from it.
pub type Growth<S: Owned + Copy> { history: List<Branching<S>>, pub readonly size_limit: Size }
  claim @history.size > 0
  claim every grown in @history { grown.tokens().size <= @size_limit }

// No generation, including the start, may have more than `size_limit` symbols and brackets.
pub fn Growth.new(take start: Sequence<S>, size_limit: Size) -> Growth<S> fails TooLarge {
  claim fails == (old start.tokens.size > size_limit)

  if start.tokens.size > size_limit { fail TooLarge { size_limit } }
  Growth { history: [Branching(start)], size_limit }
}

pub fn Growth.latest(self) -> Generation<S> { Generation.new(@history, @history.size - 1) }

// Returns a generation by its number, or none if it hasn't been grown. The start is number 0.
pub fn Growth.generation(self, number: Int) -> Generation<S>? {
  if 0 <= number < @history.size { Generation.new(@history, number) } else { none }
}

// Grows one generation, by asking `rules` what becomes of each symbol of the latest one, in order,
// apart from those that have been cut off. If the step is refused, or `rules` fails, nothing
// changes.
pub fn Growth.step<S: Owned + Copy, E>(edit self, rules: fn(Site<S>) -> Rewrite<S> fails E)
    fails E | TooLarge {
  claim if fails { identical(self, old self) }

  next = successor(@latest(), @size_limit, rules)
  @history.push(Branching(next))
}

fn successor<S: Owned + Copy, E>(
  current: Generation<S>,
  size_limit: Size,
  rules: fn(Site<S>) -> Rewrite<S> fails E,
) -> Sequence<S> {
  var next = Draft<S>.new(size_limit), index = 0
  while index < current.tokens().size {
    rewrite: Rewrite<S> = if current.site(index) is some(site) { rules(site) } else { :keep }
    match rewrite {
      :keep => next.add(current.tokens()[index])
      :replace(replacement) | :cut_after(replacement) => next.add_all(replacement)
      :cut => {}
    }

    index = if rewrite is :cut | :cut_after(_) { current.branch_end(index) } else { index + 1 }
  }

  next.finish()
}
