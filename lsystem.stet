// Grows bracketed sequences of your own symbols by parallel rewriting.

pub module

import ./cutting { cut_keeps_the_lineage, is_cut }
import ./draft { Draft }
import ./generation { Stage, has_fresh_places, has_lucks_of, is_lineage, one_more_stage }
import ./luck { Luck }
import ./rewriting
import ./sequence
import ./steps {
  cannot_fit, is_successor, is_rightly_refused, without_empty_branches, dropping_keeps_one_parent,
  spells_out, stamped,
}

pub type Token<S> = sequence.Token<S>
pub type Sequence<S: Owned + Copy> = sequence.Sequence<S>
pub type Unbalanced = sequence.Unbalanced
pub type Generation<S: Owned + Copy> = generation.Generation<S>
pub type Site<S: Owned + Copy> = generation.Site<S>
pub type Rewrite<S: Owned + Copy> = rewriting.Rewrite<S>
pub type TooLarge = draft.TooLarge
pub type BadWeights = rewriting.BadWeights
pub type NoSymbol = cutting.NoSymbol

// A starting sequence, and every generation that has been grown from it.
pub type Growth<S: Owned + Copy> {
  history: List<Stage<S>>,
  pub readonly size_limit: Size,
  pub readonly seed: Int,
}
  claim @history.size > 0
  claim every stage in @history { stage.branching.tokens().size <= @size_limit }
  claim is_lineage(@history)
  claim has_lucks_of(@history, @seed)

// The start loses its empty branches, as every later generation does. No generation may then have
// more than `size_limit` symbols and brackets. The seed and a symbol's line of descent decide its
// luck, by which alternatives are picked.
pub fn Growth.new(start: Sequence<S>, size_limit: Size, seed: Int = 0) -> Growth<S> fails TooLarge {
  spec left = without_empty_branches(stamped(start.tokens, 0))

  claim fails == (left.size > size_limit)
  claim if succeeds { result.size_limit == size_limit and result.seed == seed }
  claim if succeeds {
    result.latest().number == 0
      and spells_out(left, result.latest().tokens(), result.history[0].parents)
  }

  claim if succeeds { has_fresh_places(result.history[0]) }

  // The start is like one answer, to a parent whose luck is the seed's.
  var first = Draft<S>.new(size_limit)
  first.add_all(start, parent: 0)

  // Users' programs prove this again, and the lemma keeps that short.
  proof dropping_keeps_one_parent(stamped(start.tokens, 0), 0)

  Growth { history: [first.finish([Luck.of_seed(seed)])], size_limit, seed }
}

pub fn Growth.latest(self) -> Generation<S> {
  claim result.number == @history.size - 1

  Generation.new(@history, @history.size - 1)
}

// Returns a generation by its number, or none if it hasn't been grown. The start is number 0.
pub fn Growth.generation(self, number: Int) -> Generation<S>? {
  claim (result is not none) == (0 <= number <= @latest().number)
  claim if result is some(found) {
    found.number == number and identical(found.sequence(), @history[number].branching.sequence)
  }

  if 0 <= number < @history.size { Generation.new(@history, number) } else { none }
}

// Returns a separate growth, as this one last stood while generation `number` was its latest, or
// none if that hasn't been grown. The generations up to that one are copied, with any cuts made in
// them, which takes time and memory in proportion to all their symbols and brackets.
pub fn Growth.trial(self, number: Int) -> Growth<S>? {
  claim (result is not none) == (0 <= number <= @latest().number)
  claim if result is some(trial) {
    identical(trial.history, @history[..=number])
      and trial.size_limit == @size_limit
      and trial.seed == @seed
  }

  if not (0 <= number < @history.size) { return none }

  Growth { history: copy @history[..=number], size_limit: @size_limit, seed: @seed }
}

// Grows one generation, by asking `rules` what becomes of each symbol of the latest one, in order,
// apart from those that have been cut off. If the step is refused, or `rules` fails, nothing
// changes.
pub fn Growth.step<S: Owned + Copy, E>(edit self, rules: fn(Site<S>) -> Rewrite<S> fails E)
    fails E | TooLarge | BadWeights {
  claim if fails { identical(self, old self) }
  claim @size_limit == old @size_limit and @seed == old @seed

  // A step adds one generation, and leaves the earlier ones as they were.
  claim if succeeds {
    @history.size == old @history.size + 1
      and identical(@history[..@history.size - 1], old @history)
  }

  // The new generation is what the rules write, and a step is only refused for the reason given.
  claim if succeeds {
    is_successor((old self).latest(), rules, @history[@history.size - 1])
  }

  claim if succeeds { has_fresh_places(@history[@history.size - 1]) }
  claim if fails TooLarge(_) { cannot_fit(@latest(), rules, @size_limit) }
  claim if fails BadWeights(bad) { is_rightly_refused(@latest(), rules, bad) }

  next = rewriting.successor(@latest(), @size_limit, rules)

  // This is only here to make the proof quicker.
  proof one_more_stage(@history, next, @seed)
  @history.push(next)
}

// Removes the symbol at `index` of the latest generation, and the rest of its branch, without
// taking a step. A branch that's left without symbols loses its brackets, and positions after the
// cut close up. Each symbol that's left keeps its parent and its luck. If there's no symbol at
// `index`, nothing changes.
pub fn Growth.cut(edit self, index: Int) fails NoSymbol {
  spec last = old @history.size - 1

  claim fails == ((old self).latest().site(index) is none)
  claim if fails NoSymbol(refusal) { refusal.index == index and identical(self, old self) }
  claim @size_limit == old @size_limit and @seed == old @seed

  // A cut adds no generation, and leaves the earlier ones as they were.
  claim @history.size == old @history.size and identical(@history[..last], (old @history)[..last])
  claim if succeeds { is_cut((old self).latest(), index, @history[last]) }

  rest = cutting.cut(@latest(), index)

  // This is only here to make the proof quicker.
  proof cut_keeps_the_lineage(@history, index, rest, @seed)
  @history[@history.size - 1] = rest
}
