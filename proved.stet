// This file is only here for the proofs, and users can't import it. A function that takes a closure
// is proved for the closures that it's given, so these give it ones that could answer anything.

part harms, cut_harms

import ./cutting { only_the_limb_goes, spared, spared_lacks_the_limb }
import ./lsystem { BadWeights, Growth, NoSymbol, Rewrite, Sequence, Site, TooLarge, Unbalanced }
import ./paths { is_next_above, is_next_ahead, is_next_below, lies_below, stays_open }
import ./sequence { Token, depth, has_no_empty_branch }
import ./steps {
  Entry, Fate, are_right_fates, cannot_fit, has_child, have_answers_of, is_rightly_refused,
  is_cut_off, is_right_fate, overflow_is_final, overflows, pruned, pruning_adds_nothing,
  pruning_keeps_children, written,
}

pub data RuleFailed {}

// The rules give each symbol whatever answer the list has for it, and fail if it has none.
pub fn step_by_any_rules(edit growth: Growth<Int>, answers: [Rewrite<Int>?]) {
  claim growth.latest().tokens().size <= old growth.size_limit
  claim if fails { identical(growth, old growth) }

  growth.step(site => answers[site.index] else fail RuleFailed {})
}

// Whatever a step does, each earlier generation reads as it did, and has the same parents.
pub fn the_past_is_kept(
  edit growth: Growth<Int>,
  answers: [Rewrite<Int>],
  number: Int,
  index: Int,
) {
  claim growth.latest().number == (old growth).latest().number + if succeeds { 1 } else { 0 }
  claim if (old growth).generation(number) is some(was) {
    growth.generation(number) is some(now)
      and now.tokens() == was.tokens()
      and now.site(index)?.parent()?.index == was.site(index)?.parent()?.index
  }

  growth.step(site => answers[site.index])
}

// A step only panics if the rules do.
pub fn step_by_rules_that_return(edit growth: Growth<Int>, answers: [Rewrite<Int>]) {
  claim never panics
  claim terminates

  growth.step(site => if site.index < answers.size {
    answers[site.index]
  } else {
    fail RuleFailed {}
  })
}

pub fn build(symbols: [Int], take side: Sequence<Int>, take tokens: List<Token<Int>>) {
  claim never panics
  claim terminates

  _ = Sequence(symbols).then(symbols).branch(symbols).graft(copy side).join(side)
  _ = Sequence.from_tokens(tokens)
}

pub fn print(
  growth: Growth<Int>,
  unbalanced: Unbalanced,
  too_large: TooLarge,
  bad: BadWeights,
  no_symbol: NoSymbol,
) -> Text {
  claim never panics
  claim terminates

  "{growth.latest()} {unbalanced} {too_large} {bad} {no_symbol}"
}

pub fn start_and_read(start: Sequence<Int>, size_limit: Size, grown: Growth<Int>, number: Int) {
  claim never panics
  claim terminates

  _ = grown.latest().sites()
  _ = grown.generation(number)?.site(number)
  _ = grown.trial(number)
  _ = Growth.new(start, size_limit)
}

pub fn cut_anywhere(edit growth: Growth<Int>, index: Int) {
  claim never panics
  claim terminates

  growth.cut(index)
}

// Any set of symbols may be the wanted ones.
pub fn look_past_anything(site: Site<Int>, wanted: Set<Int>) {
  claim never panics
  claim terminates

  _ = site.toward_root_where(symbol => wanted.has(symbol))
  _ = site.toward_tips_where(symbol => wanted.has(symbol))
  _ = site.ahead_where(symbol => wanted.has(symbol))
}

pub fn look_around(site: Site<Int>) {
  claim never panics
  claim terminates

  _ = site.toward_root()
  _ = site.toward_tips()
  _ = site.ahead()
}

// Every symbol is traced to the start, through one symbol of each generation.
pub fn trace_back(site: Site<Int>) {
  claim never panics
  claim terminates

  _ = site.parent()
  _ = site.ancestors()
}

pub fn trace_forward(site: Site<Int>, number: Int) {
  claim never panics
  claim terminates

  _ = site.descendants(number)
}

pub fn ask_for_numbers(site: Site<Int>, label: Int, lowest: Int, highest: Int) {
  claim never panics
  claim terminates

  _ = site.fraction(label)
  _ = site.whole_number(label, lowest, highest)
  _ = site.bell_curve(label)
}

// The calls that take no closure look past nothing.
pub proof fn plain_context_is_nearest(site: Site<Int>, other: Size) {
  spec tokens = site.generation.tokens()

  claim (site.toward_root()?.index == other) == is_next_below(tokens, other, site.index, _ => true)
  claim site.toward_tips().any(tip => tip.index == other)
    == is_next_above(tokens, site.index, other, _ => true)
  claim (site.ahead()?.index == other) == is_next_ahead(tokens, site.index, other, _ => true)
}

// If a bracket between two symbols closes the branch that the first is in, neither is ever given as
// the other's context.
pub proof fn a_closed_branch_is_never_context(first: Site<Int>, second: Site<Int>, bracket: Int) {
  spec tokens = first.generation.tokens()

  require identical(first.generation, second.generation), first.index < bracket < second.index
  require tokens[bracket] is :close, depth(tokens, bracket) == depth(tokens, first.index)

  claim second.toward_root()?.index != first.index
  claim first.toward_tips().all(tip => tip.index != second.index)
  claim first.ahead()?.index != second.index
}

// The symbols toward a symbol's tips are exactly those that have it toward their root.
pub proof fn both_directions_agree(lower: Site<Int>, upper: Site<Int>) {
  require identical(lower.generation, upper.generation)
  claim (upper.toward_root()?.index == lower.index)
    == lower.toward_tips().any(tip => tip.index == upper.index)
}
