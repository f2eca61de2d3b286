// Makes each call that a user can, with any arguments. A function that takes a closure is proved
// for the closures that it's given, so these give it ones that could answer anything.

part of proved

pub data RuleFailed {}

// The rules give each symbol whatever answer the list has for it, and fail if it has none.
pub fn step_by_any_rules(edit growth: Growth<Int>, answers: [Rewrite<Int>?]) {
  claim growth.latest().tokens().size <= old growth.size_limit
  claim if fails { identical(growth, old growth) }

  growth.step(site => answers[site.index] else fail RuleFailed {})
}

// A step only panics if the rules do.
pub fn step_by_rules_that_return(edit growth: Growth<Int>, answers: [Rewrite<Int>]) {
  claim never panics
  claim terminates

  growth.step(site => if site.index < answers.size {
    answers[site.index]
  } else {
    fail RuleFailed {}
  })
}

pub fn build(symbols: [Int], take side: Sequence<Int>, take tokens: List<Token<Int>>) {
  claim never panics
  claim terminates

  _ = Sequence(symbols).then(symbols).branch(symbols).graft(copy side).join(side)
  _ = Sequence.from_tokens(tokens)
}

pub fn print(
  growth: Growth<Int>,
  unbalanced: Unbalanced,
  too_large: TooLarge,
  bad: BadWeights,
  no_symbol: NoSymbol,
) -> Text {
  claim never panics
  claim terminates

  "{growth.latest()} {unbalanced} {too_large} {bad} {no_symbol}"
}

pub fn start_and_read(start: Sequence<Int>, size_limit: Size, grown: Growth<Int>, number: Int) {
  claim never panics
  claim terminates

  _ = grown.latest().sites()
  _ = grown.generation(number)?.site(number)
  _ = grown.trial(number)
  _ = Growth.new(start, size_limit)
}

pub fn cut_anywhere(edit growth: Growth<Int>, index: Int) {
  claim never panics
  claim terminates

  growth.cut(index)
}

// Any set of symbols may be the wanted ones.
pub fn look_past_anything(site: Site<Int>, wanted: Set<Int>) {
  claim never panics
  claim terminates

  _ = site.toward_root_where(symbol => wanted.has(symbol))
  _ = site.toward_tips_where(symbol => wanted.has(symbol))
  _ = site.ahead_where(symbol => wanted.has(symbol))
}

pub fn look_around(site: Site<Int>) {
  claim never panics
  claim terminates

  _ = site.toward_root()
  _ = site.toward_tips()
  _ = site.ahead()
}

// Every symbol is traced to the start, through one symbol of each generation.
pub fn trace_back(site: Site<Int>) {
  claim never panics
  claim terminates

  _ = site.parent()
  _ = site.ancestors()
}

pub fn trace_forward(site: Site<Int>, number: Int) {
  claim never panics
  claim terminates

  _ = site.descendants(number)
}

pub fn ask_for_numbers(site: Site<Int>, label: Int, lowest: Int, highest: Int) {
  claim never panics
  claim terminates

  _ = site.fraction(label)
  _ = site.whole_number(label, lowest, highest)
  _ = site.bell_curve(label)
}
