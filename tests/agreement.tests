// Compares the package with the slow model in model.tests.

import lsystem { Generation, Growth, NoSymbol, Rewrite, Site, TooLarge }
import ./letters { grow, numbers, parse, spell, start }
import ./model { Context, Fate, Model, Plant, fate_at }

type Position = Int where -1 <= it <= 30
type Action = step(List<Fate>) | cut(Position)

// A growth and its model, after the same actions.
data Pair { growth: Growth<Char>, model: Model }

// Takes each action in both a growth and its model. They have to refuse the same ones, and to have
// the same generations, parents and context all along.
fn play(first: Str, actions: [Action], size_limit: Size = 40, seed: Int = 0) -> Pair {
  var growth = start(first, size_limit, seed), model = Model(first, size_limit)
  expect_same(growth, model)
  for action in actions {
    match action {
      :step(fates) => if model.step(fates) {
        growth.step(site => rule(site, fates))
      } else {
        expect growth.step(site => rule(site, fates)) fails TooLarge { .. }
      }
      :cut(index) => if model.cut(index) {
        growth.cut(index)
      } else {
        expect growth.cut(index) fails NoSymbol { .. }
      }
    }

    expect_same(growth, model)
  }

  Pair { growth, model }
}

fn as_steps(steps: [List<Fate>]) -> List<Action> { steps.map(fates => Action.step(fates)) }

fn rule(site: Site<Char>, fates: [Fate]) -> Rewrite<Char> {
  rewrite_for(fate_at(fates, site.index))
}

fn rewrite_for(fate: Fate) -> Rewrite<Char> {
  text = fate.text else return if fate.cuts { :cut } else { :keep }
  if fate.cuts { :cut_after(parse(text)) } else { :replace(parse(text)) }
}

fn expect_same(growth: Growth<Char>, model: Model) {
  expect growth.latest().number == model.generations.size - 1
  for number, plant in model.generations {
    generation = growth.generation(number) else panic("the model has that generation")
    expect spell(generation) == plant.text
    expect generation.sites().map(site => site.parent().map(parent => Int(parent.index)))
      == plant.symbols.map((_, descent) => descent.parent)
  }

  expect model.latest().contexts("ab") == growth.latest().sites().map(site => Context {
    index: site.index,
    below: site.toward_root()?.index,
    above: site.toward_tips().map(tip => Int(tip.index)),
    ahead: site.ahead()?.index,
  })
}

// The next two checks are too slow to make after every action.

fn Pair.expect_descendants(self) {
  for own, plant in @model.generations {
    for index, descent in plant.symbols {
      for number in own..@model.generations.size {
        found = @site(own, index).descendants(number) else panic("that generation has been grown")
        expect found.all(descendant => descendant.generation.number == number)
        expect found.map(descendant => Int(descendant.index))
          == @model.generations[number].descendants_of(descent)
      }
    }
  }
}

// Each symbol has the numbers of its line of descent, and no two have the same.
fn Pair.expect_numbers(self) {
  var seen = Set<u64>()
  for number, plant in @model.generations {
    for index, descent in plant.symbols {
      site = @site(number, index)
      expect numbers(site) == numbers_of_line(descent.line, @growth.seed)
      expect not seen.has(site.fraction(0).bits())
      seen.add(site.fraction(0).bits())
    }
  }
}

fn Pair.site(self, number: Int, index: Int) -> Site<Char> {
  @growth.generation(number)?.site(index) else panic("the model has a symbol there")
}

// Returns the numbers at the end of a line, in a growth that has no branches and no other family.
fn numbers_of_line(line: [Int], seed: Int) -> (F64, Int?, F64) {
  var growth = start("x".repeat(line[0]) + "y", seed: seed)
  for place in line[1..] {
    answer = parse("x".repeat(place) + "y")
    _ = grow(edit growth, 1, site => :replace(if site.symbol == 'y' { answer } else { parse("") }))
  }

  numbers(growth.latest().sites().last() else panic("the line ends in y"))
}

// Every balanced text of exactly this size that's made of a, b and brackets.
fn all_texts(size: Int) -> List<Text> {
  if size == 0 { return [""] }

  var texts = all_texts(size - 1).flat_map(rest => ["a" + rest, "b" + rest].list())
  for inner_size in 0..size - 1 {
    for inner in all_texts(inner_size) {
      for rest in all_texts(size - 2 - inner_size) { texts.push("[{inner}]{rest}") }
    }
  }

  texts
}

const bush = "a[b[a]b][[a]b]ab[a]"
const bush_with_empty_branch = "a[b[a]b][][[a]b]ab[a]"

test "context agrees with the model on every small tree" {
  for text in all_texts(each(0..=8)) {
    // `play` has compared the calls that look past nothing.
    Pair { growth, model } = play(text, [])
    expect model.latest().contexts("a") == growth.latest().sites().map(site => Context {
      index: site.index,
      below: site.toward_root_where(letter => letter == 'a')?.index,
      above: site.toward_tips_where(letter => letter == 'a').map(tip => Int(tip.index)),
      ahead: site.ahead_where(letter => letter == 'a')?.index,
    })
  }
}

test "a start loses its empty branches, and fits exactly if what's left does" {
  for text in all_texts(each(0..=8)) {
    size = Model(text, text.size).latest().text.size
    _ = play(text, [], size_limit: size)
    if size > 0 {
      expect Growth.new(parse(text), size - 1) fails TooLarge { .. }
    }
  }
}

test "a step agrees with the model on every small tree, with every pair of fates" {
  step = Action.step([each(Fate.all), :keep, each(Fate.all)])
  for size in 0..=5 {
    for text in all_texts(size) { _ = play(text, [step], size_limit: 8) }
  }
}

test "many steps agree with the model" (spare: u8, steps: List<List<Fate>>) {
  _ = play(bush, as_steps(steps), size_limit: bush.size + spare)
}

test "descendants agree with the model on every small tree, with every pair of fates" {
  step = Action.step([each(Fate.all), :keep, each(Fate.all)])
  for size in 0..=4 {
    for text in all_texts(size) { play(text, [step, step]).expect_descendants() }
  }
}

test "descendants agree with the model after many steps" (steps: [List<Fate>; 6]) {
  play(bush_with_empty_branch, as_steps(steps)).expect_descendants()
}

test "each line of descent has its own numbers, wherever it grows" (
  steps: [List<Fate>; 4],
  seed: Int,
) {
  play(bush_with_empty_branch, as_steps(steps), seed: seed).expect_numbers()
}

// Returns the fate that this seed picks for each token. A twin growth finds that out, with
// alternatives that cut in the same places, and write their own number.
fn picked_fates(text: Str, choices: [Fate], seed: Int) -> List<Fate> {
  var twin = start(text, seed: seed), fates = List.filled(text.size, Fate.keep)
  twin.step(_ => :one_of(choices.map(fate => {
    number = parse("{Int(fate)}")
    (1.0, if fate.cuts { :cut_after(number) } else { :replace(number) })
  })))

  for site in twin.latest().sites() {
    parent = site.parent() else panic("the twin has grown")
    fates[parent.index] = Fate.all[site.symbol.to_digit(10) else panic("the twin writes digits")]
  }

  fates
}

// The proofs say neither which alternatives are picked, nor anything about rules that count.
test "alternatives agree with the model, and fit exactly if their picks do" (
  others: List<Fate>,
  seed: Int,
) {
  choices = others + [Fate.nest]
  answer = Rewrite<Char>.one_of(choices.map(fate => (1.0, rewrite_for(fate))))
  var model = Model(bush, size_limit: 1000)
  expect model.step(picked_fates(bush, choices, seed))

  size = model.latest().text.size
  var exact = start(bush, max(bush.size, size), seed), asked = 0
  exact.step(_ => {
    asked += 1
    answer
  })

  expect_same(exact, model)
  expect 1 <= asked <= model.generations[0].symbols.size
  if size > bush.size {
    var short = start(bush, size - 1, seed)
    expect short.step(_ => answer) fails TooLarge { .. }
  }
}

test "a cut agrees with the model at every position of every small tree, and of its successor" {
  step = Action.step([:double, :keep, :nest])
  for text in all_texts(each(0..=5)) {
    var pairs = List<Pair>()
    for index in -1..=text.size { pairs.push(play(text, [:cut(index), step], seed: 1)) }
    for index in -1..=2 * text.size { pairs.push(play(text, [step, :cut(index)], seed: 1)) }
    for pair in pairs {
      pair.expect_descendants()
      pair.expect_numbers()
    }
  }
}

test "cuts among steps agree with the model" (actions: [Action; 8], seed: Int) {
  pair = play(bush_with_empty_branch, actions, seed: seed)
  pair.expect_descendants()
  pair.expect_numbers()
}

test "a cut leaves what a step leaves that cuts there and keeps the rest, on every small tree" {
  for text in all_texts(each(0..=7)) {
    for site in start(text).latest().sites() {
      var cut = start(text), stepped = start(text)
      cut.cut(site.index)
      stepped.step(other => if other.index == site.index { :cut } else { :keep })
      expect cut.latest().tokens() == stepped.latest().tokens()
    }
  }
}
