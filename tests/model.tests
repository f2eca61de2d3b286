// Compares the package with a slow model, which works on real trees and calls none of its code.

import lsystem { Growth, NoSymbol, Rewrite, Site, TooLarge }
import ./letters { grow, numbers, parse, spell, start }

// A symbol knows its index in the text.
type Node = symbol(Int, Char) | branch(List<Node>)

// Reads an axis, up to its closing bracket or the end of the text.
fn read_axis(text: Str, edit at: Int) -> List<Node> {
  var axis = List<Node>()
  while at < text.size {
    letter = Char(text[at])
    at += 1
    if letter == ']' { break }
    axis.push(
      if letter == '[' { :branch(read_axis(text, edit at)) } else { :symbol(at - 1, letter) }
    )
  }

  axis
}

fn tree(text: Str) -> List<Node> {
  var at = 0
  read_axis(text, edit at)
}

// Every balanced text of exactly this size that's made of a, b and brackets.
fn all_texts(size: Int) -> List<Text> {
  if size == 0 { return [""] }

  var texts = all_texts(size - 1).flat_map(rest => ["a" + rest, "b" + rest].list())
  for inner_size in 0..size - 1 {
    for inner in all_texts(inner_size) {
      for rest in all_texts(size - 2 - inner_size) { texts.push("[{inner}]{rest}") }
    }
  }

  texts
}

data Context { index: Int, below: Int?, above: List<Int>, ahead: Int? }

// Returns the context of each symbol on an axis or its branches, if only `wanted` letters count.
fn contexts(axis: [Node], base: Int?, wanted: Str) -> List<Context> {
  var all = List<Context>(), below = base
  for at, node in axis {
    match node {
      :branch(side) => all.append(contexts(side, below, wanted))
      :symbol(index, _) => {
        rest = axis[at + 1..]
        ahead = rest.filter_map(next => wanted_index(next, wanted)).first()
        all.push(Context { index, below, above: lowest(rest, wanted), ahead })
        if wanted_index(node, wanted) is not none { below = index }
      }
    }
  }

  all
}

fn wanted_index(node: Node, wanted: Str) -> Int? {
  if node is :symbol(index, letter) and wanted.contains("{letter}") { index } else { none }
}

// The first wanted symbol on each way up an axis.
fn lowest(axis: [Node], wanted: Str) -> List<Int> {
  [first, ..] = axis else return []
  if wanted_index(first, wanted) is some(index) { return [index] }
  if first is :branch(side) { return lowest(side, wanted) + lowest(axis[1..], wanted) }
  lowest(axis[1..], wanted)
}

fn contexts_in(growth: Growth<Char>) -> List<Context> {
  growth.latest().sites().map(site => Context {
    index: site.index,
    below: site.toward_root()?.index,
    above: site.toward_tips().map(tip => Int(tip.index)),
    ahead: site.ahead()?.index,
  })
}

test "context agrees with the model on every small tree" {
  for text in all_texts(each(0..=8)) {
    growth = start(text)
    sites = growth.latest().sites()
    model = tree(as_start(text))
    expect contexts(model, none, "ab") == contexts_in(growth)
    expect contexts(model, none, "a") == sites.map(site => Context {
      index: site.index,
      below: site.toward_root_where(letter => letter == 'a')?.index,
      above: site.toward_tips_where(letter => letter == 'a').map(tip => Int(tip.index)),
      ahead: site.ahead_where(letter => letter == 'a')?.index,
    })
  }
}

// A stump or a replacement is written in `text`. Without one, the symbol stays or goes.
table Fate | text: Str? | cuts: Bool {
  keep     | none       | false
  erase    | ""         | false
  double   | "ab"       | false
  fork     | "[a][b]"   | false
  nest     | "b[[a]]"   | false
  hollow   | "[[]]"     | false
  cut      | none       | true
  stump    | "b[a]"     | true
}

fn fate_at(fates: [Fate], index: Int) -> Fate {
  if fates.is_empty() { :keep } else { fates[index % fates.size] }
}

// Gives each symbol of a replacement the index of its parent.
fn stamped(axis: [Node], parent: Int) -> List<Node> {
  axis.map(node => match node {
    :symbol(_, letter) => :symbol(parent, letter)
    :branch(side) => :branch(stamped(side, parent))
  })
}

fn rewritten(axis: [Node], fates: [Fate]) -> List<Node> {
  var next = List<Node>()
  for node in axis {
    match node {
      :branch(side) => next.push(:branch(rewritten(side, fates)))
      :symbol(index, _) => {
        fate = fate_at(fates, index)
        if fate is :keep { next.push(node) }
        if fate.text is some(text) { next.append(stamped(tree(text), index)) }
        if fate.cuts { break }
      }
    }
  }

  next
}

// Writes a tree without its empty branches, and lists the indexes that its symbols hold.
fn written(axis: [Node], edit indexes: List<Int>) -> Text {
  var text = ""
  for node in axis {
    match node {
      :symbol(index, letter) => {
        text.push_char(letter)
        indexes.push(index)
      }
      :branch(side) => {
        inner = written(side, edit indexes)
        if not inner.is_empty() { text.add("[{inner}]") }
      }
    }
  }

  text
}

// Returns what's left of a text when it's given to a growth.
fn as_start(text: Str) -> Text {
  var indexes = List<Int>()
  written(tree(text), edit indexes)
}

test "a start loses its empty branches, and fits exactly if what's left does" {
  for text in all_texts(each(0..=8)) {
    left = as_start(text)
    expect spell(Growth.new(parse(text), left.size).latest()) == left
    if left.size > 0 {
      expect Growth.new(parse(text), left.size - 1) fails TooLarge { .. }
    }
  }
}

fn rewrite_for(fate: Fate) -> Rewrite<Char> {
  text = fate.text else return if fate.cuts { :cut } else { :keep }
  if fate.cuts { :cut_after(parse(text)) } else { :replace(parse(text)) }
}

fn check_steps(first: Str, size_limit: Size, steps: [List<Fate>]) {
  var growth = start(first, size_limit), texts: List<Text> = [as_start(first)]
  for fates in steps {
    var parents = List<Int>()
    next = written(rewritten(tree(texts[texts.size - 1]), fates), edit parents)
    if next.size > size_limit {
      expect growth.step(site => rewrite_for(fate_at(fates, site.index))) fails TooLarge { .. }
    } else {
      growth.step(site => rewrite_for(fate_at(fates, site.index)))
      expect growth.latest().sites().map(site => site.parent()?.index else -1) == parents
      texts.push(next)
    }

    expect growth.latest().number == texts.size - 1
    for number, text in texts { expect growth.generation(number).map(spell) == text }
  }
}

test "a step agrees with the model on every small tree, with every pair of fates" {
  fates: List<Fate> = [each(Fate.all), :keep, each(Fate.all)]
  for size in 0..=5 {
    for text in all_texts(size) { check_steps(text, size_limit: 8, steps: [fates]) }
  }
}

test "many steps agree with the model" (spare: u8, steps: List<List<Fate>>) {
  first = "a[b[a]b][[a]b]ab[a]"
  check_steps(first, first.size + spare, steps)
}

// A symbol's line of descent: its first ancestor's place among the symbols of the start, and then
// the place in each parent's answer.
type Line = List<Int>

// Returns the lines of the symbols that have these parents, given the index and line of each
// parent.
fn next_lines(parents: [Int], before: Map<Int, Line>) -> List<Line> {
  List.filled_by(parents.size, at => {
    line = before.get(parents[at]) else panic("a parent is a symbol")
    line + [parents[..at].count(parent => parent == parents[at])]
  })
}

fn by_index(text: Str, lines: [Line]) -> Map<Int, Line> {
  var indexes = List<Int>()
  _ = written(tree(text), edit indexes)
  Map.of_pairs(List.filled_by(lines.size, at => (indexes[at], copy lines[at])))
}

// Takes the steps that fit. Returns the model's line for each symbol of each generation, by index.
fn grow_lines(edit growth: Growth<Char>, steps: [List<Fate>]) -> List<Map<Int, Line>> {
  var text = spell(growth.latest())
  count = text.count("a") + text.count("b")
  var lines: List<Map<Int, Line>> = [by_index(text, List<Line>.filled_by(count, place => [place]))]
  for fates in steps { step_both(edit growth, edit text, edit lines, fates) }

  lines
}

// Takes a step, if it fits, in both the growth and the model.
fn step_both(
  edit growth: Growth<Char>,
  edit text: Text,
  edit lines: List<Map<Int, Line>>,
  fates: [Fate],
) {
  var parents = List<Int>()
  next = written(rewritten(tree(text), fates), edit parents)
  if next.size > growth.size_limit { return }

  growth.step(site => rewrite_for(fate_at(fates, site.index)))
  lines.push(by_index(next, next_lines(parents, lines[lines.size - 1])))
  text = next
}

fn check_descendants(first: Str, steps: [List<Fate>]) {
  var growth = start(first, size_limit: 40)
  lines = grow_lines(edit growth, steps)
  expect_descendants(growth, lines)
}

// A symbol's descendants are those whose lines begin with its own.
fn expect_descendants(growth: Growth<Char>, lines: [Map<Int, Line>]) {
  for own, symbols in lines {
    for index, line in symbols {
      site = growth.generation(own)?.site(index) else panic("the model has a symbol there")
      for number in own..lines.size {
        found = site.descendants(number) else panic("that generation has been grown")
        expect found.all(descendant => descendant.generation.number == number)
        expect found.map(descendant => Int(descendant.index))
          == lines[number].filter_map((at, later) => if later[..=own] == line { at } else { none })
      }
    }
  }
}

test "descendants agree with the model on every small tree, with every pair of fates" {
  fates: List<Fate> = [each(Fate.all), :keep, each(Fate.all)]
  for size in 0..=4 {
    for text in all_texts(size) { check_descendants(text, [fates, fates]) }
  }
}

test "descendants agree with the model after many steps" (steps: [List<Fate>; 6]) {
  check_descendants("a[b[a]b][][[a]b]ab[a]", steps)
}

// Returns the numbers at the end of a line, in a growth that has no branches and no other family.
fn numbers_of_line(line: [Int], seed: Int) -> (F64, Int?, F64) {
  var growth = start("x".repeat(line[0]) + "y", seed: seed)
  for place in line[1..] {
    answer = parse("x".repeat(place) + "y")
    _ = grow(edit growth, 1, site => :replace(if site.symbol == 'y' { answer } else { parse("") }))
  }

  numbers(growth.latest().sites().last() else panic("the line ends in y"))
}

test "each line of descent has its own numbers, wherever it grows" (
  steps: [List<Fate>; 4],
  seed: Int,
) {
  var growth = start("a[b[a]b][][[a]b]ab[a]", 40, seed), seen = Set<u64>()
  for number, symbols in grow_lines(edit growth, steps) {
    for index, line in symbols {
      site = growth.generation(number)?.site(index) else panic("the model has a symbol there")
      expect numbers(site) == numbers_of_line(line, seed)
      expect not seen.has(site.fraction(0).bits())
      seen.add(site.fraction(0).bits())
    }
  }
}

// Returns the fate that this seed picks for each token. A twin growth finds that out, with
// alternatives that cut in the same places, and write their own number.
fn picked_fates(text: Str, choices: [Fate], seed: Int) -> List<Fate> {
  var twin = start(text, seed: seed), fates = List.filled(text.size, Fate.keep)
  twin.step(_ => :one_of(choices.map(fate => {
    number = parse("{Int(fate)}")
    (1.0, if fate.cuts { :cut_after(number) } else { :replace(number) })
  })))

  for site in twin.latest().sites() {
    parent = site.parent() else panic("the twin has grown")
    fates[parent.index] = Fate.all[site.symbol.to_digit(10) else panic("the twin writes digits")]
  }

  fates
}

// The proofs say neither which alternatives are picked, nor anything about rules that count.
test "alternatives agree with the model, and fit exactly if their picks do" (
  others: List<Fate>,
  seed: Int,
) {
  first = "a[b[a]b][[a]b]ab[a]"
  choices = others + [Fate.nest]
  var parents = List<Int>(), asked = 0
  next = written(rewritten(tree(first), picked_fates(first, choices, seed)), edit parents)
  answer = Rewrite<Char>.one_of(choices.map(fate => (1.0, rewrite_for(fate))))

  var exact = start(first, max(first.size, next.size), seed)
  exact.step(_ => {
    asked += 1
    answer
  })

  expect spell(exact.latest()) == next and 1 <= asked <= first.count("a") + first.count("b")
  expect exact.latest().sites().map(site => site.parent()?.index else -1) == parents
  if next.size > first.size {
    var short = start(first, next.size - 1, seed)
    expect short.step(_ => answer) fails TooLarge { .. }
  }
}

// Returns an axis without the symbol at `index`, or what follows that in its branch.
fn without_limb(axis: [Node], index: Int) -> List<Node> {
  end = axis.find_where(node => node is :symbol(at, _) and at == index) else axis.size
  axis[..end].map(node => if node is :branch(side) {
    :branch(without_limb(side, index))
  } else {
    node
  })
}

// Cuts both the growth and the model. Each symbol that's left keeps its line.
fn cut_both(edit growth: Growth<Char>, edit text: Text, edit symbols: Map<Int, Line>, index: Int) {
  if not symbols.has(index) {
    expect growth.cut(index) fails NoSymbol { .. }
    return
  }

  growth.cut(index)
  var left = List<Int>()
  text = written(without_limb(tree(text), index), edit left)
  symbols = by_index(text, left.map(at => copy symbols[at]))
}

type Position = Int where -1 <= it <= 30
type Action = step(List<Fate>) | cut(Position)

fn check_actions(first: Str, actions: [Action], seed: Int) {
  var growth = start(first, 40, seed), text = as_start(first), lines = grow_lines(edit growth, [])
  var texts: List<Text> = [text]
  for action in actions {
    match action {
      :step(fates) => step_both(edit growth, edit text, edit lines, fates)
      :cut(index) => cut_both(edit growth, edit text, edit lines[lines.size - 1], index)
    }

    texts.truncate(lines.size - 1)
    texts.push(text)
    expect growth.latest().number == lines.size - 1
    for number, was in texts { expect growth.generation(number).map(spell) == was }
    expect contexts(tree(text), none, "ab") == contexts_in(growth)
  }

  expect_descendants(growth, lines)
  for number, symbols in lines {
    for index, line in symbols {
      site = growth.generation(number)?.site(index) else panic("the model has a symbol there")
      expect numbers(site) == numbers_of_line(line, seed)
      expect site.parent().map(parent => copy lines[number - 1][parent.index])
        == if number == 0 { none } else { copy line[..number] }
    }
  }
}

test "a cut agrees with the model at every position of every small tree, and of its successor" {
  fates: List<Fate> = [:double, :keep, :nest]
  for text in all_texts(each(0..=5)) {
    for index in -1..=text.size { check_actions(text, [:cut(index), :step(fates)], seed: 1) }
    for index in -1..=2 * text.size { check_actions(text, [:step(fates), :cut(index)], seed: 1) }
  }
}

test "cuts among steps agree with the model" (actions: [Action; 8], seed: Int) {
  check_actions("a[b[a]b][][[a]b]ab[a]", actions, seed)
}

test "a cut leaves what a step leaves that cuts there and keeps the rest, on every small tree" {
  for text in all_texts(each(0..=7)) {
    for site in start(text).latest().sites() {
      var cut = start(text), stepped = start(text)
      cut.cut(site.index)
      stepped.step(other => if other.index == site.index { :cut } else { :keep })
      expect cut.latest().tokens() == stepped.latest().tokens()
    }
  }
}
