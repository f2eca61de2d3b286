// Cuts between steps. Those that rules make are in pruning.tests.

import lsystem { Growth, NoSymbol, Rewrite, Sequence, Site, TooLarge }
import ./letters { descendants, grow, numbers, parse, replacing, spell, start }

// Returns a growth after one step that keeps everything.
fn kept(text: Str) -> Growth<Char> {
  var growth = start(text)
  _ = grow(edit growth, 1, _ => :keep)
  growth
}

test "a cut prunes the latest generation, and adds none" {
  (index, left) = each((3, "A[B]D"), (2, "AD"), (5, "A[BC]"), (0, ""))
  var growth = kept("A[BC]D")
  growth.cut(index)
  expect spell(growth.latest()) == left and growth.generation(1).map(spell) == left
  expect growth.latest().number == 1 and growth.generation(2) is none
  expect growth.generation(0).map(spell) == "A[BC]D"
}

test "a generation that's cut to nothing can be stepped" {
  var growth = kept("A[BC]D")
  growth.cut(0)
  expect grow(edit growth, 1, _ => :keep) == [""] and growth.latest().number == 2
}

test "positions close up, and parents and context follow" {
  var growth = kept("A[[B]][C[D]E]F")
  growth.cut(3)
  expect spell(growth.latest()) == "A[C[D]E]F"
  growth.cut(4)
  expect spell(growth.latest()) == "A[CE]F"

  last = try growth.latest().site(5)
  parent = try last.parent()
  expect last.symbol == 'F' and parent.index == 13 and parent.generation.number == 0
  expect (try growth.latest().site(0)).toward_tips().map(tip => tip.symbol) == ['C', 'F']
}

test "a cut at a bracket or outside the generation is refused" {
  var growth = start("A[B]C")
  for index in [1, 3, -1, 5, Int.min_value(), Int.max_value()] {
    expect growth.cut(index) fails NoSymbol(refusal) and refusal.index == index
    expect spell(growth.latest()) == "A[B]C" and growth.latest().number == 0
  }

  growth.cut(4)
  expect growth.generation(0).map(spell) == "A[B]" and growth.latest().number == 0
  expect growth.cut(4) fails NoSymbol { index: 4 }
}

expect "{NoSymbol { index: -1 }}" == "the latest generation has no symbol at index -1 to cut"

test "a cut in the start counts positions without the empty branches that were given" {
  var growth = start("[]A[B][[]]C[]")
  expect growth.cut(each(1, 10)) fails NoSymbol { .. }
  expect spell(growth.latest()) == "A[B]C"
  growth.cut(2)
  expect spell(growth.latest()) == "AC"
  expect growth.latest().sites().all(site => site.parent() is none)
}

test "positions that were noted in the start can be cut from the highest down" {
  given = parse("S[]ABCD")
  var growth = Growth.new(given, size_limit: 1000)
  noted = growth.latest().sites().filter(site => site.symbol is 'A' | 'D').map(site => site.index)
  growth.cut(noted[1])
  expect spell(growth.latest()) == "SABC"
  growth.cut(noted[0])
  expect spell(growth.latest()) == "S"
  expect noted == [1, 4] and "{given}" == "S [ ] A B C D"
}

test "brackets that are given as symbols stay symbols, and make no branch" {
  var growth = Growth.new(Sequence("F[+F]G".char_list()), size_limit: 6)
  expect "{growth.latest()}" == "F [ + F ] G" and growth.latest().sites().size == 6
  expect growth.latest().site(5)?.toward_root()?.symbol == ']'
  growth.cut(3)
  expect "{growth.latest()}" == "F [ +"

  // Nor are they ever an empty branch.
  expect Growth.new(Sequence(['[', ']']), size_limit: 2).latest().sites().size == 2
}

fn lengthen(site: Site<Char>) -> Rewrite<Char> { replacing(site, 'B', "DE") }

test "what's removed is nobody's descendant" {
  var growth = start("A[B]C")
  expect grow(edit growth, 1, lengthen) == ["A[DE]C"]
  growth.cut(3)
  expect spell(growth.latest()) == "A[D]C"
  expect descendants(growth, own: 0, index: 2, number: 1) == [2]
  growth.cut(2)
  expect spell(growth.latest()) == "AC"
  expect descendants(growth, own: 0, index: 2, number: 1) == []
  expect descendants(growth, own: 0, index: 4, number: 1) == [1]
}

test "a trial has a cut only if it's taken afterward, from that generation or a later one" {
  var growth = start("A[B]C")
  growth.step(lengthen)
  before = try growth.trial(1)
  growth.cut(3)
  growth.cut(2)
  expect spell(before.latest()) == "A[DE]C"
  expect spell((try growth.trial(1)).latest()) == "AC"

  var earlier = try growth.trial(0)
  expect grow(edit earlier, 1, lengthen) == ["A[DE]C"]
  earlier.cut(2)
  expect spell(earlier.latest()) == "AC"

  growth.step(lengthen)
  expect (try growth.trial(each(1, 2))).generation(1).map(spell) == "AC"
}

test "cutting a trial leaves the original alone" {
  original = kept("A[B]C")
  var trial = try original.trial(each(0, 1))
  trial.cut(2)
  expect spell(trial.latest()) == "AC"
  expect original.generation(each(0, 1)).map(spell) == "A[B]C"
}

// B flowers once the symbol that it stands on has nothing ahead of it.
fn wake(site: Site<Char>) -> Rewrite<Char> {
  if site.toward_root()?.ahead() is none { replacing(site, 'B', "F") } else { :keep }
}

test "the next step's rules don't see what was cut" {
  var growth = start("S[B]A")
  expect grow(edit growth, 1, wake) == ["S[B]A"]
  growth.cut(4)
  expect grow(edit growth, 1, wake) == ["S[F]"] and growth.latest().number == 2
}

fn double(site: Site<Char>) -> Rewrite<Char> { :replace(parse("{site.symbol}{site.symbol}")) }

test "a cut makes room under the limit" {
  var growth = start("ABC", size_limit: 4)
  expect growth.step(double) fails TooLarge { size_limit: 4 }
  growth.cut(2)
  expect grow(edit growth, 1, double) == ["AABB"] and growth.latest().number == 1
}

test "a symbol keeps its luck when one that was written before it is cut" (seed: Int) {
  var original = start(each("A[B]C", "X"), seed: seed)
  if spell(original.latest()) == "X" { original.step(site => replacing(site, 'X', "A[B]C")) }

  var trial = copy original
  trial.cut(2)
  expect numbers(try trial.latest().site(1)) == numbers(try original.latest().site(4))

  // So do its children.
  original.step(double)
  trial.step(double)
  expect numbers(try trial.latest().site(3)) == numbers(try original.latest().site(7))
}

// Returns a growth whose start has lost an empty branch, and then B by a cut.
fn cut_start() -> Growth<Char> {
  var growth = start("[]A[B]C", size_limit: 5, seed: 1)
  growth.cut(2)
  growth
}

fn fractions(growth: Growth<Char>) -> List<F64> {
  growth.latest().sites().map(site => site.fraction(0))
}

test "a cut start keeps its luck and has no parents, and a new growth from it begins new lines" {
  growth = cut_start()
  expect spell(growth.latest()) == "AC"
  expect growth.latest().sites().all(site => site.parent() is none)
  expect fractions(growth) == [0.3548358023536631, 0.4845951662006055]

  fresh = Growth.new(growth.latest().sequence(), size_limit: 5, seed: 1)
  expect fractions(fresh) == [0.3548358023536631, 0.8376587912973218]
}

test "parents go by what a cut left of the start, and a new growth forgets them" {
  var growth = cut_start()
  expect grow(edit growth, 1, double) == ["AACC"] and growth.latest().number == 1
  expect growth.latest().sites().map(site => site.parent()?.index else -1) == [0, 0, 1, 1]

  fresh = Growth.new(growth.latest().sequence(), size_limit: 5, seed: 1)
  expect spell(fresh.latest()) == "AACC" and fresh.latest().number == 0
  expect fresh.latest().sites().all(site => site.ancestors().is_empty())
}

test "a trial of a cut start can be cut again, and the original keeps its descendants" {
  var original = cut_start()
  original.step(double)
  var trial = try original.trial(0)
  trial.cut(1)
  expect spell(trial.latest()) == "A" and fractions(trial) == [0.3548358023536631]
  expect (try trial.latest().site(0)).parent() is none

  spared = try original.generation(0)?.site(1)
  expect spared.symbol == 'C'
  expect descendants(original, own: 0, index: 1, number: 1) == [2, 3]
}
