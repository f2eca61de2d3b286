import lsystem { BadWeights, Growth, Rewrite, Sequence, Site, TooLarge }
import ./letters { grow, parse, spell, start, toss }
import ./sampling { is_share }

// Replaces a symbol with the position of the weight that's picked.
fn numbered(weights: [F64]) -> Rewrite<Int> {
  :one_of(List.filled_by(weights.size, at => (weights[at], :replace(Sequence<Int>([at])))))
}

const blank = -1  // This symbol is no weight's position.

fn blanks(count: Size) -> Growth<Int> {
  Growth.new(Sequence(List<Int>.filled(count, blank)), size_limit: count) catch e { panic("{e}") }
}

// Returns what `count` blanks become, if each is given this answer.
fn sample(answer: Rewrite<Int>, count: Size) -> List<Int> {
  var growth = blanks(count)
  growth.step(_ => answer) catch e { panic("{e}") }
  expect growth.latest().sites().size == count
  growth.latest().sites().map(site => site.symbol)
}

fn picks(weights: [F64], count: Size) -> List<Int> { sample(numbered(weights), count) }

// Whether a symbol makes up about this share of a sample.
fn has_share(symbols: [Int], symbol: Int, share: F64) -> Bool {
  is_share(symbols.count(other => other == symbol), symbols.size, share)
}

test "alternatives are picked in proportion to their weights" {
  scale = each(1.0, 1e-200, 1e200)
  picked = picks([scale, 0.0, 3.0 * scale, 6.0 * scale], 10_000)
  expect has_share(picked, 0, 0.1) and has_share(picked, 2, 0.3) and has_share(picked, 3, 0.6)
  expect not picked.has(1)
}

test "each of many alternatives gets its share" {
  weights = List.filled_by(each(5, 9, 20), at => F64(1 + at % 7))
  picked = picks(weights, 10_000)
  for at, weight in weights { expect has_share(picked, at, weight / weights.sum()) }
}

test "the only alternative with any weight is picked, wherever it stands in a long list" {
  size = each(1, 2, 5, 300, 70_000)
  at = each(0, size / 2, size - 1)
  expect picks(List.filled_by(size, other => if other == at { 0.5 } else { 0.0 }), 2) == [at, at]
}

test "a rare alternative is neither lost nor rounded up" {
  expect has_share(picks([0.999, 0.001], 50_000), 1, 0.001)
}

test "equal weights get equal shares, even if they're the smallest that there are" {
  expect has_share(picks([5e-324, 5e-324], 10_000), 0, 0.5)
}

// Halving and doubling these weights is exact, so their proportions are the same at every scale,
// from the smallest float to where the total is nearly infinite.
test "only the proportions of the weights matter, and not their scale" (parts: [u8; 4]) {
  weights = parts.map(part => F64(part)) + [1.0]
  expected = picks(weights, 50)
  for least in [5e-324, 1.0 / 2.0.powi(30), 2.0.powi(950)] {
    for doublings in 0..64 by 3 {
      scale = least * 2.0.powi(doublings)
      expect picks(weights.map(weight => weight * scale), 50) == expected
    }
  }
}

test "one symbol's pick says nothing about a later one's" {
  picked = picks([1.0, 1.0], 10_000)
  for distance in 1..=300 {
    pairs = picked.size - distance
    var alike = 0
    for at in 0..pairs {
      if picked[at] == picked[at + distance] { alike += 1 }
    }

    expect is_share(alike, pairs, 0.5)
  }
}

test "an alternative can have alternatives of its own" {
  picked = sample(:one_of([(1.0, :keep), (1.0, numbered([1.0, 4.0]))]), 10_000)
  expect has_share(picked, blank, 0.5) and has_share(picked, 0, 0.1) and has_share(picked, 1, 0.4)
}

test "each level of nesting is picked independently" {
  var nested = Rewrite<Int>.replace(Sequence<Int>([6]))
  for level in reverse 0..6 {
    nested = :one_of([(1.0, :replace(Sequence<Int>([level]))), (1.0, nested)])
  }

  stops = sample(nested, 20_000)
  for level in 0..6 { expect has_share(stops, level, 0.5.powi(level + 1)) }
}

test "alternatives may nest deeply" {
  var nested = numbered([0.0, 1.0])
  for _ in 0..200 { nested = :one_of([(0.0, :cut), (1.0, nested)]) }
  expect sample(nested, 1) == [1]
}

test "an alternative can be a cut" {
  var growth = start("[Xy]".repeat(10_000), size_limit: 40_000)
  [text] = grow(edit growth, 1, site => {
    if site.symbol == 'X' { :one_of([(1.0, :cut), (3.0, :keep)]) } else { :keep }
  }) else panic("one step gives one text")

  expect text == "[Xy]".repeat(text.count("X")) and is_share(text.count("X"), 10_000, 0.75)
}

test "only the alternatives that are picked count toward the limit" {
  seed = each(0..5)
  answer = Rewrite<Char>.one_of([(1.0, :keep), (1.0, :replace(parse("a[b]")))])
  var roomy = start("X".repeat(64), seed: seed)
  text = grow(edit roomy, 1, _ => answer)[0]

  var exact = start("X".repeat(64), text.size, seed)
  var short = start("X".repeat(64), text.size - 1, seed)
  expect grow(edit exact, 1, _ => answer) == [text]
  expect short.step(_ => answer) fails TooLarge { .. }
}

test "what becomes of one limb doesn't change the picks of another" {
  limb = "X".repeat(64)
  var growth = start("a[{limb}]{limb}"), pruned = start("a[{limb}]{limb}")
  growth.step(_ => :keep)

  cuts: List<Rewrite<Char>> = [:cut, :cut_after(parse("s[t]")), :replace(parse(""))]
  cut = cuts[each(0..cuts.size)]
  pruned.step(site => if site.index == 2 { cut } else { :keep })

  expect grow(edit pruned, 3, toss).map(text => copy text.last_bytes(64))
    == grow(edit growth, 3, toss).map(text => copy text.last_bytes(64))
}

test "weights that can't be picked from are refused, and nothing changes" {
  largest = F64.max_value()
  cases: List<List<F64>> = [
    [],
    [0.0, 0.0],
    [2.0, -1.0],
    [1.0, F64.nan()],
    [1.0, F64.infinity()],
    [largest, largest],
  ]

  for weights in cases {
    var growth = start("a[X]")
    expect growth.step(site => if site.symbol == 'X' {
      :one_of(weights.map(weight => (weight, :replace(parse("b")))))
    } else {
      :keep
    }) fails BadWeights { index: 2, .. }

    expect growth.latest().number == 0 and spell(growth.latest()) == "a[X]"
  }

  expect "{BadWeights { index: 2, weights: [2.0, -1.0] }}".starts_with("the weights [2, -1] for")
}

// Returns the index and the weights that a step is refused for. They're text, so that NaN compares.
fn refusal(rewrite: Rewrite<Int>) -> Text {
  var growth = blanks(3)
  growth.step(site => if site.index == 1 { rewrite } else { :keep }) catch BadWeights(bad) {
    return "{bad.index}: {bad.weights}"
  }

  "none"
}

test "a refusal has all the weights, wherever the bad one stands" {
  size = each(1, 2, 5, 300)
  var weights = List.filled_by(size, at => F64(at + 1))
  weights[each(0, size / 2, size - 1)] = each(-1e-300, F64.nan(), F64.infinity(), -F64.infinity())
  expect refusal(numbered(weights)) == "1: {weights}"
}

test "only a list that has to be picked from is refused" {
  bad = numbered([0.0, 0.0])
  expect refusal(:one_of([(0.0, :keep), (1.0, bad)])) == "1: [0, 0]"
  expect refusal(:one_of([(1.0, :keep), (0.0, bad)])) == "none"
}

test "odd weights that can be picked from aren't refused" {
  expect picks([-0.0, each(5e-324, 1.0, F64.max_value()), 0.0], 100).all(pick => pick == 1)
}

// A outgrows a limit of 2, and any other symbol has nothing to pick.
fn doomed(site: Site<Char>) -> Rewrite<Char> {
  if site.symbol == 'A' { :replace(parse("XYZ")) } else { :one_of([(0.0, :keep)]) }
}

test "a step that's too large and has bad weights is refused for the one that it meets first" {
  var large_first = start("AB", size_limit: 2), bad_first = start("BA", size_limit: 2)
  expect large_first.step(doomed) fails TooLarge { size_limit: 2 }
  expect bad_first.step(doomed) fails BadWeights(bad) and bad.index == 0 and bad.weights == [0.0]
  expect large_first.latest().number == 0 and spell(large_first.latest()) == "AB"
  expect bad_first.latest().number == 0 and spell(bad_first.latest()) == "BA"
}
