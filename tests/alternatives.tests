import lsystem { BadWeights, Rewrite, Site, TooLarge }
import ./letters { grow, parse, spell, start }

// Replaces a symbol with a, b, c and so on, one for each weight.
fn weighted(weights: [F64]) -> Rewrite<Char> {
  :one_of(List.filled_by(weights.size, at => (weights[at], :replace(parse("abcd"[at..at + 1])))))
}

// Returns what 10,000 symbols become.
fn sample(rewrite: Rewrite<Char>) -> Text {
  var growth = start("X".repeat(10_000), size_limit: 10_000)
  grow(edit growth, 1, _ => rewrite)[0]
}

// A count's standard deviation is at most 50, so this allows four of them.
fn is_about(count: Int, expected: Int) -> Bool { (count - expected).abs() <= 200 }

test "alternatives are picked in proportion to their weights" {
  scale = each(1.0, 1e-200, 1e200)
  text = sample(weighted([scale, 0.0, 3.0 * scale, 6.0 * scale]))
  expect is_about(text.count("a"), 1000) and is_about(text.count("c"), 3000)
  expect is_about(text.count("d"), 6000) and text.count("b") == 0
}

test "an alternative can have alternatives of its own" {
  text = sample(:one_of([(1.0, :keep), (1.0, weighted([1.0, 4.0]))]))
  expect is_about(text.count("X"), 5000) and is_about(text.count("a"), 1000)
  expect is_about(text.count("b"), 4000)
}

test "an alternative can be a cut" {
  var growth = start("[Xy]".repeat(10_000), size_limit: 40_000)
  [text] = grow(edit growth, 1, site => {
    if site.symbol == 'X' { :one_of([(1.0, :cut), (3.0, :keep)]) } else { :keep }
  }) else panic("one step gives one text")

  expect text == "[Xy]".repeat(text.count("X")) and is_about(text.count("X"), 7500)
}

fn toss(_site: Site<Char>) -> Rewrite<Char> { weighted([1.0, 1.0]) }

fn tosses(seed: Int) -> List<Text> {
  var growth = start("X".repeat(64), seed: seed)
  grow(edit growth, 2, toss)
}

test "a seed repeats its growth, and each seed and each step has its own luck" {
  seed = each(0, 1, -1, Int.min_value())
  expect tosses(seed) == tosses(seed)
  expect tosses(seed)[0] != tosses(seed)[1]
  expect not tosses(seed + 1).any(text => tosses(seed).has(text))
}

test "a refused step doesn't change what's picked later" {
  var growth = start("X".repeat(64), size_limit: 64, seed: 7)
  expect growth.step(_ => :one_of([(1.0, :replace(parse("XX")))])) fails TooLarge { .. }
  expect grow(edit growth, 2, toss) == tosses(7)
}

test "weights that can't be picked from are refused, and nothing changes" {
  largest = F64.max_value()
  cases: List<List<F64>> = [
    [],
    [0.0, 0.0],
    [2.0, -1.0],
    [1.0, F64.nan()],
    [1.0, F64.infinity()],
    [largest, largest],
  ]

  for weights in cases {
    var growth = start("a[X]")
    expect growth.step(site => if site.symbol == 'X' {
      weighted(weights)
    } else {
      :keep
    }) fails BadWeights { index: 2, .. }

    expect growth.latest().number == 0 and spell(growth.latest()) == "a[X]"
  }

  expect "{BadWeights { index: 2, weights: [2.0, -1.0] }}".starts_with("the weights [2, -1] for")
}
