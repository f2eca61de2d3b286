import lsystem { Growth, Rewrite, Site }
import ./letters { grow, numbers, parse, start, toss }
import ./sampling { has_mean, is_share }

// Returns the numbers of the symbols that A and B become in one step.
fn numbers_after(a: Rewrite<Char>, b: Rewrite<Char>) -> List<(F64, Int?, F64)> {
  var growth = start("AB", seed: 5)
  _ = grow(edit growth, 1, site => if site.symbol == 'A' { a } else { b })
  growth.latest().sites().map(site => numbers(site))
}

test "a symbol's numbers follow its place in its parent's answer, and nothing else" {
  [c, d, e, b] = numbers_after(:replace(parse("C[D]E")), :keep) else panic("there are four")
  expect numbers_after(:replace(parse("[]XYZ")), :keep) == [c, d, e, b]
  expect numbers_after(:replace(parse("")), :keep) == [b]
  expect numbers_after(:cut_after(parse("s[t]")), :keep) == [c, d]

  [q, r] = numbers_after(:replace(parse("")), :replace(parse("QR"))) else panic("there are two")
  expect q == b and [b, c, d, e].all(other => r.0 != other.0 and r.1 != other.1 and r.2 != other.2)
}

test "the brackets of the start aren't counted" {
  plain = start("abc")
  branched = start(each("[]x[y[z]]", "[[x]y]z"))
  expect branched.latest().sites().map(site => numbers(site))
    == plain.latest().sites().map(site => numbers(site))
}

test "a start's empty branches change no symbol's numbers" {
  growth = start(each("ABC", "[]A[]BC"), seed: 1)
  expect growth.latest().sites().map(site => site.fraction(0))
    == [0.3548358023536631, 0.8376587912973218, 0.4845951662006055]
}

test "a rule, a neighbor's rule and later code all get the same numbers" (label: Int, seed: Int) {
  var growth = start("a[b]", seed: seed), noted = List<(F64, Int?, F64)>()
  growth.step(site => {
    noted.push(numbers(site, label))
    if site.toward_root() is some(below) { noted.push(numbers(below, label)) }
    :keep
  })

  growth.step(_ => :cut)
  [a, b] = (try growth.generation(0)).sites() else panic("the start has two symbols")
  expect noted == [numbers(a, label), numbers(b, label), numbers(a, label)]
}

test "a kept symbol has fresh luck in each generation" {
  var growth = start("X", seed: each(0, 1)), noted = List<F64>()
  for _ in 0..2000 {
    growth.step(site => {
      noted.push(site.fraction(7))
      :keep
    })
  }

  expect Set.of(noted.map(fraction => fraction.bits())).size == 2000
  for number, fraction in noted {
    expect growth.generation(number)?.site(0)?.fraction(7) == fraction
  }
}

const crowd_size = 100_000

fn crowd(seed: Int = 0) -> Growth<Char> { start("X".repeat(crowd_size), crowd_size, seed) }

// Numbers that are evenly spread from 0 to 1 have a variance of a twelfth.
fn has_even_mean(fractions: [F64]) -> Bool { has_mean(fractions, 0.5, variance: 1.0 / 12.0) }

test "fractions are evenly spread" {
  growth = crowd()
  fractions = growth.latest().sites().map(site => site.fraction(0))
  expect has_even_mean(fractions) and fractions.all(fraction => 0.0 <= fraction < 1.0)
  for tenth in 0..10 {
    count = fractions.count(fraction => (fraction * 10.0).floor() == F64(tenth))
    expect is_share(count, crowd_size, 0.1)
  }
}

test "whole numbers are evenly spread, and include both bounds" {
  growth = crowd()
  lowest = each(1, -3, Int.min_value(), Int.max_value() - 5)
  rolls = growth.latest().sites().map(site => site.whole_number(0, lowest, lowest + 5))
  for above in 0..6 {
    expect is_share(rolls.count(roll => roll == lowest + above), crowd_size, 1.0 / 6.0)
  }
}

test "whole numbers under one label lie equally far along their ranges" {
  growth = start("X".repeat(1000), seed: 1)
  for site in growth.latest().sites() {
    expect site.whole_number(0, 0, 9) == (try site.whole_number(0, 0, 999)) / 100
  }
}

test "a range may have one number, or none" (label: Int) {
  growth = start("X")
  site = try growth.latest().site(0)
  for only in [5, Int.min_value(), Int.max_value()] {
    expect site.whole_number(label, only, only) == only
  }

  expect site.whole_number(label, 6, 5) is none
  expect site.whole_number(label, Int.max_value(), Int.min_value()) is none
}

test "the widest ranges are evenly spread too" {
  growth = crowd()
  sites = growth.latest().sites()
  all = sites.filter_map(site => site.whole_number(0, Int.min_value(), Int.max_value()))
  expect is_share(all.count(number => number < 0), crowd_size, 0.5)
  expect is_share(all.count(number => number % 2 == 0), crowd_size, 0.5)

  // In this range, a remainder of 64 bits would favor the lowest third, and a product every third
  // number.
  most = sites.filter_map(site => site.whole_number(0, -(1 << 62), Int.max_value()))
  expect is_share(most.count(number => number < 0), crowd_size, 1.0 / 3.0)
  for rest in 0..3 {
    expect is_share(most.count(number => number.floor_mod(3) == rest), crowd_size, 1.0 / 3.0)
  }
}

test "the bell curve has its mean, its spread and its tails" {
  growth = crowd()
  values = growth.latest().sites().map(site => site.bell_curve(0))

  // The square of such a number has a mean of 1, and a variance of 2.
  expect has_mean(values, 0.0, variance: 1.0)
  expect has_mean(values.map(value => value * value), 1.0, variance: 2.0)

  // These shares of the curve lie within 1 of its middle, and beyond 3 on each side. A tail
  // has so few that four deviations would let it be off by more than a third.
  middle = 0.6827
  tail = 0.00135
  expect is_share(values.count(value => -1.0 < value < 1.0), crowd_size, middle)
  expect is_share(values.count(value => value > 3.0), crowd_size, tail, deviations: 3.5)
  expect is_share(values.count(value => value < -3.0), crowd_size, tail, deviations: 3.5)
}

test "the fractions of those that picked the first alternative are still even" {
  var growth = crowd()
  growth.step(toss)
  picked = growth.latest().sites().filter(site => site.symbol == 'a')
  expect is_share(picked.size, crowd_size, 0.5)
  expect has_even_mean(picked.filter_map(site => site.parent()?.fraction(0)))
  expect has_even_mean(picked.map(site => site.fraction(0)))
}

// Each of these is like the toss of a coin. The bell curve's sign and size come from different
// draws, and half of its numbers are within 0.6745 of 0.
fn coins(site: Site<Char>, label: Int) -> List<Bool> {
  bell = site.bell_curve(label)
  [site.fraction(label) < 0.5, site.whole_number(label, 0, 1) == 0, bell < 0.0, bell.abs() < 0.6745]
}

// Returns coins from a symbol, its two children, the next symbol, and two picks that are nested.
fn family_coins(seed: Int, count: Size) -> List<List<Bool>> {
  var growth = start("X".repeat(count + 1), 2 * count + 2, seed)
  _ = grow(edit growth, 1, _ => :one_of([
    (1.0, :one_of([(1.0, :replace(parse("AA"))), (1.0, :replace(parse("AB")))])),
    (1.0, :one_of([(1.0, :replace(parse("BA"))), (1.0, :replace(parse("BB")))])),
  ]))

  children = growth.latest().sites()
  parents = children.filter_map(child => child.parent())
  List.filled_by(count, at => {
    pair = children[2 * at..2 * at + 2]
    [-1, 0, 1, 1 << 62, Int.min_value()].flat_map(label => coins(parents[2 * at], label))
      + coins(parents[2 * at + 2], 0)
      + pair.flat_map(child => coins(child, 0))
      + pair.map(child => child.symbol == 'A')
  })
}

// Two unrelated coins agree half of the time. There are over 2,000 pairs, so this allows five
// standard deviations.
test "symbols, labels, kinds, seeds and picks are all unrelated" {
  var both = family_coins(seed: 0, count: 4000)
  for at, row in family_coins(seed: 1, count: 4000) { both[at].extend(row) }

  for first in 0..both[0].size {
    for second in 0..first {
      expect is_share(both.count(row => row[first] == row[second]), both.size, 0.5, deviations: 5.0)
    }
  }
}

test "every bit of a label matters" {
  growth = start("X")
  site = try growth.latest().site(0)
  var labels: List<Int> = [0, Int.min_value()]
  for bit in 0..63 { labels.push(1 << bit) }

  all = labels.map(label => numbers(site, label))
  expect Set.of(all.map(three => three.0.bits())).size == labels.size
  expect Set.of(all.map(three => three.1)).size == labels.size
  expect Set.of(all.map(three => three.2.bits())).size == labels.size
}
