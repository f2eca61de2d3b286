// A seed always grows the same thing, and no other seed does.

import lsystem { Growth, Rewrite, TooLarge }
import splitmix
import ./letters { grow, numbers, parse, replacing, start, toss }

fn tosses(seed: Int) -> List<Text> {
  var growth = start("X".repeat(64), seed: seed)
  grow(edit growth, 2, toss)
}

test "a seed repeats its growth, and each seed and each step has its own luck" {
  seed = each(0, 1, -1, Int.min_value())
  expect tosses(seed) == tosses(seed)
  expect tosses(seed)[0] != tosses(seed)[1]
  expect not tosses(seed + 1).any(text => tosses(seed).has(text))
}

test "every bit of the seed matters" {
  var seeds: List<Int> = [0, Int.min_value()]
  for bit in 0..63 { seeds.push(1 << bit) }

  expect Set.of(seeds.flat_map(tosses)).size == 2 * seeds.size
}

test "a refused step doesn't change what's picked later" {
  var growth = start("X".repeat(64), size_limit: 64, seed: 7)
  expect growth.step(_ => :one_of([(1.0, :replace(parse("XX")))])) fails TooLarge { .. }
  expect grow(edit growth, 2, toss) == tosses(7)
}

test "neither the limit, a refused step nor asking for numbers changes what grows" {
  seed = each(0..5)
  var tight = start("AB", 3, seed)
  var roomy = start("AB", 1000, seed)
  var asking = start("AB", 1000, seed)
  expect tight.step(site => :replace(parse("{site.symbol}".repeat(2)))) fails TooLarge { .. }

  texts = grow(edit tight, 20, toss)
  expect grow(edit roomy, 20, toss) == texts
  expect texts == grow(edit asking, 20, site => {
    _ = numbers(site)
    toss(site)
  })
}

// There are 2^64 ways for a generation to fall, so no two would match by chance.
test "the luck never repeats in a long growth, or in one with a nearby seed" {
  var seen = Set<Text>()
  for seed in 0..3 {
    var growth = start("X".repeat(64), seed: seed)
    seen.extend(grow(edit growth, 300, toss))
  }

  expect seen.size == 3 * 300
}

// Returns a fraction for each symbol of a row, in the start and after each of three steps that keep
// them all.
fn fractions_of_row(count: Size, seed: Int) -> List<u64> {
  var growth = start("X".repeat(count), seed: seed), all = List<u64>()
  for number in 0..=3 {
    if number > 0 { _ = grow(edit growth, 1, _ => :keep) }
    all.append(growth.latest().sites().map(site => site.fraction(0).bits()))
  }

  all
}

test "seeds that are multiples of the golden ratio repeat no fraction" {
  seeds = List.filled_by(201, at => (at - 100) *% Int.wrap(splitmix.increment))
  expect Set.of(seeds.flat_map(seed => fractions_of_row(100, seed))).size == 80_400
}

// Returns the seeds around 0 that people get by counting in strides, with or without scrambling.
fn spread_seeds(stride: Int) -> List<Int> {
  strides = [stride, 1, 1 << 32, 0x9e37_79b9, 6364136223846793005, Int.wrap(splitmix.increment)]
  counted = strides.flat_map(each_stride => List.filled_by(17, at => (at - 8) *% each_stride))
  Set.of(counted + counted.map(seed => Int.wrap(splitmix.mix(u64.wrap(seed))))).keys()
}

test "no symbol repeats another's luck, in any generation, however the seeds are spread" (
  stride: Int,
) {
  fractions = spread_seeds(stride).flat_map(seed => fractions_of_row(4, seed))
  expect Set.of(fractions).size == fractions.size
}

// Users keep the seeds that they like. The answers in the rest of this file were recorded, so if
// one fails, a change here or in Stet has given every such seed another plant.

test "a seed grows what it grew in earlier versions" {
  letters = Rewrite<Char>.one_of(List.filled_by(4, at => {
    (F64(at + 1), :replace(parse("abcd"[at..=at])))
  }))

  var growth = start("X".repeat(24), seed: 2027)
  expect grow(edit growth, 2, _ => :one_of([(1.0, :keep), (3.0, letters)]))
    == ["bcddddbXddXbccdXXXdccccX", "bcdcbcacdbXbbcdaddccdddX"]
}

// A logarithm's last digit may change.
test "a seed gives the numbers that it gave in earlier versions" {
  var growth = start("aX", seed: 2027)
  growth.step(site => replacing(site, 'X', "b[c]"))
  site = try growth.latest().site(3)
  expect (site.fraction(-3), site.whole_number(-3, 1, 1_000_000), site.bell_curve(-3).to_fixed(12))
    == (0.24503779124620806, 527, "0.201859810810")
}

// Returns a hash of what a seed picks and of its whole numbers and fractions, over three steps.
fn fingerprint(seed: Int) -> u64 {
  var growth = start("X[X]X", seed: seed), hash = u64(0)
  _ = grow(edit growth, 3, site => {
    (fraction, whole, _) = numbers(site)
    hash = splitmix.mix(hash ^ fraction.bits() ^ u64.wrap(whole else panic("the range is wide")))
    :one_of([(1.0, :keep), (1.0, :replace(parse("X[X]")))])
  })

  hash
}

test "every seed but 0 gives what it gave in earlier versions" {
  seeds = spread_seeds(Int.max_value()).filter(seed => seed != 0) + [Int.min_value()]
  var hash = u64(0)
  for seed in seeds { hash = splitmix.mix(hash ^ fingerprint(seed)) }
  expect hash == 13135446143477023335

  growth = start("ABC", seed: -7046029254386353131)
  expect growth.latest().site(0)?.fraction(0) == 0.6183679705141332
}

test "seed 0, which is the default, gives what was recorded for it" {
  expect fingerprint(0) == 4511812863182969504
  expect Growth.new(parse("X"), size_limit: 1).seed == 0
}
