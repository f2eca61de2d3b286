// Each symbol's own source of picks and random numbers.
//
// Users keep the seeds that they like, and any change to this arithmetic gives those other plants.

import math { tau }
import random { Rng }
import splitmix
import ./generation { are_in_order }
import ./sequence { Token }

// A hash of the seed and a symbol's line of descent. It's made from the parent's, so using it takes
// the same time however long that line is.
pub type Luck { bits: u64 }

// A luck starts a SplitMix stream. Its children's lucks are at positions 1 and up, and each of its
// own uses has a position below 0, so none of them tells of another.
table Use      | position: Int {
  picks        | -1
  fraction     | -2
  whole_number | -3
  bell_curve   | -4
}

fn stream_at(start: u64, position: Int) -> u64 {
  splitmix.mix(start +% u64.wrap(position) *% splitmix.increment)
}

// `mix` leaves 0 as it is, and the children of that luck would be the lucks of the seeds that are
// multiples of `splitmix.increment`. This number was drawn at random, since people might also
// spread their seeds from a well-known one.
const bits_of_seed_zero: u64 = 0xdef7_3935_c0a5_e8f0

// The luck that the symbols of the start inherit, as if one parent had written them all.
pub fn Luck.of_seed(seed: Int) -> Luck {
  Luck { bits: if seed == 0 { bits_of_seed_zero } else { splitmix.mix(u64.wrap(seed)) } }
}

// The luck of the symbol at this place among those that were written for this one.
pub fn Luck.child(self, place: Size) -> Luck { Luck { bits: stream_at(@bits, place + 1) } }

// Returns the draws that pick among alternatives, one for each level of nesting.
pub fn Luck.picks(self) -> Rng { random.new(stream_at(@bits, Use.picks.position)) }

// `random.stream` won't do, since it may repeat for labels that are 2^62 apart.
fn Luck.draws(self, use: Use, label: Int) -> Rng {
  random.new(stream_at(stream_at(@bits, use.position), label))
}

pub fn Luck.fraction(self, label: Int) -> F64 {
  var rng = @draws(:fraction, label)
  rng.float()
}

// `Rng.between` won't do, since it refuses the widest ranges.
pub fn Luck.whole_number(self, label: Int, lowest: Int, highest: Int) -> Int? {
  if lowest > highest { return none }

  var rng = @draws(:whole_number, label)
  high = rng.next()

  // Only the range of all the Ints has too many to count in 64 bits.
  count = u64.of(i128(highest) - lowest + 1) else return Int(i128(lowest) + high)
  Int(i128(lowest) + share_of(count, high, low: rng.next()))
}

// Multiplies `count` by a fraction of 128 bits, and rounds down. With only 64, some numbers of a
// wide range would come twice as often as others.
fn share_of(count: u64, high: u64, low: u64) -> u64 {
  claim result < count or count == 0

  carries = (high *% count).checked_add(low.mul_high(count)) is none
  high.mul_high(count) + if carries { 1 } else { 0 }
}

// `Rng.normal` won't do, since it promises neither a finite number nor the same one in every
// release.
pub fn Luck.bell_curve(self, label: Int) -> F64 {
  var rng = @draws(:bell_curve, label)
  box_muller(rng.float(), rng.float())
}

// Turns two fractions into a number from the bell curve. The first is under 1, so the logarithm is
// finite.
fn box_muller(first: F64, second: F64) -> F64 {
  (-2.0 * (1.0 - first).ln()).sqrt() * (tau * second).cos()
}

// Returns a luck for each token, given its parent's index in `before`. The tokens of one parent
// stand together. A bracket's luck is never used, and it takes up no place.
pub fn inherit<S>(tokens: [Token<S>], parents: [Size], before: [Luck]) -> List<Luck> {
  proved require parents.size == tokens.size, are_in_order(parents, before.size)

  spec places = places_among(tokens, parents)

  claim result.size == tokens.size and are_inherited(result, parents, places, before)

  var lucks = List<Luck>(), place = 0
  lucks.reserve(tokens.size)
  for index, token in tokens {
    // The lucks so far are right, and `place` counts the symbols of the latest parent.
    invariant lucks.size == index and are_inherited(lucks, parents, places, before)
    invariant place
      == if index == 0 { 0 } else { children_before(tokens, parents, parents[index - 1], index) }

    if index > 0 and parents[index] != parents[index - 1] { place = 0 }
    lucks.push(before[parents[index]].child(place))
    if token is :symbol(_) { place += 1 }
  }

  lucks
}

// How many of the tokens before `end` are symbols that have this parent.
pub spec fn children_before<S>(tokens: [Token<S>], parents: [Size], parent: Int, end: Int) -> Int {
  claim 0 <= result <= max(end, 0)
  claim result == 0 or any index, other in parents { index < end and other == parent }
  decreases end

  if end <= 0 { return 0 }
  children_before(tokens, parents, parent, end - 1)
    + if tokens.get(end - 1) is some(:symbol(_)) and parents.get(end - 1) == parent { 1 } else { 0 }
}

// For each token, how many symbols before it have the same parent.
pub spec fn places_among<S>(tokens: [Token<S>], parents: [Size]) -> [Int] {
  range_list(0, parents.size).map(index => children_before(tokens, parents, parents[index], index))
}

// Whether each token's luck comes from just its parent's, and its place among that one's symbols.
pub spec fn are_inherited(lucks: [Luck], parents: [Size], places: [Int], before: [Luck]) -> Bool {
  lucks.size <= parents.size and places.size == parents.size and every index, luck in lucks {
    spec parent = parents[index]
    parent < before.size
      and Size.of(places[index]) is some(place)
      and luck == before[parent].child(place)
  }
}
