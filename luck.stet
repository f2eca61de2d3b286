// Each symbol's own source of picks.
//
// Users keep the seeds that they like, and any change to this arithmetic gives those other plants.

import random { Rng }
import splitmix
import ./sequence { Token }

// A hash of the seed and a symbol's line of descent. It's made from the parent's, so using it takes
// the same time however long that line is.
pub type Luck { bits: u64 }

// A luck starts a SplitMix stream. Its children's lucks are at positions 1 and up, and each of its
// own uses has a position below 0, so none of them tells of another.
table Use | position: Int {
  picks   | -1
}

fn stream_at(start: u64, position: Int) -> u64 {
  splitmix.mix(start +% u64.wrap(position) *% splitmix.increment)
}

// The luck that the symbols of the start inherit, as if one parent had written them all.
pub fn Luck.of_seed(seed: Int) -> Luck { Luck { bits: splitmix.mix(u64.wrap(seed)) } }

// The luck of the symbol at this place among those that were written for this one.
pub fn Luck.child(self, place: Size) -> Luck { Luck { bits: stream_at(@bits, place + 1) } }

// Returns the draws that pick among alternatives, one for each level of nesting.
pub fn Luck.picks(self) -> Rng { random.new(stream_at(@bits, Use.picks.position)) }

// Returns a luck for each token, given its parent's index in `before`. The tokens of one parent
// stand together. A bracket's luck is never used, and it takes up no place.
pub fn inherit<S>(tokens: [Token<S>], parents: [Size], before: [Luck]) -> List<Luck> {
  var lucks = List<Luck>(), place = 0
  lucks.reserve(tokens.size)
  for index, token in tokens {
    if index > 0 and parents[index] != parents[index - 1] { place = 0 }
    lucks.push(before[parents[index]].child(place))
    if token is :symbol(_) { place += 1 }
  }

  lucks
}
