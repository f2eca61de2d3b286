import lsystem { Growth, Rewrite, Sequence, Site, TooLarge }
import ./letters { grow, parse, replacing, spell, start }

fn algae(site: Site<Char>) -> Rewrite<Char> {
  :replace(parse(if site.symbol == 'A' { "AB" } else { "A" }))
}

test "every symbol is replaced at once, as in Lindenmayer's algae" {
  var growth = start("A")
  expect grow(edit growth, 5, algae) == ["AB", "ABA", "ABAAB", "ABAABABA", "ABAABABAABAAB"]
}

test "symbols are replaced inside their branches" {
  var growth = start("X")
  expect grow(edit growth, 2, site => replacing(site, 'X', "F[X]X")) == ["F[X]X", "F[F[X]X]F[X]X"]
}

// The proofs of what a step writes don't cover rules that change something as they go.
test "rules that count are asked once about each symbol, in order" {
  var growth = Growth.new(Sequence<Int>([0]).branch([0, 0]).then([0]), size_limit: 6), asked = 0
  growth.step(_ => {
    asked += 1
    :one_of([(1.0, :replace(Sequence([asked])))])
  })

  expect "{growth.latest()}" == "1 [ 2 3 ] 4"
}

test "an empty sequence stays empty" {
  var growth = start("AA")
  expect grow(edit growth, 2, site => replacing(site, 'A', "")) == ["", ""]
}

type Cell = a(Int, Int) | b(Int) | c

// This is equation 1.7 in The Algorithmic Beauty of Plants.
fn parametric(site: Site<Cell>) -> Rewrite<Cell> {
  match site.symbol {
    :a(x, y) if y <= 3 => :replace(Sequence([:a(x * 2, x + y)]))
    :a(x, y) => :replace(Sequence([:b(x), :a(x / y, 0)]))
    :b(x) if x < 1 => :replace(Sequence([:c]))
    :b(x) => :replace(Sequence([:b(x - 1)]))
    :c => :keep
  }
}

test "rules have conditions on parameters" {
  var growth = Growth.new(Sequence<Cell>([:b(2), :a(4, 4)]), size_limit: 10)
  for expected in ["b(1) b(4) a(1, 0)", "b(0) b(3) a(2, 1)", "c b(2) a(4, 3)", "c b(1) a(8, 7)"] {
    growth.step(parametric)
    expect "{growth.latest()}" == expected
  }
}

test "each generation can be read later" {
  var growth = start("A")
  _ = grow(edit growth, 2, algae)
  expect growth.latest().number == 2
  expect growth.generation(0).map(spell) == "A" and growth.generation(1).map(spell) == "AB"
  expect growth.generation(each(-1, 3)) is none
}

test "only a symbol has a site" {
  growth = start("A[B]")
  expect growth.latest().sites().map(site => (site.index, site.symbol)) == [(0, 'A'), (2, 'B')]
  expect growth.latest().site(each(-1, 1, 3, 4)) is none
}

test "a generation may be as large as the limit, counting its brackets, and no larger" {
  var exact = start("[A]", size_limit: 6), short = start("[A]", size_limit: 5)
  expect grow(edit exact, 1, site => replacing(site, 'A', "B[C]")) == ["[B[C]]"]
  expect short.step(site => replacing(site, 'A', "B[C]")) fails TooLarge { size_limit: 5 }
  expect Growth.new(parse("[A]"), size_limit: 2) fails TooLarge { size_limit: 2 }
  expect "{TooLarge { size_limit: 2 }}".ends_with("than its size_limit of 2")
}

test "a refused step leaves the growth intact, and it can go on by other rules" {
  var growth = start("ABA", size_limit: 4)
  expect growth.step(algae) fails TooLarge { .. }
  expect growth.latest().number == 0 and spell(growth.latest()) == "ABA"
  expect grow(edit growth, 1, site => replacing(site, 'B', "CC")) == ["ACCA"]
}

test "a step stops as soon as it's over the limit" {
  var growth = start("A".repeat(100), size_limit: 100), asked = 0
  expect growth.step(site => {
    asked += 1
    replacing(site, 'A', "B".repeat(50))
  }) fails TooLarge { .. }

  expect asked == 3
}

data Frost {}

test "a rule's own failure reaches the caller, and changes nothing" {
  var growth = start("AB")
  expect growth.step(site => if site.symbol == 'B' {
    fail Frost {}
  } else {
    algae(site)
  }) fails Frost {}

  expect growth.latest().number == 0 and spell(growth.latest()) == "AB"
}

test "a refusal of a growth inside a rule reaches the caller, with that growth's limit" {
  var growth = start("AB", size_limit: 1000)
  expect growth.step(site => {
    var organ = start("{site.symbol}", size_limit: 1)
    organ.step(algae)
    :replace(organ.latest().sequence())
  }) fails TooLarge { size_limit: 1 }

  expect growth.latest().number == 0 and spell(growth.latest()) == "AB"
}
