import lsystem { Generation, Growth, Rewrite, Site }
import ./letters { descendants, grow, parse, replacing, start }

// Returns each symbol with the index of its parent, as in "a<0 b<2".
fn parents(generation: Generation<Char>) -> Text {
  generation.sites()
    .map(site => {
      "{site.symbol}<{site.parent().map(parent => "{parent.index}") else "-"}"
    })
    .join(" ")
}

test "the start has no parents" {
  growth = start("a[b]")
  expect parents(growth.latest()) == "a<- b<-"
  expect growth.latest().sites()[0].ancestors().is_empty()
}

test "a symbol's parent is the one that was replaced or kept" {
  var growth = start("X[aX]")
  growth.step(site => replacing(site, 'X', "b[c]"))
  expect parents(growth.latest()) == "b<0 c<0 a<2 b<3 c<3"
}

test "parents stay right after cuts and dropped brackets" {
  var growth = start("[[%a]]b[!c]d")
  growth.step(site => match site.symbol {
    '%' => :cut
    '!' => :one_of([(1.0, :cut_after(parse("[]s")))])
    else => :keep
  })

  expect parents(growth.latest()) == "b<6 s<8 d<11"
}

test "a symbol is traced back to the start, from any generation" {
  var growth = start("AB")
  expect grow(edit growth, 3, site => :replace(parse(if site.symbol == 'A' { "AB" } else { "A" })))
    == ["ABA", "ABAAB", "ABAABABA"]

  line = (try growth.latest().site(7)).ancestors()
  expect line.map(site => (site.generation.number, site.index, site.symbol))
    == [(2, 4, 'B'), (1, 2, 'A'), (0, 1, 'B')]
  expect parents(try growth.generation(1)) == "A<0 B<0 A<1"
}

test "a long line is traced through every generation" {
  steps = 300
  var growth = start("X")
  for _ in 0..steps { growth.step(site => replacing(site, 'X', "aX")) }

  // The a at `index` budded from the X of that generation, and has been kept ever since.
  index = each(0, 40, steps - 1)
  line = (try growth.latest().site(index)).ancestors()
  expect line.size == steps
  for number, site in line.reversed() {
    expect site.generation.number == number and site.index == min(number, index)
    expect site.symbol == if number > index { 'a' } else { 'X' }
  }
}

test "a rule can ask where its symbol came from" {
  var growth = start("AB")
  growth.step(_ => :replace(parse("x")))
  expect grow(edit growth, 1, site => if site.parent()?.symbol == 'B' { :cut } else { :keep })
    == ["x"]
}

test "descendants come in order, and a line that has died out differs from a wrong generation" {
  var growth = start("A[B]C")
  expect grow(edit growth, 1, site => :replace(parse(match site.symbol {
    'A' => "AD"
    'B' => "E[F]"
    else => ""
  }))) == ["AD[E[F]]"]

  expect grow(edit growth, 1, site => {
    if site.symbol == 'F' { :cut } else { replacing(site, 'D', "GG") }
  }) == ["AGG[E]"]

  expect descendants(growth, own: 0, index: 0, number: 2) == [0, 1, 2]
  expect descendants(growth, own: 0, index: 2, number: 0) == [2]
  expect descendants(growth, own: 0, index: 2, number: 1) == [3, 5]
  expect descendants(growth, own: 0, index: 2, number: 2) == [4]
  for number in [3, -1, Int.max_value(), Int.min_value()] {
    expect descendants(growth, own: 0, index: 2, number: number) is none
  }

  expect descendants(growth, own: 0, index: 4, number: 1) == []
  expect descendants(growth, own: 0, index: 4, number: 2) == []
  expect descendants(growth, own: 1, index: 3, number: 0) is none
}

test "a rule can ask for descendants up to its own generation, and not in the one being grown" {
  var growth = start("AB")
  growth.step(site => replacing(site, 'A', "a[b]c"))
  expect grow(edit growth, 1, site => {
    expect site.descendants(2) is none
    family = site.parent()?.descendants(1) else panic("generation 1 has been grown")
    :replace(parse("{family.size}"))
  }) == ["3[3]31"]
}
