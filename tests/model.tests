// A slow model of a growth, which works on real trees and calls none of the package's code.
// agreement.tests compares the two.

pub type Model { pub readonly generations: List<Plant>, size_limit: Size }

// One generation, with a letter for each symbol. Its symbols are found by their index in the text.
pub data Plant { text: Text, symbols: Map<Int, Descent> }

// `line` has the first ancestor's place among the symbols of the start, and then the place in each
// parent's answer.
pub data Descent { parent: Int?, line: List<Int> }

// What a rule does with a symbol. A stump or a replacement is written in `text`. Without one, the
// symbol stays or goes.
pub table Fate | text: Str? | cuts: Bool {
  keep         | none       | false
  erase        | ""         | false
  double       | "ab"       | false
  fork         | "[a][b]"   | false
  nest         | "b[[a]]"   | false
  hollow       | "[[]]"     | false
  cut          | none       | true
  stump        | "b[a]"     | true
}

// The fates of a step repeat along the text.
pub fn fate_at(fates: [Fate], index: Int) -> Fate {
  if fates.is_empty() { :keep } else { fates[index % fates.size] }
}

pub fn Model.new(start: Str, size_limit: Size) -> Model {
  first = plant_of(tree(start), (_, place) => Descent { parent: none, line: [place] })
  Model { generations: [first], size_limit }
}

pub fn Model.latest(self) -> read Plant { @generations[@generations.size - 1] }

// Returns false, and changes nothing, if the next generation wouldn't fit.
pub fn Model.step(edit self, fates: [Fate]) -> Bool {
  before = @latest()
  next = plant_of(rewritten(tree(before.text), fates), (origins, at) => {
    parent = origins[at]
    place = origins[..at].count(origin => origin == parent)
    Descent { parent, line: before.symbols[parent].line + [place] }
  })

  if next.text.size > @size_limit { return false }

  @generations.push(next)
  true
}

// Returns false, and changes nothing, if there's no symbol at `index`.
pub fn Model.cut(edit self, index: Int) -> Bool {
  before = @latest()
  if not before.symbols.has(index) { return false }

  rest = plant_of(without_limb(tree(before.text), index), (origins, at) => {
    copy before.symbols[origins[at]]
  })

  @generations[@generations.size - 1] = rest
  true
}

// A symbol's descendants are those whose lines begin with its own.
pub fn Plant.descendants_of(self, elder: Descent) -> List<Int> {
  @symbols.filter_map((index, descent) => {
    if descent.line.first_items(elder.line.size) == elder.line { index } else { none }
  })
}

pub data Context { index: Int, below: Int?, above: List<Int>, ahead: Int? }

// Returns the context of each symbol, if only the `wanted` letters count.
pub fn Plant.contexts(self, wanted: Str) -> List<Context> { contexts_on(tree(@text), none, wanted) }

// The rest of this file works on trees.

// A symbol holds its origin, which is its index in the text that it was read from, or once it has
// been written by a step, its parent's.
type Node = symbol(Int, Char) | branch(List<Node>)

fn tree(text: Str) -> List<Node> {
  var at = 0
  read_axis(text, edit at)
}

// Reads an axis, up to its closing bracket or the end of the text.
fn read_axis(text: Str, edit at: Int) -> List<Node> {
  var axis = List<Node>()
  while at < text.size {
    letter = Char(text[at])
    at += 1
    if letter == ']' { break }
    axis.push(
      if letter == '[' { :branch(read_axis(text, edit at)) } else { :symbol(at - 1, letter) }
    )
  }

  axis
}

// Returns a tree as a generation. `descent_of` is given the origins of all its symbols, and the
// place of one among them.
fn plant_of(axis: [Node], descent_of: fn([Int], Int) -> Descent) -> Plant {
  var origins = List<Int>(), symbols = Map<Int, Descent>()
  text = written(axis, edit origins)
  for index, letter in text.char_list() {
    if letter is not '[' | ']' { symbols.put(index, descent_of(origins, symbols.size)) }
  }

  Plant { text, symbols }
}

// Writes a tree without its empty branches, and lists the origins of its symbols.
fn written(axis: [Node], edit origins: List<Int>) -> Text {
  var text = ""
  for node in axis {
    match node {
      :symbol(origin, letter) => {
        text.push_char(letter)
        origins.push(origin)
      }
      :branch(side) => {
        inner = written(side, edit origins)
        if not inner.is_empty() { text.add("[{inner}]") }
      }
    }
  }

  text
}

fn rewritten(axis: [Node], fates: [Fate]) -> List<Node> {
  var next = List<Node>()
  for node in axis {
    match node {
      :branch(side) => next.push(:branch(rewritten(side, fates)))
      :symbol(index, _) => {
        fate = fate_at(fates, index)
        if fate is :keep { next.push(node) }
        if fate.text is some(text) { next.append(stamped(tree(text), index)) }
        if fate.cuts { break }
      }
    }
  }

  next
}

// Gives each symbol of a replacement the index of its parent.
fn stamped(axis: [Node], parent: Int) -> List<Node> {
  axis.map(node => match node {
    :symbol(_, letter) => :symbol(parent, letter)
    :branch(side) => :branch(stamped(side, parent))
  })
}

// Returns an axis without the symbol at `index`, or what follows that in its branch.
fn without_limb(axis: [Node], index: Int) -> List<Node> {
  end = axis.find_where(node => node is :symbol(at, _) and at == index) else axis.size
  axis[..end].map(node => if node is :branch(side) {
    :branch(without_limb(side, index))
  } else {
    node
  })
}

// Returns the context of each symbol on an axis or its branches, where the axis stands on `base`.
fn contexts_on(axis: [Node], base: Int?, wanted: Str) -> List<Context> {
  var all = List<Context>(), below = base
  for at, node in axis {
    match node {
      :branch(side) => all.append(contexts_on(side, below, wanted))
      :symbol(index, _) => {
        rest = axis[at + 1..]
        ahead = rest.filter_map(next => wanted_index(next, wanted)).first()
        all.push(Context { index, below, above: lowest(rest, wanted), ahead })
        if wanted_index(node, wanted) is not none { below = index }
      }
    }
  }

  all
}

// The first wanted symbol on each way up an axis.
fn lowest(axis: [Node], wanted: Str) -> List<Int> {
  [first, ..] = axis else return []
  if wanted_index(first, wanted) is some(index) { return [index] }
  if first is :branch(side) { return lowest(side, wanted) + lowest(axis[1..], wanted) }
  lowest(axis[1..], wanted)
}

fn wanted_index(node: Node, wanted: Str) -> Int? {
  if node is :symbol(index, letter) and wanted.contains("{letter}") { index } else { none }
}
