// One generation of a growth, and the symbols in it.

import ./sequence { Sequence, Token }

// A generation, borrowed from its Growth.
pub type Generation<S: Owned + Copy> {
  history: [Sequence<S>],
  pub readonly number: Size,  // The starting sequence is generation 0.
} where number < history.size

// A symbol in its place in a generation.
pub type Site<S: Owned + Copy> {
  pub readonly generation: Generation<S>,
  pub readonly index: Size,  // Its position among the generation's tokens.
  pub readonly symbol: read S,
}

internal fn Generation.new(history: [Sequence<S>], number: Size) -> Generation<S> {
  Generation { history, number }
}

pub fn Generation.sequence(self) -> read Sequence<S> { @history[@number] }

// Returns the symbols and brackets, from the root toward the tips.
pub fn Generation.tokens(self) -> [Token<S>] { @sequence().tokens }

// Returns the symbol at an index of `tokens`, or none if there's a bracket or nothing there.
pub fn Generation.site(self, index: Int) -> Site<S>? {
  :symbol(symbol) = try @tokens().get(index) else return none
  Site { generation: self, index, symbol }
}

// Returns all the symbols, in order.
pub fn Generation.sites(self) -> List<Site<S>> {
  var sites = List<Site<S>>()
  for index in 0..@tokens().size {
    if @site(index) is some(site) { sites.push(site) }
  }

  sites
}

Generation<S: Owned + Copy + Shown> is Shown {
  fn text(self) -> Text { "{@sequence()}" }
}
