// One generation of a growth, and the symbols in it.

part proofs/generation

import ./branching { Branching }
import ./luck { Luck, are_inherited, places_among }
import ./paths { is_next_above, is_next_ahead, is_next_below }
import ./sequence { Sequence, Token }

// What a Growth stores for each generation.
pub data Stage<S: Owned + Copy> {
  branching: Branching<S>,

  // For each token, the index of the one that it came from in the stage before. The start is like
  // one answer for a single parent, the seed, so each of its tokens has 0.
  parents: List<Size>,
  lucks: List<Luck>,  // There's one for each token.

  // For each token, its place among its parent's symbols when it was written. It can't be counted
  // from the tokens, since some of those before it may since have been cut.
  places: ProofOnly<List<Int>>,
}

// Whether each token has a parent, and that of each symbol is one of the symbols in `before`.
pub spec fn leads_back<S>(tokens: [Token<S>], parents: [Size], before: [Token<S>]) -> Bool {
  parents.size == tokens.size and every index, token in tokens {
    if token is :symbol(_) { before.get(parents[index]) is some(:symbol(_)) }
  }
}

// Whether these parents are in the order of the stage before, which has `count` tokens.
pub spec fn are_in_order(parents: [Size], count: Int) -> Bool {
  every index, parent in parents {
    parent < count and every earlier in 0..index { parents[earlier] <= parent }
  }
}

// Whether every token has a parent and a luck, and every stage after the start leads back to the
// one before it.
pub spec fn is_lineage<S: Owned + Copy>(history: [Stage<S>]) -> Bool {
  (every stage in history { stage.parents.size == stage.branching.tokens().size })
    and (every stage in history { stage.lucks.size == stage.branching.tokens().size })
    and every number in 1..history.size {
      spec stage = history[number]
      spec before = history[number - 1].branching.tokens()
      leads_back(stage.branching.tokens(), stage.parents, before)
        and are_in_order(stage.parents, before.size)
    }
}

// Whether each token's place is the number of symbols before it that have the same parent, as it is
// when a step has just written it.
pub spec fn has_fresh_places<S: Owned + Copy>(stage: Stage<S>) -> Bool {
  opaque
  stage.places == places_among(stage.branching.tokens(), stage.parents)
}

// Whether the start inherits its lucks from the seed, and each later stage from the one before.
pub spec fn has_lucks_of<S: Owned + Copy>(history: [Stage<S>], seed: Int) -> Bool {
  every number, stage in history {
    spec before = if number == 0 { [Luck.of_seed(seed)] } else { history[number - 1].lucks }
    are_inherited(stage.lucks, stage.parents, stage.places, before)
  }
}

// The index of the token in generation `earlier` that the one at `index` of generation `number`
// came from, by following its parents back.
pub spec fn origin<S: Owned + Copy>(
  history: [Stage<S>],
  number: Int,
  index: Int,
  earlier: Int,
) -> Int {
  decreases number

  if number <= max(earlier, 0) { return index }
  stage = history.get(number) else return -1
  parent = stage.parents.get(index) else return -1
  origin(history, number - 1, parent, earlier)
}

// A generation, borrowed from its Growth.
pub type Generation<S: Owned + Copy> {
  history: [Stage<S>],
  pub readonly number: Size,  // The starting sequence is generation 0.
} where number < history.size
  claim is_lineage(@history)

// A symbol in its place in a generation.
pub type Site<S: Owned + Copy> {
  pub readonly generation: Generation<S>,
  pub readonly index: Size,  // Its position among the generation's tokens.
  pub readonly symbol: read S,
}
  claim @generation.tokens().get(@index) is some(:symbol(there)) and identical(there, @symbol)

internal fn Generation.new(history: [Stage<S>], number: Size) -> Generation<S> {
  proved require is_lineage(history)

  Generation { history, number }
}

internal fn Generation.stage(self) -> read Stage<S> { @history[@number] }

fn Generation.branching(self) -> read Branching<S> { @stage().branching }

internal fn Generation.lucks(self) -> [Luck] { @stage().lucks }

pub fn Generation.sequence(self) -> read Sequence<S> { @branching().sequence }

// Returns the symbols and brackets, from the root toward the tips.
pub fn Generation.tokens(self) -> [Token<S>] { @sequence().tokens }

// Returns the symbol at an index of `tokens`, or none if there's a bracket or nothing there.
pub fn Generation.site(self, index: Int) -> Site<S>? {
  claim (result is not none) == (@tokens().get(index) is some(:symbol(_)))
  claim if result is some(site) { site.index == index and identical(site.generation, self) }

  :symbol(symbol) = try @tokens().get(index) else return none
  Site { generation: self, index, symbol }
}

// Returns the site at an index that a link gave.
fn Generation.linked_site(self, index: Size) -> Site<S> {
  @site(index) else panic("a link leads to a symbol")
}

// Returns all the symbols, in order.
pub fn Generation.sites(self) -> List<Site<S>> {
  claim every site in result { identical(site.generation, self) }
  claim result.map(site => Int(site.index))
    == range_list(0, @tokens().size).filter(index => @tokens()[index] is :symbol(_))

  @sites_between(0, @tokens().size)
}

fn Generation.sites_between(self, start: Size, end: Size) -> List<Site<S>> {
  claim every site in result { identical(site.generation, self) }
  claim result.map(site => Int(site.index))
    == range_list(start, end).filter(index => @tokens().get(index) is some(:symbol(_)))
  claim every at in 1..result.size { result[at - 1].index < result[at].index }
  claim every index, token in @tokens() {
    result.any(site => site.index == index) == (token is :symbol(_) and start <= index < end)
  }

  var sites = List<Site<S>>()
  for index in start..end {
    if @site(index) is some(site) { sites.push(site) }
  }

  sites
}

Generation<S: Owned + Copy + Shown> is Shown {
  fn text(self) -> Text { "{@sequence()}" }
}

// How many symbols were written before this one for the same parent, or given before it in the
// start.
internal spec fn Site.place(self) -> Int { @generation.stage().places.get(@index) else 0 }

internal fn Site.branch_end(self) -> Size { @generation.branching().branch_end(@index) }

internal fn Site.luck(self) -> Luck { @generation.lucks()[@index] }

// The next three give random numbers, which depend only on this symbol's luck and on what's asked.
// Different symbols, labels, kinds and seeds give unrelated ones, and none is related to a pick.

// Returns a number that's at least 0 and under 1, evenly spread.
pub fn Site.fraction(self, label: Int) -> F64 {
  claim 0.0 <= result < 1.0

  @luck().fraction(label)
}

// Returns a number from `lowest` to `highest`, both included and evenly spread, or none if the
// lowest is above the highest.
pub fn Site.whole_number(self, label: Int, lowest: Int, highest: Int) -> Int? {
  claim (result is none) == (lowest > highest)
  claim if result is some(number) { lowest <= number <= highest }

  @luck().whole_number(label, lowest, highest)
}

// Returns a finite number from the bell curve of mean 0 and standard deviation 1.
pub fn Site.bell_curve(self, label: Int) -> F64 { @luck().bell_curve(label) }

// Returns the symbol of the generation before that this one came from, by being kept or written in
// its place. A symbol of the start has none.
pub fn Site.parent(self) -> Site<S>? {
  claim (result is none) == (@generation.number == 0)
  claim if result is some(parent) {
    identical(parent.generation.history, @generation.history)
      and parent.generation.number == @generation.number - 1
      and parent.index == @generation.history[@generation.number].parents[@index]
  }

  Generation { history, number } = @generation
  if number == 0 { return none }

  Generation { history, number: number - 1 }.linked_site(history[number].parents[@index])
}

// Whether `other` is the symbol of generation `number` that this one came from.
internal spec fn Site.has_ancestor(self, other: Site<S>, number: Int) -> Bool {
  identical(other.generation.history, @generation.history)
    and other.generation.number == number
    and other.index == origin(@generation.history, @generation.number, @index, number)
}

// Returns the parent, its parent and so on, back to a symbol of the start.
pub fn Site.ancestors(self) -> List<Site<S>> {
  claim result.size == @generation.number
  claim every back, ancestor in result {
    identical(if back == 0 { @parent() } else { result[back - 1].parent() }, ancestor)
  }

  claim every back, ancestor in result { @has_ancestor(ancestor, @generation.number - 1 - back) }

  var ancestors = List<Site<S>>(), site = self
  while site.parent() is some(parent) {
    invariant @has_ancestor(site, site.generation.number)
    invariant every back, ancestor in ancestors {
      @has_ancestor(ancestor, @generation.number - 1 - back)
    }

    invariant ancestors.size + site.generation.number == @generation.number
    invariant identical(site, ancestors.last() else self)
    invariant every back, ancestor in ancestors {
      identical(if back == 0 { @parent() } else { ancestors[back - 1].parent() }, ancestor)
    }

    decreases site.generation.number

    proof origin_goes_on(@generation.history, @generation.number, @index, site.generation.number)
    ancestors.push(parent)
    site = parent
  }

  ancestors
}

// Returns the symbols of generation `number` that came from this one, in order. In its own
// generation that's itself, and the list is empty if its line has died out. There's none for an
// earlier generation, or one that hasn't been grown.
pub fn Site.descendants(self, number: Int) -> List<Site<S>>? {
  claim (result is not none) == (@generation.number <= number < @generation.history.size)
  claim if result is some(found) {
    every site in found {
      identical(site.generation.history, @generation.history) and site.generation.number == number
    }
  }

  claim if result is some(found) {
    every at in 1..found.size { found[at - 1].index < found[at].index }
  }

  claim if result is some(found) {
    every index, token in @generation.history[number].branching.tokens() {
      found.any(site => site.index == index)
        == (token is :symbol(_)
          and origin(@generation.history, number, index, @generation.number) == @index)
    }
  }

  history = @generation.history
  if not (@generation.number <= number < history.size) { return none }

  // Tokens are in the order of their parents, so what came from one run of them is another run.
  var start = @index, end = @index + 1
  for reached in @generation.number..number {
    invariant every index in 0..history[reached].branching.tokens().size {
      (start <= index < end) == (origin(history, reached, index, @generation.number) == @index)
    }

    parents = history[reached + 1].parents
    start = first_from(parents, start)
    end = first_from(parents, end)
  }

  Generation { history, number }.sites_between(start, end)
}

// Returns the index of the first token that came from `parent` or a later one, by binary search.
fn first_from(parents: [Size], parent: Int) -> Size {
  parents.partition_point(other => other < parent)
}

// Returns the symbol that this one stands on. In `A [ B ] [ C ] D`, that's A for each of B, C and
// D.
pub fn Site.toward_root(self) -> Site<S>? { @toward_root_where(_ => true) }

// Returns the symbols that stand on this one, in order. In `A [ B C ] [ D ] E F`, those of A are B,
// D and E.
pub fn Site.toward_tips(self) -> List<Site<S>> { @toward_tips_where(_ => true) }

// Returns the next symbol on this one's own axis, passing over side branches. In `A [ B ] C`,
// that's C for A, and none for B.
pub fn Site.ahead(self) -> Site<S>? { @ahead_where(_ => true) }

// The next three look past the symbols that aren't wanted, such as turns, as if they weren't there.
// Each takes time in proportion to how many it looks past. Side branches only add time to
// `toward_tips_where`, which has to enter them.

// Returns the nearest wanted symbol on the path to the root.
pub fn Site.toward_root_where(self, is_wanted: fn(S) -> Bool) -> Site<S>? {
  from self
  claim if result is some(site) { identical(site.generation, @generation) }
  claim every lower: Int {
    (result is some(site) and site.index == lower)
      == is_next_below(@generation.tokens(), lower, @index, is_wanted)
  }

  @generation.linked_site(try @generation.branching().toward_root(@index, is_wanted))
}

// Returns the nearest wanted symbol on each path to a tip, in order and once each.
pub fn Site.toward_tips_where(self, is_wanted: fn(S) -> Bool) -> List<Site<S>> {
  from self
  claim every site in result { identical(site.generation, @generation) }
  claim every at in 1..result.size { result[at - 1].index < result[at].index }
  claim every upper: Int {
    result.any(site => site.index == upper)
      == is_next_above(@generation.tokens(), @index, upper, is_wanted)
  }

  @generation.branching().toward_tips(@index, is_wanted).map(at => @generation.linked_site(at))
}

// Returns the next wanted symbol on this one's own axis.
pub fn Site.ahead_where(self, is_wanted: fn(S) -> Bool) -> Site<S>? {
  from self
  claim if result is some(site) { identical(site.generation, @generation) }
  claim every upper: Int {
    (result is some(site) and site.index == upper)
      == is_next_ahead(@generation.tokens(), @index, upper, is_wanted)
  }

  @generation.linked_site(try @generation.branching().ahead(@index, is_wanted))
}
