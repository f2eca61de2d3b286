// What a step must never do to a user's plant, in terms of the calls that users make. Like
// proved.stet, this file is only here for the proofs. The rules give each symbol the answer at its
// index in a list.

part of proved

// A symbol that's kept is still there afterward, and knows its parent, unless a symbol on its way
// to the root may cut. So no cut reaches a sibling branch, or anything nearer the root.
pub fn a_cut_spares_the_rest(
  edit growth: Growth<Int>,
  answers: [Rewrite<Int>],
  index: Size,
  symbol: Int,
) {
  spec tokens = (old growth).latest().tokens()

  proved require answers.size == tokens.size
  proved require tokens.get(index) == :symbol(symbol) and answers[index] is :keep
  proved require every lower in 0..index {
    if lies_below(tokens, lower, index) { answers[lower] is :keep | :replace(_) }
  }

  claim if succeeds {
    any at in 0..growth.latest().tokens().size {
      growth.latest().site(at) is some(child)
        and child.symbol == symbol
        and child.parent()?.index == index
    }
  }

  growth.step(site => answers[site.index])
  prove every fates: List<Fate<Int>> {
    if fates.size == tokens.size and follow(tokens, answers, fates) {
      has_child(pruned(written(fates)), index, symbol)
    }
  } by {
    stays_where_nothing_cuts(tokens, answers, fates, index)
    pruning_keeps_children(written(fates), index, symbol)
    children_are_written(fates, index, symbol)
  }
}

// Nothing descends from a symbol that's cut, or from one that stood on it. A stump is all that's
// left of `cut_after`.
pub fn nothing_outlives_a_cut(
  edit growth: Growth<Int>,
  answers: [Rewrite<Int>],
  cut: Size,
  at: Size,
) {
  spec tokens = (old growth).latest().tokens()

  proved require answers.size == tokens.size
  proved require tokens.get(cut) is some(:symbol(_)) and answers[cut] is :cut | :cut_after(_)
  claim if succeeds and growth.latest().site(at) is some(child) {
    child.parent() is some(parent)
      and not lies_below(tokens, cut, parent.index)
      and (parent.index != cut or answers[cut] is :cut_after(_))
  }

  growth.step(site => answers[site.index])
  prove every fates: List<Fate<Int>> {
    if fates.size == tokens.size and follow(tokens, answers, fates) {
      every entry in pruned(written(fates)) {
        0 <= entry.parent < fates.size and fates[entry.parent].tokens.size > 0
      }
    }
  } by {
    parents_wrote_something(fates)
    pruning_adds_nothing(written(fates))
  }

  prove every fates: List<Fate<Int>> {
    if fates.size == tokens.size and follow(tokens, answers, fates) {
      every index, fate in fates {
        if fate.tokens.size > 0 and tokens[index] is :symbol(_) {
          not lies_below(tokens, cut, index) and (index != cut or answers[cut] is :cut_after(_))
        }
      }
    }
  } by {
    cut_writes_nothing(tokens, answers, fates, cut)
  }
}

// Whether these are right fates, by the answers in a list.
spec fn follow(tokens: [Token<Int>], answers: [Rewrite<Int>], fates: [Fate<Int>]) -> Bool {
  fates.size <= answers.size and are_right_fates(tokens, fates) and every index, fate in fates {
    if fate.answer is some(answer) { identical(answer, answers[index]) }
  }
}

spec fn has_child(entries: [Entry<Int>], parent: Int, symbol: Int) -> Bool {
  any entry in entries {
    entry.parent == parent and entry.token is :symbol(there) and there == symbol
  }
}

proof fn pruning_keeps_children(entries: [Entry<Int>], parent: Int, symbol: Int) {
  claim has_child(pruned(entries), parent, symbol) == has_child(entries, parent, symbol)
  decreases entries.size

  if entries.size > 0 {
    pruning_keeps_children(entries[..entries.size - 1], parent, symbol)
  }
}

proof fn children_are_written(fates: [Fate<Int>], parent: Int, symbol: Int) {
  claim has_child(written(fates), parent, symbol)
    == (0 <= parent < fates.size
      and any token in fates[parent].tokens { token is :symbol(there) and there == symbol })
  decreases fates.size

  if fates.size > 0 {
    children_are_written(fates[..fates.size - 1], parent, symbol)
  }
}

proof fn parents_wrote_something(fates: [Fate<Int>]) {
  claim every entry in written(fates) {
    0 <= entry.parent < fates.size and fates[entry.parent].tokens.size > 0
  }

  decreases fates.size

  if fates.size > 0 { parents_wrote_something(fates[..fates.size - 1]) }
}

proof fn pruning_adds_nothing(entries: [Entry<Int>]) {
  claim every kept in pruned(entries) {
    any entry in entries { entry.parent == kept.parent }
  }

  decreases entries.size

  if entries.size > 0 { pruning_adds_nothing(entries[..entries.size - 1]) }
}

proof fn cut_writes_nothing(
  tokens: [Token<Int>],
  answers: [Rewrite<Int>],
  fates: [Fate<Int>],
  cut: Int,
) {
  require fates.size == tokens.size, follow(tokens, answers, fates)
  require tokens.get(cut) is some(:symbol(_)) and answers[cut] is :cut | :cut_after(_)
  claim every index, fate in fates {
    if fate.tokens.size > 0 and tokens[index] is :symbol(_) {
      not lies_below(tokens, cut, index) and (index != cut or answers[cut] is :cut_after(_))
    }
  }

  prove is_right_fate(tokens, fates, cut)
  prove every index in cut + 1..tokens.size {
    if tokens[index] is :symbol(_) and lies_below(tokens, cut, index) {
      stays_open(tokens, cut, index + 1)
    }
  }

  prove every index in cut + 1..tokens.size {
    if stays_open(tokens, cut, index + 1) { is_cut_off(tokens, fates, index) }
  }
}

proof fn stays_where_nothing_cuts(
  tokens: [Token<Int>],
  answers: [Rewrite<Int>],
  fates: [Fate<Int>],
  index: Int,
) {
  require fates.size == tokens.size, follow(tokens, answers, fates)
  require tokens.get(index) is some(:symbol(_)) and answers[index] is :keep
  require every lower in 0..index {
    if lies_below(tokens, lower, index) { answers[lower] is :keep | :replace(_) }
  }

  claim fates[index].tokens.size == 1 and fates[index].tokens[0] == tokens[index]

  prove every lower in 0..index {
    if fates[lower].cuts {
      tokens[lower] is :symbol(_) and answers[lower] is not :keep | :replace(_)
    }
  }

  prove not is_cut_off(tokens, fates, index)
  prove is_right_fate(tokens, fates, index)
}
