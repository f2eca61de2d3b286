// A step never cuts too much or too little, or refuses what fits. The rules give each symbol the
// answer at its index in a list.

part of proved

// A symbol that's kept is still there afterward, and knows its parent, unless a symbol on its way
// to the root may cut. So no cut reaches a sibling branch, or anything nearer the root.
pub fn a_rules_cut_spares_the_rest(
  edit growth: Growth<Int>,
  answers: [Rewrite<Int>],
  index: Size,
  symbol: Int,
) {
  spec tokens = (old growth).latest().tokens()

  proved require answers.size == tokens.size
  proved require tokens.get(index) == :symbol(symbol) and answers[index] is :keep
  proved require every lower in 0..index {
    if lies_below(tokens, lower, index) { answers[lower] is :keep | :replace(_) }
  }

  claim if succeeds {
    any at in 0..growth.latest().tokens().size {
      growth.latest().site(at) is some(child)
        and child.symbol == symbol
        and child.parent()?.index == index
    }
  }

  growth.step(site => answers[site.index])
  prove every fates: List<Fate<Int>> {
    if fates.size == tokens.size and follow(tokens, answers, fates) {
      has_child(without_empty_branches(written(fates)), index, symbol)
    }
  } by {
    stays_where_nothing_cuts(tokens, answers, fates, index)
    dropping_keeps_children(written(fates), index, symbol)
    children_are_written(fates, index, symbol)
  }
}

// Nothing descends from a symbol that's cut, or from one that stood on it. A stump is all that's
// left of `cut_after`.
pub fn nothing_outlives_a_rules_cut(
  edit growth: Growth<Int>,
  answers: [Rewrite<Int>],
  cut: Size,
  at: Size,
) {
  spec tokens = (old growth).latest().tokens()

  proved require answers.size == tokens.size
  proved require tokens.get(cut) is some(:symbol(_)) and answers[cut] is :cut | :cut_after(_)
  claim if succeeds and growth.latest().site(at) is some(child) {
    child.parent() is some(parent)
      and not lies_below(tokens, cut, parent.index)
      and (parent.index != cut or answers[cut] is :cut_after(_))
  }

  growth.step(site => answers[site.index])
  prove every fates: List<Fate<Int>> {
    if fates.size == tokens.size and follow(tokens, answers, fates) {
      every entry in without_empty_branches(written(fates)) {
        0 <= entry.parent < fates.size and fates[entry.parent].tokens.size > 0
      }
    }
  } by {
    parents_wrote_something(fates)
    dropping_adds_nothing(written(fates))
  }

  prove every fates: List<Fate<Int>> {
    if fates.size == tokens.size and follow(tokens, answers, fates) {
      every index, fate in fates {
        if fate.tokens.size > 0 and tokens[index] is :symbol(_) {
          not lies_below(tokens, cut, index) and (index != cut or answers[cut] is :cut_after(_))
        }
      }
    }
  } by {
    a_rules_cut_writes_nothing(tokens, answers, fates, cut)
  }
}

// The limit refuses just what doesn't fit. Given the same tokens and answers, without alternatives,
// a step succeeds exactly if what it grows under another limit would fit in its own.
pub fn what_fits_is_never_refused(
  edit growth: Growth<Int>,
  edit other: Growth<Int>,
  answers: [Rewrite<Int>],
) -> Bool {
  spec tokens = (old growth).latest().tokens()

  proved require answers.size == tokens.size and other.latest().tokens() == tokens
  proved require every answer in answers { answer is not :one_of(_) }
  claim if succeeds {
    result == (other.latest().tokens().size <= growth.size_limit)
  }

  other.step(site => answers[site.index])
  prove every all: List<Fate<Int>> {
    every front: List<Fate<Int>> {
      if all.size == tokens.size
          and follow(tokens, answers, all)
          and follow(tokens, answers, front) {
        (front.size < all.size
            or without_empty_branches(written(front)).size
              == without_empty_branches(written(all)).size)
          and (not overflows(written(front), growth.size_limit)
            or without_empty_branches(written(all)).size > growth.size_limit)
      }
    }
  } by {
    plain_answers_decide_the_size(tokens, answers, all, front, growth.size_limit)
  }

  growth.step(site => answers[site.index]) catch _ { return false }
  true
}

// The rest of this file is only what those proofs need.

// Whether these are right fates, by the answers in a list.
spec fn follow(tokens: [Token<Int>], answers: [Rewrite<Int>], fates: [Fate<Int>]) -> Bool {
  fates.size <= answers.size and are_right_fates(tokens, fates) and every index, fate in fates {
    if fate.answer is some(answer) { identical(answer, answers[index]) }
  }
}

proof fn children_are_written(fates: [Fate<Int>], parent: Int, symbol: Int) {
  claim has_child(written(fates), parent, symbol)
    == (0 <= parent < fates.size
      and any token in fates[parent].tokens { token is :symbol(there) and there == symbol })
  decreases fates.size

  if fates.size > 0 {
    children_are_written(fates[..fates.size - 1], parent, symbol)
  }
}

proof fn parents_wrote_something(fates: [Fate<Int>]) {
  claim every entry in written(fates) {
    0 <= entry.parent < fates.size and fates[entry.parent].tokens.size > 0
  }

  decreases fates.size

  if fates.size > 0 { parents_wrote_something(fates[..fates.size - 1]) }
}

proof fn a_rules_cut_writes_nothing(
  tokens: [Token<Int>],
  answers: [Rewrite<Int>],
  fates: [Fate<Int>],
  cut: Int,
) {
  require fates.size == tokens.size, follow(tokens, answers, fates)
  require tokens.get(cut) is some(:symbol(_)) and answers[cut] is :cut | :cut_after(_)
  claim every index, fate in fates {
    if fate.tokens.size > 0 and tokens[index] is :symbol(_) {
      not lies_below(tokens, cut, index) and (index != cut or answers[cut] is :cut_after(_))
    }
  }
}

proof fn stays_where_nothing_cuts(
  tokens: [Token<Int>],
  answers: [Rewrite<Int>],
  fates: [Fate<Int>],
  index: Int,
) {
  require fates.size == tokens.size, follow(tokens, answers, fates)
  require tokens.get(index) is some(:symbol(_)) and answers[index] is :keep
  require every lower in 0..index {
    if lies_below(tokens, lower, index) { answers[lower] is :keep | :replace(_) }
  }

  claim fates[index].tokens.size == 1 and fates[index].tokens[0] == tokens[index]
}

// Without alternatives there's only one right fate for each token, so two steps write the same.
proof fn plain_answers_decide_the_size(
  tokens: [Token<Int>],
  answers: [Rewrite<Int>],
  all: [Fate<Int>],
  front: [Fate<Int>],
  size_limit: Int,
) {
  require all.size == tokens.size, follow(tokens, answers, all), follow(tokens, answers, front)
  require every answer in answers { answer is not :one_of(_) }
  claim front.size < all.size
    or without_empty_branches(written(front)).size == without_empty_branches(written(all)).size
  claim not overflows(written(front), size_limit)
    or without_empty_branches(written(all)).size > size_limit

  same_fates_write_the_same(all, front)
  if overflows(written(front), size_limit) {
    overflow_is_final(written(all), written(front).size, size_limit)
  }
}

proof fn same_fates_write_the_same(all: [Fate<Int>], front: [Fate<Int>]) {
  require front.size <= all.size,
    every index, fate in front { identical(all[index].tokens, fate.tokens) }
  claim written(front).size <= written(all).size
    and identical(written(all)[..written(front).size], written(front))
  claim front.size < all.size or identical(written(all), written(front))
  decreases all.size

  if front.size < all.size {
    same_fates_write_the_same(all[..all.size - 1], front)
  } else if all.size > 0 {
    same_fates_write_the_same(all[..all.size - 1], front[..front.size - 1])
  }
}
