// A cut between steps removes one limb, and changes nothing else. A rule's cut is in step.stet.

part of proved

// A cut leaves the same symbols and brackets as a step that cuts that symbol and keeps the others.
// Neither is refused.
pub fn a_cut_between_steps_leaves_what_a_step_would(
  edit growth: Growth<Int>,
  edit other: Growth<Int>,
  cut: Size,
) {
  spec tokens = (old growth).latest().tokens()

  proved require other.latest().tokens() == tokens and tokens.get(cut) is some(:symbol(_))
  claim succeeds
  claim growth.latest().tokens() == other.latest().tokens()

  prove every fates: List<Fate<Int>> {
    if are_right_fates(tokens, fates)
        and have_answers_of(
          other.latest(),
          site => if site.index == cut { :cut } else { :keep },
          fates,
        ) {
      identical(written(fates), spared(tokens, cut, fates.size))
        and without_empty_branches(written(fates)).size <= tokens.size
    }
  } by {
    only_the_limb_goes(tokens, cut, fates)
  }

  prove tokens.size <= other.size_limit
  prove not cannot_fit(
    other.latest(),
    site => if site.index == cut { :cut } else { :keep },
    other.size_limit,
  )
  prove every bad: BadWeights {
    not is_rightly_refused(
      other.latest(),
      site => if site.index == cut { :cut } else { :keep },
      bad,
    )
  }

  growth.cut(cut)
  other.step(site => if site.index == cut { :cut } else { :keep })
}

// Whether two sites have the same symbol, parent, place in their line of descent, and luck.
pub spec fn is_unchanged(was: Site<Int>, now: Site<Int>) -> Bool {
  now.symbol == was.symbol
    and now.parent()?.index == was.parent()?.index
    and now.place() == was.place()
    and now.luck() == was.luck()
}

// Any symbol but the one that's cut, and those that stood on it, is still there as it was.
pub fn a_cut_between_steps_spares_the_rest(edit growth: Growth<Int>, cut: Size, index: Size) {
  spec before = (old growth).latest()

  proved require index != cut and not lies_below(before.tokens(), cut, index)
  claim if before.site(index) is some(was) {
    any at in 0..growth.latest().tokens().size {
      growth.latest().site(at) is some(now) and is_unchanged(was, now)
    }
  }

  spec tokens = before.tokens()
  growth.cut(cut)
  proof if tokens.get(index) is some(:symbol(symbol)) {
    spared_has_the_rest(tokens, cut, tokens.size, index, symbol)
    dropping_keeps_children(spared(tokens, cut, tokens.size), index, symbol)
  }
}

// A symbol that comes before a cut stays at its position, so noted positions can be cut from the
// highest down.
pub fn a_cut_between_steps_moves_nothing_before_it(
  edit growth: Growth<Int>,
  cut: Size,
  index: Size,
) {
  spec before = (old growth).latest()

  claim if index < cut and before.site(index) is some(was) {
    growth.latest().site(index) is some(now) and is_unchanged(was, now)
  }

  spec tokens = before.tokens()
  growth.cut(cut)
  proof spared_keeps_the_front(tokens, cut, tokens.size)
}

// Each symbol that's left is one from outside the limb that was cut.
pub fn nothing_outlives_a_cut_between_steps(edit growth: Growth<Int>, cut: Size, at: Size) {
  spec before = (old growth).latest()

  claim if succeeds and growth.latest().site(at) is some(now) {
    any index in 0..before.tokens().size {
      before.site(index) is some(was)
        and is_unchanged(was, now)
        and index != cut
        and not lies_below(before.tokens(), cut, index)
    }
  }

  spec tokens = before.tokens()
  growth.cut(cut)
  proof spared_lacks_the_limb(tokens, cut, tokens.size)
}

// The rest of this file is only what those proofs need.

proof fn spared_has_the_rest(tokens: [Token<Int>], cut: Int, count: Int, index: Int, symbol: Int) {
  require 0 <= index < count <= tokens.size, tokens[index] == :symbol(symbol)
  require index < cut or not stays_open(tokens, cut, index + 1)
  claim has_child(spared(tokens, cut, count), index, symbol)
  decreases count

  if index < count - 1 { spared_has_the_rest(tokens, cut, count - 1, index, symbol) }
}

// Up to the cut there's no empty branch, and after it the dropping stops at the last symbol.
proof fn spared_keeps_the_front(tokens: [Token<Int>], cut: Int, count: Int) {
  spec left = without_empty_branches(spared(tokens, cut, count))

  require 0 <= count <= tokens.size, has_no_empty_branch(tokens)

  claim if count <= cut { left.size == count }
  claim every index in 0..min(cut, count) {
    if count <= cut or tokens[index] is :symbol(_) {
      index < left.size and left[index].parent == index and left[index].token == tokens[index]
    }
  }

  decreases count

  if count > 0 { spared_keeps_the_front(tokens, cut, count - 1) }
}
