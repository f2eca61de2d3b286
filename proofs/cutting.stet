// What the proofs of a cut between steps need.

part of cutting

// A step by `cut_only` is never refused, and writes just what the cut spares.
proof fn what_the_rule_writes<S: Owned + Copy>(current: Generation<S>, index: Int) {
  spec tokens = current.tokens()

  require tokens.get(index) is some(:symbol(_))

  claim every fates: List<Fate<S>> {
    if are_right_fates(tokens, fates)
        and have_answers_of(current, site => cut_only(site, index), fates) {
      identical(written(fates), spared(tokens, index, fates.size))
        and without_empty_branches(written(fates)).size <= tokens.size
    }
  } by {
    only_the_limb_goes(tokens, index, fates)
  }

  claim not cannot_fit(current, site => cut_only(site, index), tokens.size)
  claim every bad: BadWeights {
    not is_rightly_refused(current, site => cut_only(site, index), bad)
  }
}

// Rules that cut one symbol, and keep the others, write just what that cut spares.
pub proof fn only_the_limb_goes<S: Owned + Copy>(tokens: [Token<S>], cut: Int, fates: [Fate<S>]) {
  require tokens.get(cut) is some(:symbol(_)), are_right_fates(tokens, fates)
  require every index, fate in fates {
    if fate.answer is some(answer) {
      if index == cut { answer is :cut } else { answer is :keep }
    }
  }

  claim identical(written(fates), spared(tokens, cut, fates.size))
  claim without_empty_branches(written(fates)).size <= tokens.size

  dropping_never_lengthens(written(fates))
  prove every index, fate in fates { fate.cuts == (index == cut) }
}

// What a cut leaves still leads back to the stage before, and inherits from it. Users' programs
// prove `Growth.cut` again for their own symbols, and this keeps that search short.
pub proof fn cut_keeps_the_lineage<S: Owned + Copy>(
  history: [Stage<S>],
  index: Int,
  rest: Stage<S>,
  seed: Int,
) {
  spec last = history.size - 1
  spec after = history[..last] + [rest]

  require history.size > 0, is_lineage(history), has_lucks_of(history, seed)
  require is_cut(Generation.new(history, last), index, rest)

  claim is_lineage(after) and has_lucks_of(after, seed)

  spec tokens = history[last].branching.tokens()
  dropping_keeps_order(spared(tokens, index, tokens.size), tokens.size)
  if last > 0 {
    spec before = history[last - 1].branching.tokens()
    prove leads_back(tokens, history[last].parents, before)
    prove are_in_order(history[last].parents, before.size)
    spared_lacks_the_limb(tokens, index, tokens.size)
    prove leads_back(rest.branching.tokens(), rest.parents, before)
    prove are_in_order(rest.parents, before.size)
  }
}

// Each token that's left is one from outside the limb.
pub proof fn spared_lacks_the_limb<S>(tokens: [Token<S>], cut: Int, count: Int) {
  require 0 <= count <= tokens.size
  claim every entry in without_empty_branches(spared(tokens, cut, count)) {
    0 <= entry.parent < count
      and identical(entry.token, tokens[entry.parent])
      and (entry.parent < cut or not stays_open(tokens, cut, entry.parent + 1))
  }

  decreases count

  if count > 0 { spared_lacks_the_limb(tokens, cut, count - 1) }
}
