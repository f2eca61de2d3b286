// Cuts a generation between two steps.

part proofs/cutting

import ./generation { Generation, Site, Stage, are_in_order, has_lucks_of, is_lineage, leads_back }
import ./paths { stays_open }
import ./rewriting { BadWeights, Rewrite, successor }
import ./sequence { Token }
import ./steps {
  Entry, Fate, are_right_fates, cannot_fit, have_answers_of, is_rightly_refused,
  without_empty_branches, dropping_keeps_order, dropping_never_lengthens, written,
}

// The latest generation has a bracket at `index`, or nothing.
pub data NoSymbol { index: Int }

NoSymbol is Shown {
  fn text(self) -> Text {
    "the latest generation has no symbol at index {@index} to cut"
  }
}

// Returns what's left of a generation without the symbol at `index` and the rest of its branch.
pub fn cut<S: Owned + Copy>(current: Generation<S>, index: Int) -> Stage<S> fails NoSymbol {
  claim fails == (current.site(index) is none)
  claim if fails refusal { refusal.index == index }
  claim if succeeds { is_cut(current, index, result) }
  claim if succeeds { result.branching.tokens().size <= current.tokens().size }

  if current.site(index) is none { fail NoSymbol { index } }

  // This is the step that a rule would take, so the two kinds of cut can't differ.
  proof what_the_rule_writes(current, index)
  stepped = successor(current, current.tokens().size, site => cut_only(site, index)) catch _ {
    panic("a cut has no weights, and adds nothing")
  }

  in_place_of(stepped, current)
}

fn cut_only<S: Owned + Copy>(site: Site<S>, index: Int) -> Rewrite<S> {
  if site.index == index { :cut } else { :keep }
}

// Gives each token of `stepped` the parent and the luck that it had in `current`. The lucks can't
// be inherited again, since a symbol's place would move up when one before it was cut.
fn in_place_of<S: Owned + Copy>(take stepped: Stage<S>, current: Generation<S>) -> Stage<S> {
  proved require stepped.lucks.size == stepped.parents.size
  proved require every at in stepped.parents {
    at < current.lucks().size and at < current.stage().parents.size
  }

  uncut = current.stage()
  spec origins = stepped.parents
  spec places = origins.map(at => uncut.places.get(at) else 0)

  // Writing over the step's lists is quicker than making new ones.
  var parents = take stepped.parents, lucks = take stepped.lucks
  for at in 0..parents.size {
    invariant parents.size == origins.size and lucks.size == origins.size
    invariant every index in at..origins.size { parents[index] == origins[index] }
    invariant every index in 0..at {
      parents[index] == uncut.parents[origins[index]]
        and lucks[index] == uncut.lucks[origins[index]]
    }

    was = parents[at]
    parents[at] = uncut.parents[was]
    lucks[at] = uncut.lucks[was]
  }

  Stage { branching: take stepped.branching, parents, lucks, places: proof_only(places) }
}

// Whether `rest` is the tokens of `current` that a cut at `index` spares, less the empty branches,
// each with the parent, the place and the luck that it had.
pub spec fn is_cut<S: Owned + Copy>(current: Generation<S>, index: Int, rest: Stage<S>) -> Bool {
  uncut = current.stage()
  left = without_empty_branches(spared(current.tokens(), index, current.tokens().size))
  rest.branching.tokens().size == left.size
    and rest.lucks.size == left.size
    and rest.places.size == left.size
    and rest.parents.size == left.size
    and every at, entry in left {
      spec was = entry.parent
      0 <= was < current.tokens().size
        and identical(rest.branching.tokens()[at], entry.token)
        and rest.lucks[at] == uncut.lucks[was]
        and rest.places[at] == (uncut.places.get(was) else 0)
        and rest.parents[at] == uncut.parents[was]
    }
}

// The first `count` tokens, each with its index, but for the symbol at `cut` and the rest of its
// branch.
pub spec fn spared<S>(tokens: [Token<S>], cut: Int, count: Int) -> [Entry<S>] {
  claim result.size <= max(count, 0)
  claim every entry in result {
    0 <= entry.parent < count
      and entry.parent < tokens.size
      and identical(entry.token, tokens[entry.parent])
  }

  claim every at, entry in result {
    every earlier in 0..at { result[earlier].parent < entry.parent }
  }

  decreases count

  if count <= 0 or count > tokens.size { return [] }
  before = spared(tokens, cut, count - 1)
  if cut < count and stays_open(tokens, cut, count) {
    before
  } else {
    before + [Entry { token: tokens[count - 1], parent: count - 1 }]
  }
}
