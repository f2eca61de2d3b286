// Cuts a generation between two steps.

import ./generation { Generation, Site, Stage }
import ./rewriting { Rewrite, successor }

// The latest generation has a bracket at `index`, or nothing.
pub data NoSymbol { index: Int }

NoSymbol is Shown {
  fn text(self) -> Text {
    "the latest generation has no symbol at index {@index} to cut"
  }
}

// Returns what's left of a generation without the symbol at `index` and the rest of its branch.
pub fn cut<S: Owned + Copy>(current: Generation<S>, index: Int) -> Stage<S> fails NoSymbol {
  if current.site(index) is none { fail NoSymbol { index } }

  // This is the step that a rule would take, so the two kinds of cut can't differ.
  stepped = successor(current, current.tokens().size, site => cut_only(site, index)) catch _ {
    panic("a cut has no weights, and adds nothing")
  }

  in_place_of(stepped, current)
}

fn cut_only<S: Owned + Copy>(site: Site<S>, index: Int) -> Rewrite<S> {
  if site.index == index { :cut } else { :keep }
}

// Gives each token of `stepped` the parent and the luck that it had in `current`. The lucks can't
// be inherited again, since a symbol's place would move up when one before it was cut.
fn in_place_of<S: Owned + Copy>(take stepped: Stage<S>, current: Generation<S>) -> Stage<S> {
  uncut = current.stage()
  parents: List<Size> = if current.number == 0 {
    []
  } else {
    stepped.parents.map(at => uncut.parents[at])
  }

  lucks = stepped.parents.map(at => uncut.lucks[at])
  Stage { branching: take stepped.branching, parents, lucks }
}
