// A rule is never given the wrong neighbor.

part of proved

// The calls that take no closure look past nothing.
pub proof fn plain_context_is_nearest(site: Site<Int>, other: Size) {
  spec tokens = site.generation.tokens()

  claim (site.toward_root()?.index == other) == is_next_below(tokens, other, site.index, _ => true)
  claim site.toward_tips().any(tip => tip.index == other)
    == is_next_above(tokens, site.index, other, _ => true)
  claim (site.ahead()?.index == other) == is_next_ahead(tokens, site.index, other, _ => true)
}

// If a bracket between two symbols closes the branch that the first is in, neither is ever given as
// the other's context.
pub proof fn a_closed_branch_is_never_context(first: Site<Int>, second: Site<Int>, bracket: Int) {
  spec tokens = first.generation.tokens()

  require identical(first.generation, second.generation), first.index < bracket < second.index
  require tokens[bracket] is :close, depth(tokens, bracket) == depth(tokens, first.index)

  claim second.toward_root()?.index != first.index
  claim first.toward_tips().all(tip => tip.index != second.index)
  claim first.ahead()?.index != second.index
}

// The symbols toward a symbol's tips are exactly those that have it toward their root.
pub proof fn both_directions_agree(lower: Site<Int>, upper: Site<Int>) {
  require identical(lower.generation, upper.generation)
  claim (upper.toward_root()?.index == lower.index)
    == lower.toward_tips().any(tip => tip.index == upper.index)
}
