// What's done to one limb never changes the luck of another.

part of proved

// Whether two symbols have the same place, and so do their parents, all the way to the start.
pub spec fn have_the_same_line(one: Site<Int>, other: Site<Int>) -> Bool {
  decreases one.generation.number

  if one.place() != other.place() { return false }
  parent = one.parent() else return other.parent() is none
  other.parent() is some(other_parent) and have_the_same_line(parent, other_parent)
}

// Two growths of one seed may differ in their symbols, their limits and all that was done to any
// other limb. Symbols with the same line of descent still have the same luck.
pub proof fn nothing_else_changes_a_luck(
  original: Growth<Int>,
  pruned_growth: Growth<Int>,
  one: Site<Int>,
  other: Site<Int>,
  label: Int,
  lowest: Int,
  highest: Int,
) {
  require original.seed == pruned_growth.seed, have_the_same_line(one, other)
  require identical(original.generation(one.generation.number), one.generation)
  require identical(pruned_growth.generation(other.generation.number), other.generation)
  claim one.luck() == other.luck()
  claim identical(one.fraction(label), other.fraction(label))
  claim one.whole_number(label, lowest, highest) == other.whole_number(label, lowest, highest)
  claim identical(one.bell_curve(label), other.bell_curve(label))
  decreases one.generation.number

  if one.parent() is some(parent) and other.parent() is some(other_parent) {
    nothing_else_changes_a_luck(
      original, pruned_growth, parent, other_parent, label, lowest, highest,
    )
  }
}
