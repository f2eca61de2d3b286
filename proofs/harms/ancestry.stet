// Tracing a symbol forward never disagrees with tracing one back.

part of proved

// A symbol's descendants in a later generation are exactly those that have it as an ancestor.
pub proof fn descendants_have_it_as_an_ancestor(
  growth: Growth<Int>,
  elder: Site<Int>,
  younger: Site<Int>,
) {
  spec own = elder.generation.number
  spec later = younger.generation.number

  require identical(growth.generation(own), elder.generation)
  require identical(growth.generation(later), younger.generation), own < later

  claim elder.descendants(later) is some(found)
    and found.any(site => site.index == younger.index) == younger.ancestors()
      .any(site => site.generation.number == own and site.index == elder.index)

  prove younger.has_ancestor(younger.ancestors()[later - 1 - own], own)
}

// In its own generation, a symbol's only descendant is itself.
pub proof fn a_symbol_begins_its_own_line(site: Site<Int>) {
  claim site.descendants(site.generation.number) is some(found)
    and found.size == 1
    and found[0].index == site.index
}
