// What the proofs need to know about dropping empty branches.

part of steps

// Nothing that follows an overflow brings a generation back within its limit.
pub proof fn overflow_is_final<S>(entries: [Entry<S>], count: Int, size_limit: Int) {
  require 0 <= count <= entries.size, overflows(entries[..count], size_limit)
  claim overflows(entries, size_limit)
  decreases entries.size

  if count < entries.size {
    overflow_is_final(entries[..entries.size - 1], count, size_limit)
  }
}

// Dropping empty branches only takes entries away.
pub proof fn dropping_never_lengthens<S>(entries: [Entry<S>]) {
  claim without_empty_branches(entries).size <= entries.size
  decreases entries.size

  if entries.size > 0 { dropping_never_lengthens(entries[..entries.size - 1]) }
}

// Each entry that's left has the parent of one that was given.
pub proof fn dropping_adds_nothing(entries: [Entry<Int>]) {
  claim every kept in without_empty_branches(entries) {
    any entry in entries { entry.parent == kept.parent }
  }

  decreases entries.size

  if entries.size > 0 { dropping_adds_nothing(entries[..entries.size - 1]) }
}

// What's left of one parent's entries still has that parent.
pub proof fn dropping_keeps_one_parent<S>(entries: [Entry<S>], parent: Int) {
  require every entry in entries { entry.parent == parent }
  claim every entry in without_empty_branches(entries) { entry.parent == parent }
  decreases entries.size

  if entries.size > 0 {
    dropping_keeps_one_parent(entries[..entries.size - 1], parent)
  }
}

// Whether the entries are in the order of their parents, of which there are `count`.
pub spec fn follow_parents<S>(entries: [Entry<S>], count: Int) -> Bool {
  every index, entry in entries {
    entry.parent < count and every earlier in 0..index { entries[earlier].parent <= entry.parent }
  }
}

pub proof fn dropping_keeps_order<S>(entries: [Entry<S>], count: Int) {
  require follow_parents(entries, count)
  claim follow_parents(without_empty_branches(entries), count)
  decreases entries.size

  if entries.last() is some(last) {
    dropping_keeps_order(entries[..entries.size - 1], last.parent + 1)
  }
}

// Whether one of the entries is this symbol, with this parent.
pub spec fn has_child(entries: [Entry<Int>], parent: Int, symbol: Int) -> Bool {
  any entry in entries {
    entry.parent == parent and entry.token is :symbol(there) and there == symbol
  }
}

// No symbol is dropped with the brackets.
pub proof fn dropping_keeps_children(entries: [Entry<Int>], parent: Int, symbol: Int) {
  claim has_child(without_empty_branches(entries), parent, symbol)
    == has_child(entries, parent, symbol)
  decreases entries.size

  if entries.size > 0 {
    dropping_keeps_children(entries[..entries.size - 1], parent, symbol)
  }
}
