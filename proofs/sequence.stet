// What the proofs of `join` and `graft` need.

part of sequence

// A part of a list rises and falls as it would alone. Users' programs prove this file again for
// their own symbols, and without this lemma that search is long, and may fail.
proof fn depth_within<S>(whole: [Token<S>], part: [Token<S>], start: Int) {
  require 0 <= start <= whole.size - part.size
  require every index, token in part { depth_change(whole[start + index]) == depth_change(token) }
  claim every at in start..=start + part.size {
    depth(whole, at) == depth(whole, start) + depth(part, at - start)
  }
}
