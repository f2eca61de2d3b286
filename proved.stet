// The root of the proofs, which users can't import. It has to stay in this folder, since Stet only
// proves a module for all its callers if a proved.stet beside it or above it imports it.

part proofs/calls

// These say what must never happen to a user's plant, in terms of the calls that users make.
part proofs/harms/ancestry, proofs/harms/context, proofs/harms/cut_between_steps
part proofs/harms/history, proofs/harms/luck, proofs/harms/step

import ./cutting { only_the_limb_goes, spared, spared_lacks_the_limb }
import ./lsystem { BadWeights, Growth, NoSymbol, Rewrite, Sequence, Site, TooLarge, Unbalanced }
import ./paths { is_next_above, is_next_ahead, is_next_below, lies_below, stays_open }
import ./sequence { Token, depth, has_no_empty_branch }
import ./steps {
  Entry, Fate, are_right_fates, cannot_fit, has_child, have_answers_of, is_rightly_refused,
  is_cut_off, is_right_fate, overflow_is_final, overflows, without_empty_branches,
  dropping_adds_nothing, dropping_keeps_children, written,
}
