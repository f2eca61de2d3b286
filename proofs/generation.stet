// What the proofs of `ancestors` and `step` need.

part of generation

// One generation further back is the parent of the symbol that was reached.
proof fn origin_goes_on<S: Owned + Copy>(
  history: [Stage<S>],
  number: Int,
  index: Int,
  earlier: Int,
) {
  require 0 < earlier <= number
  claim origin(history, number, index, earlier - 1)
    == origin(history, earlier, origin(history, number, index, earlier), earlier - 1)
  decreases number

  if earlier < number
      and history.get(number) is some(stage)
      and stage.parents.get(index) is some(parent) {
    origin_goes_on(history, number - 1, parent, earlier)
  }
}

// A stage that leads back to the last one, and inherits from it, carries a history on. Each kind of
// rules proves `step` again, and this keeps that search short.
pub proof fn one_more_stage<S: Owned + Copy>(history: [Stage<S>], next: Stage<S>, seed: Int) {
  spec last = history[history.size - 1]
  spec tokens = next.branching.tokens()

  require history.size > 0, is_lineage(history), has_lucks_of(history, seed)
  require leads_back(tokens, next.parents, last.branching.tokens())
  require are_in_order(next.parents, last.branching.tokens().size)
  require next.lucks.size == tokens.size,
    are_inherited(next.lucks, next.parents, next.places, last.lucks)

  claim is_lineage(history + [next]) and has_lucks_of(history + [next], seed)
}
