// What the proof of `ancestors` needs.

part of generation

// One generation further back is the parent of the symbol that was reached.
proof fn origin_goes_on<S: Owned + Copy>(
  history: [Stage<S>],
  number: Int,
  index: Int,
  earlier: Int,
) {
  require 0 < earlier <= number
  claim origin(history, number, index, earlier - 1)
    == origin(history, earlier, origin(history, number, index, earlier), earlier - 1)
  decreases number

  if earlier < number
      and history.get(number) is some(stage)
      and stage.parents.get(index) is some(parent) {
    origin_goes_on(history, number - 1, parent, earlier)
  }
}
