type Part = stem | leaf | bud(Int)

fn shoot() -> Sequence<Part> { Sequence<Part>([:stem]).branch([:leaf]).then([:bud(2)]) }

test "a sequence is built from the root toward the tips" {
  expect "{shoot()}" == "stem [ leaf ] bud(2)"
  expect shoot().tokens == [:symbol(:stem), :open, :symbol(:leaf), :close, :symbol(:bud(2))]
  expect "{Sequence<Part>([])}" == ""
}

test "sequences are joined and grafted with their branches" {
  expect "{shoot().join(shoot())}" == "stem [ leaf ] bud(2) stem [ leaf ] bud(2)"
  expect "{shoot().graft(shoot())}" == "stem [ leaf ] bud(2) [ stem [ leaf ] bud(2) ]"
}

test "unbalanced tokens are refused with the reason" {
  expect Sequence<Part>.from_tokens([:open, :close, :close, :open]) fails :stray_close(2)
  expect Sequence<Part>.from_tokens([:open, :open, :open, :close]) fails :left_open(2)
  expect "{Unbalanced.stray_close(2)}" == "the bracket at index 2 closes no branch"
  expect "{Unbalanced.left_open(1)}" == "the sequence ends inside 1 branch"
}

test "balanced tokens are kept as they are" {
  expect Sequence.from_tokens(shoot().tokens) == shoot()
  expect "{Sequence<Part>.from_tokens([:open, :open, :close, :close])}" == "[ [ ] ]"
}
