import lsystem { Growth, Rewrite, Site, TooLarge }
import ./letters { grow, numbers, parse, spell, start }

// A and B each fork or lengthen.
fn growing(site: Site<Char>) -> Rewrite<Char> {
  bud = site.symbol
  if bud == 'S' { return :keep }

  :one_of([(1.0, :replace(parse("S[{bud}]{bud}"))), (1.0, :replace(parse("S{bud}")))])
}

fn grown(steps: Int, seed: Int = 0) -> Growth<Char> {
  var growth = start("S[A]B", size_limit: 2000, seed: seed)
  _ = grow(edit growth, steps, growing)
  growth
}

// Returns the text, the parents and the numbers of each generation.
fn record(growth: Growth<Char>) -> List<(Text, List<(Int?, (F64, Int?, F64))>)> {
  List.filled_by(growth.latest().number + 1, number => {
    generation = growth.generation(number) else panic("it has been grown")
    sites = generation.sites()
    (
      spell(generation),
      sites.map(site => (site.parent().map(parent => Int(parent.index)), numbers(site))),
    )
  })
}

// Returns the symbols and fractions in generation 8 that came from an index of the start.
fn limb(growth: Growth<Char>, index: Int) -> List<(Char, F64)>? {
  sites = try growth.generation(0)?.site(index)?.descendants(8)
  sites.map(site => (site.symbol, site.fraction(0)))
}

test "a limb that isn't cut grows as it did, for each of 200 seeds" {
  for seed in 0..200 {
    var original = grown(3, seed)
    original.step(_ => :keep)
    _ = grow(edit original, 4, growing)

    var trial = try original.trial(3)
    trial.step(site => if site.index == 2 { :cut } else { :keep })
    _ = grow(edit trial, 4, growing)

    expect (try limb(original, 4)).size >= 8 and limb(trial, 4) == limb(original, 4)
    expect (try limb(original, 2)).size >= 8 and limb(trial, 2) == []
  }
}

test "a limb grows as it did when another is cut between steps, for each of 200 seeds" {
  winter = each(0, 3)
  for seed in 0..200 {
    original = grown(8, seed)
    var trial = try original.trial(winter)
    trial.cut(2)
    _ = grow(edit trial, 8 - winter, growing)

    // A cut in the start moves B there.
    last = (try trial.generation(0)).tokens().size - 1
    expect (try limb(original, 4)).size >= 9 and limb(trial, last) == limb(original, 4)
    expect not spell(trial.latest()).contains("A")
  }
}

test "a trial regrows a pruned original, given the same rules and cuts" (seed: Int) {
  var original = grown(3, seed)
  original.cut(2)
  _ = grow(edit original, 3, growing)

  var earlier = try original.trial(1), same = try original.trial(3)
  _ = grow(edit earlier, 2, growing)
  earlier.cut(2)
  _ = grow(edit earlier, 3, growing)
  _ = grow(edit same, 3, growing)
  expect record(earlier) == record(original) and record(same) == record(original)
}

test "a trial has the generations up to its own, and regrows the rest" (seed: Int) {
  original = grown(8, seed)
  before = record(original)
  var trial = try original.trial(3)
  expect record(trial) == before[..=3] and trial.generation(4) is none
  expect (try trial.generation(0)?.site(2)).descendants(4) is none
  expect trial.seed == seed and trial.size_limit == 2000

  _ = grow(edit trial, 5, growing)
  expect record(trial) == before

  trial.step(growing)
  expect trial.latest().number == 9 and original.latest().number == 8
  expect record(original) == before
}

test "there's a trial from each generation that has been grown, and from no other" {
  original = grown(8)
  for number in 0..=8 {
    expect original.trial(number).map(record) == record(grown(number))
  }

  expect original.trial(each(-1, 9, Int.min_value(), Int.max_value())) is none
}

test "stepping the original leaves its trial alone" {
  var original = grown(3)
  trial = try original.trial(each(1, 3))
  before = record(trial)
  original.step(_ => :cut)
  expect record(trial) == before
}

test "a trial can have trials of its own" {
  var trial = try grown(8).trial(3)
  trial.step(site => if site.index == 2 { :cut } else { :keep })
  _ = grow(edit trial, 2, growing)

  var after_cut = try trial.trial(4), before_cut = try trial.trial(2)
  _ = grow(edit after_cut, 2, growing)
  _ = grow(edit before_cut, 6, growing)
  expect record(after_cut) == record(trial) and record(before_cut) == record(grown(8))
  expect trial.trial(7) is none
}

test "a trial is held to the same size limit" {
  var trial = try start("AB", size_limit: 3).trial(0)
  expect trial.step(_ => :replace(parse("AA"))) fails TooLarge { size_limit: 3 }
}

test "a cut reaches another limb through a rule that looks at context" {
  var original = start("S[A]B")
  original.step(_ => :keep)
  var trial = try original.trial(0)
  trial.step(site => if site.symbol == 'A' { :cut } else { :keep })

  expect grow(edit original, 1, thrive_alone) == ["S[A]B"]
  expect grow(edit trial, 1, thrive_alone) == ["SBB"]
}

fn thrive_alone(site: Site<Char>) -> Rewrite<Char> {
  if site.toward_root()?.toward_tips().size == 1 { :replace(parse("BB")) } else { :keep }
}
