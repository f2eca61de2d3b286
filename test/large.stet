// Tries the package at its largest sizes, in a built program.

import lsystem { Growth, Rewrite, Sequence, Site, TooLarge }

fn check(holds: Bool, what: Str) {
  if not holds { panic("it's false that {what}") }
}

const time_limit = 10s

data Deadline { job: Str, end: MonotonicTime }

fn Deadline.check(self) {
  check(Clock.monotonic() < @end, "{@job} took under {time_limit}")
}

// Checks the time when the work ends. The work is given the deadline, so that it can check sooner.
fn timed<E>(job: Str, work: fn(Deadline) fails E) {
  deadline = Deadline { job, end: Clock.monotonic() + time_limit }
  work(deadline)
  deadline.check()
}

// A bud has a vigor, and a stem counts the stems between it and the root.
type Part = bud(Int) | stem(Int) | leaf | flower

// Returns the stem that grows in a bud's place.
fn stem_for(site: Site<Part>) -> Sequence<Part> {
  height = if site.toward_root()?.symbol is some(:stem(below)) { below + 1 } else { 0 }
  Sequence<Part>([:stem(height)])
}

// Each bud forks in two, and loses no vigor.
fn fork(site: Site<Part>) -> Rewrite<Part> {
  if site.symbol is not :bud(_) { return :keep }

  :replace(stem_for(site).branch([site.symbol]).then([site.symbol]))
}

fn grow_wide(steps: Int) {
  size = 4 * 2.pow(steps) - 3
  var growth = Growth.new(Sequence<Part>([:bud(1)]), size_limit: size)
  for _ in 0..steps { growth.step(fork) }

  growth.step(fork) catch TooLarge(_) {}
  latest = growth.latest()
  check(latest.number == steps and latest.tokens().size == size, "only the last step was refused")

  tip = latest.site(size - 1) else panic("the last token is a bud")
  check(tip.toward_root()?.symbol == :stem(steps - 1), "the last bud stands on the highest stem")
  check(tip.ancestors().size == steps, "the last bud has an ancestor in each generation")
  check(
    tip.ancestors().all(site => site.index == site.generation.tokens().size - 1),
    "the last bud came from the last bud of each generation",
  )

  // The lowest side branch holds half of the tree.
  luck = tip.fraction(0)
  growth.cut(2)
  check(growth.latest().tokens().size == (size - 1) / 2, "the cut took one limb")
  check(growth.latest().sites().last()?.fraction(0) == luck, "the last bud has kept its luck")
}

// A signal runs down a filament, by one symbol in each generation.
fn grow_long(steps: Int) {
  var growth = Growth.new(Sequence(List.filled(steps, false)).then([true]), size_limit: steps + 1)
  for _ in 0..steps {
    growth.step(site => if site.ahead()?.symbol == true {
      :replace(Sequence([true]))
    } else {
      :keep
    })
  }

  check(growth.latest().sites().all(site => site.symbol), "the signal has reached the root")

  line = growth.latest().sites()[steps / 2].ancestors()
  check(line.size == steps, "a symbol has an ancestor in each generation")
  check(line.all(site => site.index == steps / 2), "a symbol has stayed in its place")
}

// A rule folds a long list of chances into alternatives that are each nested in the one before.
fn choose_deep(levels: Int) {
  var growth = Growth.new(Sequence<Part>([:bud(1)]), size_limit: 1)
  growth.step(_ => {
    var answer = Rewrite<Part>.replace(Sequence<Part>([:stem(7)]))
    for _ in 0..levels { answer = :one_of([(0.0, :cut), (1.0, answer)]) }
    answer
  })

  check("{growth.latest()}" == "stem(7)", "the innermost answer was written")
}

// Each symbol doubles, and is then asked for its two.
fn find_descendants(count: Size) {
  var growth = Growth.new(Sequence(List.filled_by(count, at => at)), size_limit: 2 * count)
  growth.step(site => :replace(Sequence([site.symbol, site.symbol])))

  start = growth.generation(0) else panic("there's always a start")
  for site in start.sites() {
    pair = site.descendants(1) else panic("generation 1 has been grown")
    check(
      pair.map(child => Int(child.index)) == [2 * site.index, 2 * site.index + 1],
      "a symbol's descendants are its own two",
    )
  }
}

fn toss(site: Site<F64>) -> Rewrite<F64> {
  fraction = site.fraction(0)
  :one_of([(1.0, :replace(Sequence([fraction]))), (1.0, :replace(Sequence([-fraction])))])
}

// Each symbol asks for a fraction and picks in every step. A trial then regrows the last ten.
fn grow_old(count: Size, steps: Int) {
  var growth = Growth.new(Sequence(List.filled(count, 0.0)), size_limit: count)
  for _ in 0..steps { growth.step(toss) }

  var trial = growth.trial(steps - 10) else panic("that generation has been grown")
  for _ in 0..10 { trial.step(toss) }
  check(trial.latest().tokens() == growth.latest().tokens(), "the trial grew the same")

  line = trial.generation(0)?.site(count / 2)?.descendants(steps) else panic("it has been grown")
  check(line.map(site => Int(site.index)) == [count / 2], "a symbol has stayed in its place")
}

// A row is kept for many steps, and then cut from its tip, one symbol at a time.
fn cut_old(count: Size, steps: Int) {
  var growth = Growth.new(Sequence(List.filled_by(count, at => at)), size_limit: count)
  for _ in 0..steps { growth.step(_ => :keep) }
  for _ in 0..count { growth.cut(growth.latest().tokens().size - 1) }

  check(growth.latest().number == steps and growth.latest().tokens().is_empty(), "all was cut")
  check(growth.generation(steps - 1)?.tokens().size == count, "the generation before is whole")
}

// Each generation is tiny, so these cuts would only be slow if they went through the history.
fn cut_every_winter(years: Int) {
  var growth = Growth.new(Sequence<Part>([:bud(1)]), size_limit: 2)
  for _ in 0..years {
    growth.step(_ => :replace(Sequence<Part>([:bud(1), :bud(1)])))
    growth.cut(1)
  }

  check(growth.latest().number == years and "{growth.latest()}" == "bud(1)", "one bud is left")
}

// These are the rules of the README's first example, but for the stems' heights.
fn blossom(site: Site<Part>) -> Rewrite<Part> {
  match site.symbol {
    :bud(vigor) if vigor > 0 => :replace(stem_for(site).branch([:leaf]).then([:bud(vigor - 1)]))
    :bud(_) => :one_of([(3.0, :replace(Sequence([:flower]))), (1.0, :cut)])
    :leaf if site.toward_root()?.ahead()?.symbol == :flower => :cut
    else => :keep
  }
}

// Returns a symbol with `count` side branches on it.
fn whorl<S: Owned + Copy>(base: S, side: S, count: Size) -> Sequence<S> {
  var sequence = Sequence<S>([base])
  for _ in 0..count { sequence = sequence.branch([side]) }
  sequence
}

// Each leaf asks what's ahead of the one stem that they all stand on.
fn grow_flower_heads(leaves: Size) {
  head = whorl<Part>(:stem(0), :leaf, leaves)

  var budding = Growth.new(head.then([:bud(1)]), size_limit: 2_000_000)
  budding.step(blossom)
  check(
    budding.latest().sequence() == head.then([:stem(1)]).branch([:leaf]).then([:bud(0)]),
    "the leaves stayed below a bud",
  )

  var flowering = Growth.new(head.then([:flower]), size_limit: 2_000_000)
  flowering.step(blossom)
  check("{flowering.latest()}" == "stem(0) flower", "the leaves fell below a flower")

  var bare = Growth.new(head, size_limit: 2_000_000)
  bare.step(blossom)
  check(bare.latest().sequence() == head, "the leaves stayed with nothing ahead")
}

// Each L looks past a T that stands between two whorls.
fn look_past_whorls(leaves: Size) {
  start = whorl('S', 'L', leaves).join(whorl('T', 'L', leaves)).then(['F'])
  var growth = Growth.new(start, size_limit: 2_000_000), found = 0
  growth.step(site => {
    if site.symbol == 'L' and site.toward_root()?.ahead_where(next => next != 'T')?.symbol == 'F' {
      found += 1
    }

    :keep
  })

  check(found == 2 * leaves, "every L found the F")
}

// Side branches add no time to looking ahead, whatever their shape, even if they hold turns.
fn pass_any_side_branches(count: Size, deadline: Deadline) {
  turn = Sequence(['+'])
  for side in [turn, turn.then(['L']), Sequence<Char>([]).graft(turn), whorl('+', '+', 3)] {
    var node = Sequence(['S'])
    for _ in 0..count { node = node.graft(side) }

    // The same axis is a side branch too, where it has nothing after its last turn.
    axis = node.join(turn).join(node).join(turn)
    growth = Growth.new(axis.graft(axis).then(['F']), size_limit: 50 * count)
    stems = growth.latest().sites().filter(site => site.symbol == 'S')
    for _ in 0..count {
      found = stems.map(stem => stem.ahead_where(next => next != '+')?.symbol else '-')
      check(found == ['S', 'F', 'S', '-'], "each stem found what's ahead of it")
      check(stems.all(stem => stem.ahead()?.symbol == '+'), "a turn is just ahead of each stem")

      // If this were slow, the whole loop would take minutes.
      deadline.check()
    }
  }
}

fn main() {
  grow_wide(20)
  grow_long(2000)
  choose_deep(1_000_000)
  timed("finding descendants", _ => find_descendants(1_000_000))
  timed("a long run", _ => grow_old(count: 1000, steps: 5000))
  timed("cutting an old row", _ => cut_old(count: 1000, steps: 2000))
  timed("years of pruning", _ => cut_every_winter(200_000))
  timed("passing side branches", deadline => pass_any_side_branches(50_000, deadline))
  timed("growing flower heads", _ => grow_flower_heads(leaves: 250_000))
  timed("looking past whorls", _ => look_past_whorls(leaves: 125_000))
}
