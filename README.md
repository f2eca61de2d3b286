# lsystem

This is a Stet package for L-systems. An L-system starts from a short sequence of symbols, and replaces every symbol at once, over and over. A few rules, such as "a bud becomes a stem, a leaf and another bud", can then grow a whole tree. That makes it good for things that branch and repeat themselves, such as plants, river deltas and musical forms.

You bring the symbols, a start and the rules. Brackets mark side branches, so `stem [ leaf ] bud` is a stem with a leaf on its side and a bud at its tip. Your rules can test a symbol's parameters, look along the branches, pick among weighted alternatives and cut. The package keeps every generation, for you to draw or play, and traces each symbol to its parent and its descendants. You can also go back, cut a limb, and see what the cut did.

Start with the example below. Before you grow anything large, read [Pitfalls](#pitfalls) and [Costs and limits](#costs-and-limits).

## Grow a first plant

Make a program, and add the package to it:

```sh
stet new garden tool empty
cd garden
stet add PATH/TO/THIS/FOLDER plants/lsystem
```

Save this as src/main.stet, and run it with `stet run src/main.stet`. It prints four generations, and then where the flower came from.

```stet
import plants/lsystem { Growth, Rewrite, Sequence, Site }

// The symbols are any type of yours, and their parameters are what its cases hold.
type Part = bud(Int) | stem | leaf | flower

fn rules(site: Site<Part>) -> Rewrite<Part> {
  match site.symbol {
    :bud(vigor) if vigor > 0 =>
      :replace(Sequence<Part>([:stem]).branch([:leaf]).then([:bud(vigor - 1)]))
    :bud(_) => :one_of([(3.0, :replace(Sequence([:flower]))), (1.0, :cut)])

    // A leaf falls once the stem that it stands on has a flower ahead of it.
    :leaf if site.toward_root()?.ahead()?.symbol == :flower => :cut
    else => :keep
  }
}

fn main() {
  var growth = Growth.new(Sequence<Part>([:bud(2)]), size_limit: 1000, seed: 1)
  for _ in 0..4 {
    growth.step(rules)
    Console.print("{growth.latest()}")
  }

  tip = growth.latest().sites().last() else return
  Console.print("{tip.symbol} came from {tip.ancestors().map(site => "{site.symbol}").join(", ")}")
}
```
```text
stem [ leaf ] bud(1)
stem [ leaf ] stem [ leaf ] bud(0)
stem [ leaf ] stem [ leaf ] flower
stem [ leaf ] stem flower
flower came from flower, bud(0), bud(1), bud(2)
```

demo/ is a larger example, which draws a cherry tree whose limbs thicken by a signal toward the root, and which flowers by a signal toward the tips. In this package's folder, build it with `stet build demo/main.stet -o tmp/cherry`, and run `tmp/cherry 7 > tmp/cherry.svg`, with any seed.

## Guide

### Write a sequence

Begin with `Sequence(symbols)`. Then call `.then(symbols)` to go on along the axis, and `.branch(symbols)` for a side branch. `.join` and `.graft` do the same with a whole sequence, for branches within branches.

`Sequence.from_tokens` takes a list of `:symbol(s)`, `:open` and `:close`, and fails with `Unbalanced` unless the brackets match. This program uses it to read a string as the textbooks write one:

```stet
import plants/lsystem { Growth, Sequence, Token }

// Fails with `Unbalanced` unless the brackets match.
fn parse(text: Str) -> Sequence<Char> {
  var tokens = List<Token<Char>>()
  for letter in text.chars {
    tokens.push(match letter {
      '[' => :open
      ']' => :close
      else => :symbol(letter)
    })
  }

  Sequence.from_tokens(tokens)
}

fn main() {
  var growth = Growth.new(parse("F[+F]G"), size_limit: 100)
  Console.print("{growth.latest()} has {growth.latest().sites().size} symbols")

  base = growth.latest().site(5)?.toward_root() else panic("G stands on a symbol")
  Console.print("G stands on the {base.symbol} at {base.index}")

  growth.cut(3)
  Console.print("a cut at 3 leaves {growth.latest()}")

  _ = parse("F[+F") catch e { Console.print("F[+F is refused: {e}") }
}
```
```text
F [ + F ] G has 4 symbols
G stands on the F at 0
a cut at 3 leaves F [ + ] G
F[+F is refused: the sequence ends inside 1 branch
```

### Grow it

`Growth.new(start, size_limit, seed)` begins a growth, and each `growth.step(rules)` adds a generation. The rules are a function or a closure, and can differ in each step. They're asked once about each symbol, in order, apart from those that a cut has removed. They give one of these answers:

| Answer | What becomes of the symbol |
|-|-|
| `:keep` | It stays. |
| `:replace(sequence)` | The sequence takes its place. An empty one erases it. |
| `:cut` | It's removed, with the rest of its branch. |
| `:cut_after(sequence)` | The same, and the sequence is left as a stump. |
| `:one_of([(weight, answer), …])` | One answer is picked, in proportion to its weight, by the symbol's luck. Alternatives can be nested, and each level is picked independently. |

An alternative of weight 0 is never picked.

A branch with no symbols left loses its brackets. The start loses its empty branches too, when you give it to `Growth.new`, and the size limit, positions and parents all go by what's left. A sequence that you're only building keeps them.

A step fails with `TooLarge` if the generation would have more than `size_limit` symbols and brackets. It fails with `BadWeights` if a list that it has to pick from has a negative or NaN weight, or no finite total above 0. If your rules fail, their failure reaches you as it is. A step that fails changes nothing.

### Look along the branches

A rule is given a `Site`, which is a symbol in its place. From there it can look at its context. In `A [ B C ] [ D ] E`, it sees these:

| Call | Gives | From A | From D |
|-|-|-|-|
| `toward_root()` | The symbol that it stands on | none | A |
| `toward_tips()` | The symbols that stand on it | B, D, E | an empty list |
| `ahead()` | The next on its own axis | E | none |

Each call gives sites, so a rule can look further by calling again. Each also has a form that looks past symbols such as turns, as in `toward_root_where(part => part is not :turn(_))`.

### Read the result

Get a generation from `growth.latest()` or `growth.generation(number)`, where 0 is the start. It has `tokens()` to draw or play, `sites()` for all its symbols, and `site(index)` for one. An index is a position among the generation's symbols and brackets, from 0.

A site's `parent()` is the symbol of the generation before that it came from, and `ancestors()` goes back to the start. `descendants(number)` gives the symbols of that generation that came from it, in order. In its own generation that's itself, and the list is empty if its line has died out. It's none for an earlier generation, or one that hasn't been grown.

### Ask for random numbers

Any site of any generation gives random numbers, under any Int that you choose as a label:

| Call | Gives |
|-|-|
| `fraction(label)` | An F64 that's at least 0 and under 1, evenly spread |
| `whole_number(label, lowest, highest)` | An Int between the two, both included, evenly spread. It's none if the lowest is above the highest |
| `bell_curve(label)` | A finite F64 from the bell curve of mean 0 and standard deviation 1 |

The same question always gets the same answer, whether a rule asks or your drawing code does, and asking changes nothing. Different symbols, labels, kinds and seeds give unrelated numbers, and none is related to any pick. Seeds may be small, or spread out, as the multiples of 0x9e3779b97f4a7c15 are.

Numbers and picks come from the symbol's **luck**, which depends only on the seed and its line of descent. That line is its first ancestor's place among the symbols of the start, and then, for each step, its place among the symbols that the parent's answer wrote. A kept symbol is in first place. Brackets aren't counted, and a later cut changes no symbol's place.

### Cut between steps

`growth.cut(index)` prunes the latest generation. It leaves just what a step would that cut that symbol and kept the others, but adds no generation. The latest, even if it's the start, keeps its number and reads as pruned from then on, to you and to the next step's rules. Each symbol that's left keeps its parent and its luck, and those that are removed are nobody's descendants. A cut at a bracket, or outside the generation, fails with `NoSymbol` and changes nothing.

### Try a cut and compare

`growth.trial(number)` gives a separate growth as it stood at that generation, or none if that hasn't been grown. It has a copy of the generations up to that one, and the same seed and size limit. Given the same rules and cuts it grows just what the original grew, so any difference comes from what you did differently. Here one limb is cut, and the other grows as it did:

```stet
import plants/lsystem { Growth, Rewrite, Sequence, Site }

type Part = bud | stem(Int)  // A stem has a length.

fn grow(site: Site<Part>) -> Rewrite<Part> {
  if site.symbol is not :bud { return :keep }

  length = site.whole_number(0, 1, 9) else panic("1 is below 9")
  shoot = Sequence<Part>([:stem(length)])
  :one_of([
    (1.0, :replace(shoot.then([:bud]))),
    (1.0, :replace(shoot.branch([:bud]).then([:bud]))),
  ])
}

// Prints what each bud of the start has become.
fn report(name: Str, growth: Growth<Part>) {
  start = growth.generation(0) else panic("there's always a start")
  for site in start.sites().filter(site => site.symbol is :bud) {
    limb = site.descendants(growth.latest().number) else panic("the latest has been grown")
    Console.print("{name}, bud at {site.index}: {limb.map(part => part.symbol)}")
  }
}

fn main() {
  sapling = Sequence<Part>([:stem(5)]).branch([:bud]).then([:bud])
  var original = Growth.new(sapling, size_limit: 1000, seed: 1)
  for _ in 0..3 { original.step(grow) }

  // Go back to generation 1, cut the side limb at its base, and regrow.
  var trial = original.trial(1) else panic("generation 1 has been grown")
  trial.cut(2)
  for _ in 0..2 { trial.step(grow) }

  report("original", original)
  report("trial", trial)
}
```
```text
original, bud at 2: [stem(2), stem(8), stem(5), bud, stem(3), bud, bud]
original, bud at 4: [stem(4), stem(1), stem(2), bud, bud, stem(4), bud, bud, stem(3), stem(4), bud]
trial, bud at 2: []
trial, bud at 4: [stem(4), stem(1), stem(2), bud, bud, stem(4), bud, bud, stem(3), stem(4), bud]
```

## Pitfalls

**Brackets that you give as symbols make no branch.** A symbol can be anything, so whatever you give as one stays one. `Sequence("F[+F]G".char_list())` prints as `F [ + F ] G`, but it's six symbols in a row, and context and cuts treat it so. Turn a string's brackets into `:open` and `:close`, as `parse` does [above](#write-a-sequence).

**A rule's failure can look like the step's.** If a rule runs a growth of its own, catch that one's `TooLarge` and `BadWeights` in the rule.

**Positions after a cut close up,** so a second cut uses the new ones. No symbol before the cut moves, so you can note several positions in a generation and cut from the highest down.

**A kept symbol has fresh luck in each generation.** To keep an angle for life, put it in the symbol.

**One symbol's whole numbers under one label are related,** even if their bounds differ. Use a label for each purpose.

**Two symbols can repeat each other's luck,** under one seed or two, since a luck has only 64 bits. One way is by rare chance, which first becomes likely among billions of symbols. The other is between seeds that were worked out to collide, which anyone who reads luck.stet can do.

**The bell curve's last digits could change** in a later release of Stet, since it uses `ln` and `cos`. Picks and the other numbers only use the parts of `random` and `splitmix` that are promised to stay the same.

**Two trials compare only at equal numbers of steps.** Each step gives every symbol fresh luck, even one that keeps it. `cut` takes no step, so the two growths in the example stay the same age.

**A trial has only the cuts that were made before it was taken,** in its generation and the earlier ones. To repeat a later cut, make it again when the trial gets there.

**A cut still reaches other limbs through rules that look at context.** It doesn't change their luck, but a rule that looks toward the root or the tips may see something else, and give another answer.

## Costs and limits

**The size limit doesn't bound memory.** It applies to each generation, and every generation is kept. History takes 32 bytes for each symbol or bracket, besides the tokens themselves, so 5,000 steps on 1,000 Ints take about 220 MB. Each generation also has an overhead, which can be much more than a few hundred bytes: one of 1,025 symbols takes some 7 KB more than one of 1,024. To let the history go in a long run, carry on with `Growth.new(growth.latest().sequence(), size_limit, new_seed)`, which starts new lines of descent.

**Each trial takes time and memory in proportion to all the history that it copies.** After 2,000 steps on 1,000 symbols, that's 2 million symbols for each trial, so trying each of the 1,000 cuts in a trial of its own takes hundreds of times as long as the growth did.

**A cut takes time in proportion to the latest generation,** however long the history is. Finding a symbol's descendants takes two binary searches for each generation on the way.

**Looking past symbols takes time for each of them.** If every symbol looks past a long run with a `_where` call, a step's time grows with the square of that run. Side branches on the way add no time to looking ahead. But `toward_tips()` enters each of them, so it's slow if thousands of leaves all ask it of one stem.

**Building from the tip toward the root is slow.** Grafting a growing sequence onto a new root, over and over, as in `tree = Sequence([root]).graft(tree)`, takes time that grows with the square of its size. To avoid that, list the tokens in order and call `from_tokens` once.

**Your program proves again the claims that it relies on,** for its own symbols and rules, even if the package is published. That can add half a minute or so to a proof or a release.

**A function that you export to Python has to catch the package's failures,** such as `TooLarge`, `BadWeights` and `NoSymbol`. Stet refuses to build one that passes them on.

## What's proved, and what's only tested

A proof covers every input, and a test only those that it tries. In short, the shape and ancestry of what grows are proved. Speed is only tested, and so is the fairness of picks and random numbers.

### What's proved

Brackets are balanced in every sequence and every generation, and no generation has an empty branch. The calls that build a sequence put symbols where they say. The calls that look toward the root, toward the tips and ahead give exactly the nearest wanted symbols on those paths, and never one in a sibling branch. `toward_tips_where` gives them in order.

The start is what you gave, less its empty branches, unless you cut it. A step adds one generation, and leaves the earlier ones alone. It writes exactly what your rules answer for each symbol, in order, less the empty branches, and no rule sees what another wrote. Of a list of alternatives, it writes one whose weight is above 0. `latest`, `generation`, `site` and `sites` read back what was grown.

A step that fails changes nothing. No generation is over the limit, and `TooLarge` only comes if the new one wouldn't fit. A step never picks from a list of bad weights, and refuses no other list, nor one inside an alternative of weight 0. `BadWeights` has a symbol's index, and the whole of a bad list that your rules gave for it.

A rule's cut leaves nothing of the rest of its branch but the stump, and removes no other symbol. A cut between steps leaves the same symbols and brackets as a step that makes just that cut. Each symbol that's left has the parent and the luck that it had, and those before the cut keep their positions. Such a cut adds no generation, and changes no earlier one. It's refused exactly when there's no symbol at that position, and then changes nothing. What's said here of brackets, context, descendants and the limit still holds afterward.

Each symbol's parent is the one that was kept or replaced to make it, and only those of the start have none. `ancestors` follows the parents all the way to the start. A symbol's descendants in a later generation are exactly those that have it as an ancestor, in order and once each, and in its own generation it's just itself. There's no answer exactly when the generation is an earlier one, or hasn't been grown.

In growths of one seed, symbols with the same line of descent have the same luck and give the same numbers, whatever their values, the limits, or what was done to other limbs. A fraction is at least 0 and under 1. A whole number is within its bounds, and is none exactly when the lowest is above the highest.

There's a trial for each generation that has been grown, and for no other. It's an exact copy of the growth up to that generation, with the cuts made in it. Stepping or cutting a trial never changes the original, or the other way around.

Every call in the guide ends, and never panics, if that's true of the functions that you pass it. The same goes for printing.

### Where the proofs stop

The package is generic, so the proofs are checked for symbols of Int, under rules that may give any answer. The claims on the package's own functions are also checked for the demo's symbols, as far as it uses them. All of them assume what std and `random` claim. They don't say how long a call takes, and any call can still run out of memory.

What's said of your rules' answers, or of which symbols you want, only covers functions that change nothing and use no port. What's said of `TooLarge` and `BadWeights` is about the step's own refusals, and not those that your rules fail with.

The proofs don't say which alternative is picked. So where there are alternatives, `TooLarge` and `BadWeights` are only proved to be right for some possible picks, which may not be the ones that were made.

### What's only tested

It's only tested that picks follow a symbol's luck, and are in proportion to the weights at any scale and any level of nesting. The same goes for what follows from a pick: only what's picked counts toward the limit, picking an alternative whose own list is bad refuses the step, a trial regrows what the original grew, and a limb picks the same when another is cut.

Samples of up to 100,000 show that fractions and whole numbers are evenly spread, that the bell curve has its shape, and that different symbols, labels, kinds, seeds and picks are unrelated. Other tests show that the bell curve is finite at the extreme draws, and that no luck repeats in a long growth, or among seeds that are spread in the usual ways. The picks and numbers of over 100 seeds are recorded, so a change to them would be noticed.

Tests also check that the rules are asked once about each symbol that isn't cut off, in order, that a rule's own failure reaches you, and that rules which keep a count work. They check the order of `toward_tips`, how sequences and failures print, and the numbers in `Unbalanced` and `TooLarge`.

Speed is tested by test/large.stet, which takes a few seconds. Among other things, it grows a generation of 4 million symbols and brackets, steps on flower heads of 250,000 leaves, picks through alternatives nested a million deep, and cuts after each of 200,000 steps. It would notice if side branches slowed looking ahead, or if a long history slowed picks or cuts. Two more scripts check that the three programs on this page print what it shows, and that a program which imports the package can prove it for two kinds of symbol.

Last, context, starts, steps, cuts, alternatives and ancestry are compared with a slow model that works on real trees. That would catch a mistake in the definitions that the proofs use.

## Run the tests and proofs

In this package's folder, run these. A change has to pass the last two.

```sh
stet test                       # The quick tests take a few seconds.
stet prove --thorough           # The proofs take a few minutes the first time.
stet test --thorough --scripts  # This tries more inputs, and runs the scripts in test/.
```

The tests are in tests/, and the slow model is tests/model.tests. Most claims stand at the top of the function that they're about, in terms that paths.stet and steps.stet define. The rest are in proofs/, where proofs/harms/ says what must never happen to your plant. `stet prove --list-claims` lists them with their verdicts.
