# Reviews

## 2027-01-06, at 515798b

Two bugs were found: a slow step, and seeds that repeat another's luck. There was no panic, no lost data, and no wrong sequence, context or ancestry.

### What was tried
All of it ran in built programs that import the package.
- Known answers: Fibonacci algae up to exactly the limit, and the textbook signals toward the root and the tips.
- Edges: limits of 0 and 1, answers full of empty branches, tied, tiny, huge and -0.0 weights, and no alternatives.
- Shapes: branches and alternatives nested a million deep, and many side branches on one symbol.
- Cuts at sites that were just looked up, after 10 steps and after 5,000, and several cuts in a row.
- Luck: 604,800 fractions from 400 neighboring seeds, under ordinary and extreme labels. None repeated, and neighbors weren't correlated.
- A release of a program whose symbols are Texts, Bools, tuples with NaN, optionals, empty records, trees and sequences.
- The demo with 200 seeds, and the memory of long histories.

### Bugs

**1. A step takes minutes when many side branches stand on one symbol, and each asks what's ahead of it.**
- Input: the `Part` and `rules` of README.md's first example, whose leaves ask `site.toward_root()?.ahead()`. The start is `stem`, then `[ leaf ]` 250,000 times, then `bud(1)`, like a flower head or a star-shaped delta. The limit is 2,000,000. Take one step.
- Right answer: a step of well under a second. With a `stem` after each `[ leaf ]`, the start is larger, and the same step takes 0.05 s. README.md and NOTES.md warn of a cost only for the `_where` calls, and these rules use none.
- What it did: the step took 334 s. It took 0.26 s for 10,000 leaves and 4.7 s for 40,000, so the time grows with the square of their number. A few thousand leaves wouldn't be noticed.

**2. Some seeds repeat the luck of the default seed, 0.**
- Input: start from three symbols, and keep them at each step. Ask for `fraction(0)` under seed 0, and under seeds -7046029254386353131 and 4354685564936845354. Those are 1 and 2 times 0x9e3779b97f4a7c15, wrapped, so they're what a user gets who spreads seeds in the common way, by `i *% splitmix.increment`.
- Right answer: unrelated numbers. README.md and NOTES.md say that different symbols and seeds give them. README.md allows only for chance, among billions of symbols.
- What it did: the first symbol of each seed has the numbers of one of seed 0's symbols, a generation early.

  | Symbol | Generation 0 | 1 | 2 |
  |-|-|-|-|
  | Seed 0, first | 0.0216… | 0.6183679705141332 | 0.3755649557416628 |
  | Seed -7046029254386353131, first | 0.6183679705141332 | 0.3755649557416628 | 0.5557… |

  The other seed's first symbol starts with 0.5809088162109132 and 0.43051766477429076, which is a match with seed 0's second symbol in generations 1 and 2.

  Picks repeat too. Start from one `bud`, with `grow` of README.md's pruning trial. Ten steps under seed -7046029254386353131 grow exactly the plant that seed 0 grows by one step that keeps everything and then ten of `grow`, down to each stem's length. Small seeds showed nothing of the kind.

### For the owner to decide
These are documented, so they aren't counted as bugs.
- **Cutting a start that has empty branches moves the symbols before the cut.** Elsewhere it's safe to note several positions and cut from the highest down. In the start `S [ ] A B C D`, a cut at 6 (D) and then at 3 (A) leaves `S A B`, and not `S`: the second cut hit C, with no warning. NOTES.md's rule 11 requires this. Should the start lose its empty branches when it's given?
- **The size limit doesn't bound memory,** since every generation is kept. 5,000 steps on 1,000 Ints took 220 MB. README.md's figure for history is also a little low at some sizes: 1,025 symbols took 51 bytes each, where 1,024 took 44, which is some 7 KB more for each generation and not "a few hundred bytes".

The owner has already settled the other named gaps: the time of the `_where` calls, related whole numbers under one label, and a rule's own `TooLarge`. For that last one, the compiler refuses a `catch TooLarge` on a step whose rules can fail with it too.

## 2027-01-06, at 43f13e1

This second review looked where the first didn't, and found no new bug. The code hasn't changed since, so the two above are still open.

### What was tried
- A separate model in Python, on 3,000 random histories that mix steps, weighted picks, stumps, cuts, refusals and trials of trials, with Text symbols and the extreme seeds. Every generation's tokens, context, parents, ancestors, descendants, fractions and whole numbers agreed. Four steps were both too large and had bad weights further on. They failed with `TooLarge`, which README.md allows.
- Luck against known answers: how often a critical branching process survives, over 8 million seeds, and the spread of 20,000 random walks. No two of a tree's 4 million symbols shared a number, and seeds drawn from its symbols repeated none.
- Misuse by an importer: forging or editing a sequence's brackets, changing the limit, and keeping a site or a generation across a cut or a step. The compiler refuses each.
- A released program with rules stored in a record, filters that count or draw, symbols that are growths themselves, and 100 trials through `tasks.map`.
- One answer, nested a million deep, that's given for several symbols. Building, printing and restarting from a million tokens.
- The demo with 2,000 more seeds. Each picture was well-formed and had blossom, and no leaf or blossom was centered outside the frame.
- `stet prove deps` in an importer, `stet publish`, and building an importer for Python and JavaScript. Those two builds weren't run.

### For the owner to decide
None of these breaks a stated rule.
- **Brackets typed as symbols look just like real ones.** Textbooks write L-systems as strings, and `Sequence("F[+F]G".char_list())` prints as `F [ + F ] G`, though it has no branch. G then stands on `]`, and a cut at 3 leaves `F [ +`, with no warning. `from_tokens` is the right call. Should README.md show how to read such a string?
- **Each trial copies the whole history.** After 2,000 steps on 1,000 symbols, which took 0.08 s, trying each of the 1,000 cuts in a trial of its own and stepping once took 23 s. README.md says that it's a copy, but not what that costs. Is trying every cut of an old tree a use that has to be fast?
- **Building from the tip toward the root is quadratic.** `tree = Sequence([i]).graft(tree)` took 0.05 s for 10,000 levels, 1.1 s for 40,000 and 38 s for 160,000. Adding as many branches along one axis took under 0.01 s.
- **A published package can't spare its users the proofs.** `stet publish` passes, after several minutes. But it warns that a claim of `Growth.step` isn't proved for every importer, since the search reaches its limit, and that most other claims depend on it. So each program proves again the ones that it relies on, which took about 30 s in the release above.
- **An importer can't export the package's failures to Python.** An `export fn` that lists `TooLarge | BadWeights | NoSymbol` is refused there, as failing with a type "that's in a private module". It builds once it catches them, and builds for JavaScript as it is.
