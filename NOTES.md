# Notes

## Open questions
- SPEC.md doesn't say what the size limit counts. Here it counts the symbols and brackets of one generation, after pruning, since both take memory. It doesn't limit the number of generations that are kept.
- SPEC.md doesn't say when a cut takes effect. Here it's in the step whose rule makes it, so no generation ever shows a branch that has been cut. (The cut symbol of the textbooks lingers for one generation.)
- SPEC.md uses "parent" both for the neighbor toward the root and for the symbol of the generation before. The package keeps `parent` for the second, and calls the first `toward_root`.
- SPEC.md doesn't say how long a step may take, and the size limit doesn't bound it closely. If every symbol looks past a long run of unwanted ones with a `_where` call, the time grows with the square of that run: 40,000 buds along one axis of turns take over a second. The alternative is to name the symbols to look past once for a whole growth, so that the links can skip them.

## Rules that must always hold
1. My brackets are balanced in every generation.
2. A rule's context follows the branches. A sibling branch is never taken for the way to the root, or for the way to the tips.
3. All my symbols are replaced at once. No rule sees what another wrote in the same step.
4. No generation is over my size limit, and one that fits isn't refused for its size. A refused step leaves everything as it was.
5. A cut removes the rest of its own branch, and nothing else.
6. Every symbol after the start leads back to the one that it came from.
7. Alternatives are picked in proportion to my weights, and the same seed grows the same thing.

## Other rules
- A step drops the brackets of every branch that has no symbols, whether it was cut, erased or written that way by a rule. The starting sequence is kept as it's given.
- The rules aren't asked about symbols that a cut has removed, though other rules still see them as context in that step.
- Weights needn't add up to 1, and an alternative of weight 0 is never picked. A step is refused if a list that it has to pick from has a negative or NaN weight, or a total that's 0 or infinite. `BadWeights` then has the symbol's index and the whole of that list.
