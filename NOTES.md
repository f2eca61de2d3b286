# Notes

## Open questions
None.

## Rules that must always hold
1. My brackets are balanced in every generation.
2. A rule's context follows the branches. A sibling branch is never taken for the way to the root, or for the way to the tips.
3. All my symbols are replaced at once. No rule sees what another wrote in the same step.
4. No generation is over my size limit, and one that fits isn't refused for its size. A refused step leaves everything as it was.
5. A cut removes the rest of its own branch, and nothing else.
6. Every symbol after the start leads back to the one that it came from.
7. Alternatives are picked in proportion to my weights, and the same seed grows the same thing.
8. What I do to one limb never changes the luck of another.
9. A trial given the same rules and cuts grows exactly what the original grew, and stepping or cutting either never changes the other.
10. A symbol's descendants in a later generation are exactly those that have it as an ancestor.
11. A cut between steps leaves the same symbols and brackets as a step that cuts that symbol and keeps the others.
12. A cut between steps changes no earlier generation, and a refused cut changes nothing.
13. No generation has an empty branch, not even the start.
14. A cut between steps never moves a symbol that comes before it.
15. Every seed other than 0 gives the picks and numbers that it has always given.

## Other rules
- Whatever I give as a symbol stays one, even a `[` or a `]`. README.md has to warn of that, and show how to read a string that has branches.
- The size limit counts the symbols and brackets of one generation, after pruning. It doesn't limit the number of generations that are kept.
- A rule's cut acts in the step that makes it, so the new generation never shows the branch.
- A cut between steps takes the position of a symbol in the latest generation, which may be the start. It adds no generation. The latest keeps its number, and reads as pruned from then on, to my code and to the next step's rules. Positions after it close up.
- Each symbol that such a cut leaves has the parent and the luck that it had. Those removed are nobody's descendants.
- A cut at a bracket, or outside the generation, fails with `NoSymbol`, which has the position that I gave.
- A cut between steps takes time in proportion to the latest generation, however long the history is.
- "Parent" means ancestry: the symbol of the generation before. The neighbor toward the root is `toward_root`.
- Asking what's ahead takes no longer for the side branches on the way, also when I look past symbols. That may add at most 8 bytes to the history for each symbol or bracket, and mustn't make a step on an ordinary tree noticeably slower.
- Looking past symbols with a `_where` call costs time for each. If every symbol looks past a long run, a step's time grows with the square of that run.
- A rule's own failure reaches me unwrapped.
- A step drops the brackets of every branch that has no symbols, whether it was cut, erased or written that way by a rule.
- The start loses its empty branches when I give it to a growth. The size limit counts what's left, and positions and parents refer to that. No symbol's luck changes. A sequence that I'm only building keeps its empty branches.
- The rules aren't asked about symbols that a cut has removed, though other rules still see them as context in that step.
- Weights needn't add up to 1, and an alternative of weight 0 is never picked. A step is refused if a list that it has to pick from has a negative or NaN weight, or a total that's 0 or infinite. `BadWeights` then has the symbol's index and the whole of that list.
- A symbol's luck depends only on the seed and its line of descent. That line is its first ancestor's place among the symbols of the start, and then, for each step, its place among the symbols that the parent's answer wrote. Brackets aren't counted, a kept symbol is in first place, and a stump counts like any replacement. A place is fixed when the symbol is written, so a symbol that's later cut between steps still counts. Values, positions in the generation and the size limit play no part.
- Alternatives are picked by the symbol's luck, and each level of nesting is picked independently.
- Any symbol of any generation gives, under any whole-number label, a fraction (at least 0 and under 1), a whole number (between two bounds, both included, or none if the lowest is above the highest) and a number from the bell curve (mean 0, standard deviation 1, always finite). The first two are evenly spread.
- The same question always gets the same number, whoever asks and whenever, and asking changes nothing. Different symbols, labels, kinds and seeds give unrelated numbers, and none is related to any pick.
- Seeds that I spread in a usual way, such as multiples of 0x9e3779b97f4a7c15, have unrelated luck. I accept a repeat by rare chance, or between seeds that were worked out to collide.
- One symbol's whole numbers under one label may be related across bounds: they lie equally far along their ranges. Two unrelated whole numbers need two labels.
- A trial is a separate growth as it stood at a generation: the generations up to that one, with their numbers, ancestry and luck, and the same seed and size limit. There's none for a generation that hasn't been grown. A trial can have trials of its own.
- A trial may be a copy, and README.md has to say that it takes time and memory in proportion to all the history that it copies.
- A trial has the cuts that had been made, when it was taken, in its generation and the earlier ones. It has no others until I make them in it.
- A symbol's descendants come in order. In its own generation, that's itself, and if its line has died out, the list is empty. For an earlier generation, or one that hasn't been grown, there's none.
- Picks and numbers don't get slower as a growth gets older, and finding one symbol's descendants doesn't search a whole generation. Luck adds 8 bytes to the history for each symbol or bracket, and at most 50% to the time of a step. The 8 bytes don't cover a generation's fixed costs, such as a list's header and the allocator's rounding.
