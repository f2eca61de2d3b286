# Notes

## Open questions
None.

## Rules that must always hold
1. In every generation, even the start, my brackets are balanced and no branch is empty.
2. A rule's context follows the branches. A sibling branch is never taken for the way to the root, or for the way to the tips.
3. All my symbols are replaced at once. No rule sees what another wrote in the same step.
4. No generation is over my size limit, and one that fits isn't refused for its size.
5. A refused step or cut leaves everything as it was.
6. A cut removes the rest of its own branch, and nothing else.
7. A cut between steps leaves the same symbols and brackets as a step that cuts that symbol and keeps the others. It moves no symbol that comes before it, and changes no earlier generation.
8. Every symbol after the start leads back to the one that it came from. A symbol's descendants in a later generation are exactly those that have it as an ancestor.
9. Alternatives are picked in proportion to my weights, and the same seed grows the same thing.
10. What I do to one limb never changes the luck of another.
11. A trial given the same rules and cuts grows exactly what the original grew, and stepping or cutting either never changes the other.
12. Every seed other than 0 gives the picks and numbers that it has always given.

## Other rules
- A rule's cut acts in the step that makes it, so the new generation never shows the branch. The other rules of that step still see the branch as context.
- `NoSymbol` has the position that I gave.
- Weights needn't add up to 1.
- In a line of descent, a stump counts like any replacement.
- One symbol's whole numbers under one label lie equally far along their ranges.
- A trial can have trials of its own.
- Picks and numbers don't get slower as a growth gets older.
- A step that would be too large and also has bad weights is refused for the one that it meets first.
