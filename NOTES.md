# Notes

## Rules that must always hold
1. Running a plan gives the same bytes as copying from an untouched snapshot. So does taking all of
   its ticks, even if I overwrite the scratch wherever I needn't keep it.
2. A byte outside all destinations never changes, not even for a moment.
3. Moves that want different things in the same byte are refused.
4. Scratch is used only when no remaining byte can be safely copied directly, and never more of it
   than I offered. So a duplicate that the moves have made breaks a cycle first, and scratch is never
   used early to save steps or to meet my limit. One save may take a range as large as the scratch,
   and the pieces of a cut save count as one use.
5. The byte count is exactly what a run writes, whatever the memory holds.
6. The checker accepts a plan only if every byte comes from where I asked and nothing else is
   written, however large the memory is. It never traces more bytes than my limit.
7. I never get a plan with more steps than my limit, and a plan that's within it is never refused
   for its length. A spread's limit counts the steps after cutting.
8. No tick costs more than my budget, and its stated cost is exactly that of the steps it takes.
9. Spreading cuts a step only between words. If every move reads and writes whole words, and I offer
   whole words of scratch, every step takes whole words, and so spreading by words never tears one.
10. If the moves can be taken one at a time with no scratch, reading each old byte from wherever it
    lies by then, the plan's length doesn't follow their sizes. Moves that overlap or touch, and
    travel together, count as one.

## Other rules
These are the rules that neither SPEC.md nor README.md gives.

**Planning**
- Destinations that overlap and agree are no conflict, so a move that's listed twice is accepted. A
  constant conflicts with any copy to the same byte, since the memory's contents aren't known.
- A copy of a range onto itself costs nothing, but it conflicts with any move that would change it.
- A move of no bytes does nothing, but it still has to lie within the memory.
- If there are several faults, a move that's out of bounds is reported first, then a conflict, and
  then the limit. A cycle that lacks scratch may get either refusal once the limit is passed.
- A refusal's text writes the limit with commas, as in "the plan needs more than 4,000,000 steps".
- With more than 2^29 separate ranges, even one that isn't on a circle may be split.

**Running, checking and handwritten steps**
- A run accepts a larger memory or scratch area than the plan needs, and leaves the rest alone.
- If a plan has several flaws, `check` names the first move that's out of bounds. Or else it fails
  for its limit, or names the first stray write, or the lowest wrong byte of the first move that has
  one.
- `check`'s limit counts a move's source even if no step reads it, and a stray write's bytes too.
- Handwritten steps that are out of bounds are reported before a byte count that's too large.
- A handwritten save or restore of no bytes still counts toward the plan's scratch size, but not
  toward the cut plan's.

**Spreading**
- A plan that writes nothing has no ticks, whatever the budget.
- A word may be larger than the memory.
- I must keep the scratch for a byte that a later tick reads, even if no step ever saved it.
- A range's last read is of its addresses, whether they hold old or new bytes by then.
- A range that's empty or backward is never touched, and nor is any byte outside the memory.
