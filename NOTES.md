# Notes

## Open questions about the spec
- Is a table "only reordered" if the layout also has unused bytes that the fields move into? I take
  it that it isn't. Those can free part of the room in front of the table, and then rule 4 makes it
  creep through that part, however much scratch there is.

## Rules that must always hold
1. Running a plan gives the same bytes as copying from an untouched snapshot.
2. A byte outside all destinations never changes, not even for a moment.
3. Moves that want different things in the same byte are refused.
4. Scratch is used only when no remaining byte can be safely copied directly, and never more of it
   than I offered. The pieces of a cut save count as one use.
5. The byte count is exactly what a run writes, whatever the memory holds.
6. The checker accepts a plan only if every byte comes from where I asked and nothing else is
   written, however large the memory is. It never traces more bytes than my limit.
7. I never get a plan with more steps than my limit, and a plan that's within it is never refused
   for its length. A spread's limit counts the steps after cutting.
8. No tick costs more than my budget, and its stated cost is exactly that of the steps it takes.
9. Taking all the ticks gives the same bytes as running the plan at once, even if I overwrite the
   scratch wherever I needn't keep it.
10. Spreading cuts a step only between words.
11. With a word size of 1, or none given, a step may be cut at any byte, and every spread and refusal
    is as it was before there were word sizes.
12. If the moves can be taken one at a time with no scratch, reading each old byte from wherever it
    lies by then, the plan's length doesn't follow their sizes. Moves that overlap or touch, and
    travel together, count as one.
13. If every move reads and writes whole words, and I offer whole words of scratch, every step takes
    whole words. So spreading that plan by words never tears one.

## Other rules
- Destinations that overlap and agree are no conflict, so a move that's listed twice is accepted.
- One save may take a range, up to the size of the scratch area.
- A duplicate that the moves have made breaks a cycle before scratch does, even at more steps.
- A step may read an old byte from a place that an earlier step copied it to.
- Scratch is never used early to save steps, not even to meet the limit.
- If one long table and a few small fields are only reordered, and my scratch holds the distance
  that the table slides, the plan's length doesn't follow the table's. A field is small if the table
  is over 8 times as long.
- A plan has no stored format.
- The limit counts the finished plan's steps, after joining, and never changes which they are.
- Planning's memory follows the moves and the steps, however many moves read the same bytes.
- A refusal's time and memory follow the moves and the limit, and not the plan's full length. As in
  any planning, its time also grows with each pair of moves in which one reads what the other writes.
- A refusal's text writes the limit with commas, as in "the plan needs more than 4,000,000 steps".
- A copy of a range onto itself costs nothing, but it conflicts with any move that would change it.
- A move of no bytes does nothing, but it still has to lie within the memory.
- A constant conflicts with any copy to the same byte, since the memory's contents aren't known.
- If there are several faults, a move that's out of bounds is reported first, then a conflict, and
  then the limit. A cycle that lacks scratch may get either refusal once the limit is passed.
- The order in which moves are listed doesn't affect the plan.
- Bytes that no step or move reads or writes cost `check` no time or memory, wherever they lie.
- If a plan has several flaws, `check` names the first move that's out of bounds. Or else it fails
  for its limit, or names the first stray write, or the lowest wrong byte of the first move that has
  one.
- `check`'s limit counts a move's source even if no step reads it, and a stray write's bytes too.
- A run accepts a larger memory or scratch area than the plan needs, and leaves the rest alone.
- Handwritten steps that are out of bounds are reported before a byte count that's too large.
- A handwritten save or restore of no bytes still counts toward the plan's scratch size, but not
  toward the cut plan's.
- With more than 2^29 separate ranges, even one that isn't on a circle may be split.
- A step costs the overhead plus the bytes that it writes, and so does each piece of a cut one.
- Ticks are filled in order. A step, or the rest of one, goes in whole if it fits. Otherwise its
  largest piece that fits and is cut between words goes in, if any, and the rest starts the next
  tick. Steps of no bytes are dropped, and no tick is empty.
- Words lie end to end from address 0 of the memory, and may be larger than it. A save is cut by the
  words that it reads, and any other step by those that it writes.
- A copy from memory to a higher address in memory is cut from its highest bytes down. Every other
  step is cut from its lowest up.
- A plan that writes nothing has no ticks. Any other is refused if the budget is less than the
  overhead plus the most bytes that one step has in one word, and that's reported before the limit.
- Spreading's time and memory follow the steps, and not the bytes that they cover. A refusal's
  follow the original steps and the limit.
- I must keep the scratch after a tick exactly when a later tick reads a scratch byte that no step
  writes in between, even one that no step ever saved.
- A range's last read is of its addresses, whether they hold old or new bytes by then.
- A range that's empty or backward is never touched, and nor is any byte outside the memory.
- A run of a spread takes each tick once, in order. Until it has finished, every call needs areas
  that are large enough for the whole cut plan, and one that fails keeps its place.
