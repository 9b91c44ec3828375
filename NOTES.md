# Notes

## Open questions about the spec
- **Is every overlap of destinations a conflict?** We say no. Two moves conflict only if they give
  one byte different origins, so a move that's listed twice is accepted.
- **May one use of scratch save more than one byte?** We say yes. When no byte can be copied
  directly, one step saves a range, up to the size of the scratch area. Moving a 4-byte field from
  the front of a block to its end then takes 3 steps, where saving one byte could take a step for
  each byte of the block. A scratch size of 1 gives the smallest byte count.
- **Can a byte be "safely copied directly" if the value that it overwrites has a duplicate?** We say
  yes. A cycle is broken through a duplicate that the moves have already made, without scratch, even
  if that takes more steps. Rotating 16 KiB by 4 bytes takes 3 steps, but 8,194 if one of its bytes
  is also copied elsewhere.
- **May scratch be used early, to save steps?** We say no, as the spec does. Moving `8..16392` to 0
  and `0..8` to 16386 has no cycle, and takes 8,196 steps. With 8 bytes of scratch it could take 3.
- **Should a plan that's too large be refused?** We set no limit, so planning can run out of memory.
  Swapping two 8 MiB ranges through 1 byte of scratch takes 25 million steps, and 1.9 GB to plan.
  The alternatives are a limit that the caller gives, or a step that repeats.
- **Should a plan have a stored format?** We give it none, since it would have to stay readable. A
  caller can't put a Step in JSON or bytes without a type of their own.

## Rules that must always hold
1. Running a plan gives the same bytes as copying from an untouched snapshot.
2. A byte outside all destinations never changes, not even for a moment.
3. Moves that want different things in the same byte are refused.
4. Scratch is used only when no remaining byte can be safely copied directly, and never more of it
   than I offered.
5. The byte count is exactly what a run writes, whatever the memory holds.
6. The checker accepts a plan only if every byte comes from where I asked and nothing else is
   written, however large the memory is.

## Other rules
- A copy of a range onto itself costs nothing, but it conflicts with any move that would change it.
- A move of no bytes does nothing, but it still has to lie within the memory.
- A constant conflicts with any copy to the same byte, since the memory's contents aren't known.
- If there are several faults, a move that's out of bounds is reported before a conflict.
- The order in which moves are listed doesn't affect the plan.
- Bytes that no step or move reads or writes cost `check` no time or memory, wherever they lie.
- If a plan has several flaws, `check` names the first move that's out of bounds, or else the first
  stray write, or else the lowest wrong byte of the first move that has one.
- A run accepts a larger memory or scratch area than the plan needs, and leaves the rest alone.
- Handwritten steps that are out of bounds are reported before a byte count that's too large.
- A handwritten save or restore of no bytes still counts toward the plan's scratch size.
- With more than 2^30 separate ranges, even one that isn't on a circle may be split.
