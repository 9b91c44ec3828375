# Reviews

## 2027-01-07, at 118bafb
I found one bug, in the number of steps. I saw no wrong byte, cost, tick or access. Ranges below leave out their end.

### Bug: a shuffle of five fields takes thousands of steps, or is refused, where nine would do
**Input.** In N + 11 bytes with 64 of scratch, reorder four small fields and one table of N bytes. Every byte is read once and written once.

```stet
moves = [
  Move.range(from: 9, to: 0, size: 2),
  Move.range(from: 5, to: 2, size: 4),
  Move.range(from: 3, to: 6, size: 2),
  Move.range(from: 11, to: 8, size: n),
  Move.range(from: 0, to: n + 8, size: 3),
]
```

**What it did.** For N = 4,096 the plan has 2,738 steps, and takes 16 ticks with a budget of 2,000 and an overhead of 10. For N = 2^24 it's refused after 3 s: "the plan needs more than 4,000,000 steps". With a higher limit, that plan has 11,184,818 steps. Scratch as large as the memory doesn't help.

**The right answer** is a plan whose length doesn't follow the table's. The planner itself finds 9 steps for the mirror image of these moves, with addresses counted from the other end. Mirrored back, they are:
1. save `8..11` to scratch `0..3`
2. copy `11..N+11` to `8..N+8`
3. copy `0..3` to `N+8..N+11`
4. restore scratch `1..3` to `0..2`
5. copy `5..6` to `2..3`
6. restore scratch `0..1` to `5..6`
7. save `3..5` to scratch `0..2`
8. copy `6..8` to `3..5`
9. restore scratch `0..2` to `6..8`

For both sizes, these pass `check`, and have the long plan's byte count and scratch size. For N = 4,096 they take 3 ticks. README.md doesn't promise the fewest steps, but it puts long plans down to scratch being a last resort, and these nine keep that rule too. It also says that "a sliding table isn't cut into many steps where a few would do".

It's rare. Of 6,468 drawn shuffles of one such table and up to six small fields, 34 needed more than 300 steps, and for 12 of those the mirror image didn't.

### For the owner to decide
README.md or NOTES.md names each of these gaps. I tried them, and each could hurt a user.
- **Should words stay whole whatever the scratch size is?** In 16 bytes with 6 of scratch, swap `0..8` and `8..16`, and spread with a budget of 12 and a word size of 4. Tick 0 ends with "copy 8..14 to 0..6", so the word `4..8` is half new, and nothing in the spread warns of it. Every move is of whole words, and the scratch holds more than a word. When the scratch was a multiple of the word size, none of 20,000 drawn layouts of whole words had a piece that ended inside one.
- **Should `check` be able to end the caller's program?** In N = 2^40 bytes, move `4..N` to 0 and `0..4` to N - 4. It's planned at once, but `check` stops with "The program ran out of memory."
- **Should a refusal be cheap when bytes have many readers?** Reverse 32,000 4-byte words, and also copy all of them to 32,000 other places, in a memory of 4.1 GB. Refusing those 64,000 moves at a limit of 0 took 3 s and 3.8 GiB, and half as many took 1 GiB. README.md gives that cost for each pair of ranges, but NOTES.md says that a refusal's memory follows the moves and the limit.
- **Is scratch still a last resort when that costs the whole plan?** In N + 10 bytes with 64 of scratch, for N = 2^24, move `8..N+8` to 0 and `0..8` to N + 2. It's refused at the default limit, since it takes 8,388,612 steps, where one early save would make it 3. An earlier ticket accepted this rule.

### What I tried
All of it went through a separate program that added the package.
- 120,000 drawn layouts and handwritten plans of up to 90 bytes, against a new model of the spec and the tickets. It compared bytes, conflicts, each use of scratch, pieces, costs, kept scratch, accesses and least budgets. It included empty and repeated moves, and budgets, overheads and word sizes at or near the largest Int.
- The same plans and spreads with a limit of exactly their length and of one less, and with the moves reversed.
- 150,000 layouts with up to four tables of up to 2^50 bytes, at a limit of 1,000. Each was planned or refused within a millisecond.
- About 27,500 layouts with one or two sliding tables, each with seven scratch sizes and in mirror image. This found the bug.
- Eleven shapes at sizes of 100,000 and 400,000, such as a reversal, one word copied everywhere, one move repeated and a 16 MiB constant. Planning, checking, spreading and running one took under 2 s in all.
- README.md's two examples, which print what it says. Forging a Plan, and copying a Run or setting its place, don't compile.

## 2027-01-08, at 59dad1c
I found one more bug in the number of steps, and it's much easier to meet than the one above, which is still there. Ranges below leave out their end.

### Bug: sliding a table and copying one of its words takes thousands of steps, or is refused, where two would do
**Input.** In N + 8 bytes with 64 of scratch, slide a table of N bytes down by 8, and put a copy of its third word in the room that it leaves.

```stet
moves = [Move.range(from: 8, to: 0, size: n), Move.range(from: 16, to: n, size: 4)]
```

**What it did.** For N = 4,096 the plan has 1,022 steps. Its bytes are right, but a limit of 1,000 refuses it. For N = 65,536 it has 16,382 steps, and takes 115 ticks with a budget of 2,000 and an overhead of 10. For N = 2^24 it's refused after 2.5 s: "the plan needs more than 4,000,000 steps". The same happens with no scratch, with scratch as large as the memory, and in mirror image. For N = 4,096, 924 of the table's 1,024 words give more than 100 steps if they're the one that's copied.

**The right answer** is a plan whose length doesn't follow the table's, such as:
1. copy `8..N+8` to `0..N`
2. copy `8..12` to `N..N+4`

For all three sizes, these pass `check` and have the long plan's byte count. For N = 65,536 they take 33 ticks. Neither plan uses scratch, so the last-resort rule, which README.md gives as the reason for long plans, doesn't call for this one. All the room in front of the table is free from the start, and SPEC.md names duplicated values as ordinary input. README.md says that "a sliding table isn't cut into many steps where a few would do", as tested on tables that can move without scratch, and makes an exception only for one that needs scratch.

**A second input,** in which the word that's copied lies in front of the table: in N + 12 bytes, move `8..N+8` to 0, and `0..4` both to N and to N + 8. That takes 1,026 steps for N = 4,096, and is refused for N = 2^24. Three steps pass `check`, with the same byte count and no scratch: copy `0..4` to N + 8, `8..N+8` to 0, and `N+8..N+12` to N.

**How often.** I drew 40,000 layouts of one or two tables of 4 or 16 KiB and up to eight small fields, which were reordered, dropped or duplicated. With no scratch, 16,422 were refused at a limit of 600. For 1,788 of those, I found a plan of at most 30 steps that passes `check`, with no scratch and the same byte count as the planner's.

### For the owner to decide
- **Should a duplicate break a cycle before scratch does, when that costs the whole plan?** With 64 bytes of scratch, rotating N = 2^24 bytes by 4 takes 3 steps. If byte 0 is also copied to N, it's refused at the default limit, since it takes 8,388,610 steps. NOTES.md has this rule, and an earlier ticket accepted it.

### What I tried
All of it went through a separate program that added the package. I didn't repeat the last review's model of bytes, costs and ticks.
- The 40,000 layouts above, against a second planner that works on ranges. The last review compared a layout with its mirror image, which hides a fault that both share.
- Steps kept as JSON in a caller's own variant, as README.md suggests, with addresses near 2^56. They read back the same, and pass `check`. Negative, oversized and cut-off ones are refused.
- 20,000 runs of one spread, on several cores at once. Each gave the plan's bytes.
- The text of refusals, up to a least budget that's more than any Int, and a memory of no bytes. A negative address panics in the caller, as README.md says.
- Ten more shapes at sizes of 100,000 and 400,000, such as widening records, splitting them into columns, overlapping constants and scattered scratch. Planning, checking, spreading and 10,000 calls of `accesses` took about 3 s in all for the slowest.
- Bytes with very many readers. 68,000 moves with more than 2^30 pairs, in which one reads the other's destination, were planned in 12 s without a panic in the `graph` library. 50,000 overlapping 50 KB windows on a rotated buffer took 9 s, and half as many of half the size took 1.5 s.
