# remap
Rearranges bytes in place, at a cost that's known beforehand. You list which old ranges belong at which new places, as if they all moved at once. Overlaps, duplicated values and constants are all allowed. You get back a fixed sequence of copies that you can run many times, from a planner that's proved to get it right.

Add the package with `stet add PATH/TO/THIS/FOLDER local/remap`, and then:

```stet
import local/remap { Move }

fn main() {
  moves = [
    Move.range(from: 2, to: 0, size: 4),
    Move.range(from: 0, to: 4, size: 2),
    Move.bytes(to: 6, bytes: ['!']),
  ]

  plan = remap.plan(moves, memory_size: 7, scratch_size: 2)
  var memory = copy "abcdef.".bytes, scratch = [u8(0); 2]
  plan.run(edit memory, edit scratch)
  Console.print("{memory.utf8_lossy()} in {plan.byte_count} bytes")  // cdefab! in 9 bytes
}
```

demo/main.stet is a longer example, which prints its plan.

| Call | What it does |
|-|-|
| `remap.plan(moves, memory_size, scratch_size, max_steps)` | Returns a Plan. It fails with `:conflict`, which names two moves and a byte, with `:out_of_bounds`, with `:needs_scratch` if you offered none and a cycle needs some, or with `:too_many_steps(limit)` if the plan would have more than `max_steps` steps. That may be 0, and is 4,000,000 if you leave it out. |
| `plan.run(edit memory, edit scratch)` | Takes the steps. If either area is too small, it fails and changes nothing. |
| `plan.byte_count` | The bytes that a run writes. A byte that goes through scratch counts twice. |
| `plan.scratch_size` | The scratch that a run really uses. |
| `plan.steps` | Each is a `:direct` copy, a `:save`, a `:restore` or a `:write` of constants. Copies behave as memmove does. |
| `plan.trace()` | Says, for each address, which old byte or constant ends up there. |
| `plan.check(moves, max_bytes)` | Fails with a `Flaw`, naming a byte, unless the plan carries out these moves and writes nowhere else. If the steps and the moves read or write more than `max_bytes` different bytes, of memory and scratch together, it fails at once with `TooMuchToCheck { limit }`, which says nothing of the plan. Only a move that's out of bounds is reported before that. The limit may be 0, and is 250,000,000 if you leave it out. |
| `Plan.from_steps(steps, memory_size, scratch_size)` | Makes a Plan from stored or handwritten steps, which you can then check. It fails with `StepOutOfBounds`, or with `TooManyBytes` if the byte count wouldn't fit in an Int. |

A Step has no stored format. To keep steps as JSON or bytes, copy them into a variant of your own, which can hold the same `Transfer` and `Constant` records.

## Spreading a plan over ticks
If a whole run takes too long, spread any plan over ticks that each keep within a budget. A step costs the overhead plus the bytes that it writes.

```stet
plan = remap.plan([Move.range(from: 0, to: 2, size: 8)], memory_size: 10, scratch_size: 0)
spread = remap.spread(plan, budget: 5, overhead: 2)
var run = spread.start(), memory = copy "abcdefghij".bytes, scratch = List<u8>()
loop {
  is_finished = run.take_tick(edit memory, edit scratch)  // Call this once in each tick.
  Console.print(memory.utf8_lossy())  // abcdefgfgh, then abcdcdefgh, then ababcdefgh
  if is_finished { break }
}
```

| Call | What it does |
|-|-|
| `remap.spread(plan, budget, overhead, max_steps, word_size)` | Returns a Spread. The overhead is 0 if you leave it out, `max_steps` is 4,000,000 and `word_size` is 1. It fails with `:needs_budget(least)` if a piece that can't be cut any further wouldn't fit in an empty tick, or else with `:too_many_steps(limit)` if there are more steps than that after cutting. |
| `spread.ticks[n]` | Has the tick's `cost`, and says whether you `must_keep_scratch` after it. If you needn't, other code may have the scratch until the next tick. Ticks are numbered from 0. |
| `spread.steps_in(n)` | The tick's steps. `n` has to be less than `spread.ticks.size`. |
| `spread.accesses(start, end)` | Gives the ticks of the `first_write`, the `last_write` and the `last_read` of any of the memory's bytes in `start..end`. Each may be none. |
| `spread.plan` | All of the cut steps, as a Plan. It's frozen so that runs can share it, and `spread.plan.value` is the plain one. |
| `spread.start()` | Returns a Run, without copying the steps. One spread serves any number of runs at once. A Run can be stored, but not copied. |
| `run.take_tick(edit memory, edit scratch)` | Takes the next tick, and returns whether the run is now finished. If either area is too small for the whole cut plan, it fails, changes nothing and keeps its place. After the end, it just returns true. |
| `run.next_tick`, `run.is_finished()` | Say how far the run has got. |

Ticks are filled with the steps in order, and steps of no bytes are dropped. A step that fits goes in whole, and so does the rest of one that has been cut. Any other is cut between two words: the largest such piece that fits becomes a step of its own, and the rest starts the next tick. If no piece fits, the step starts the next tick, and no later one is brought forward. Every piece pays the overhead. A copy to a higher address in the memory gives up its highest bytes first, and any other step its lowest.

Between ticks, the memory is partly old and partly new. A range has its final bytes after its last write, but a later tick may still read them, so don't change it until its last read has passed too.

### Words
By default a word is one byte, so a step may be cut anywhere. If other code reads 4-byte words between ticks, write `remap.spread(plan, budget: 500, overhead: 10, word_size: 4)`. Words lie end to end in the memory, from address 0. Those that count are the ones that a step writes, or for a save, the ones that it reads. Scratch addresses don't count. A piece may be shorter than a word, if its step starts or ends inside one.

**Round your scratch down to whole words,** as in `remap.plan(moves, size, scratch_size: room - room % 4)`. If you do, and every move reads and writes whole words, then so does every step, and after each tick every word is all old or all new.

Otherwise a tick can end inside a word where one of the plan's own steps does, since planning knows nothing of words. For example, swapping `0..8` and `8..16` through 6 bytes of scratch takes steps of 6 bytes and of 2, which leave the word `4..8` half new for a while.

The budget has to cover the overhead plus the most bytes that one step has in one word. If it doesn't, `:needs_budget` names that sum. A budget of `overhead + word_size` is always enough.

## How it plans
1. It merges moves that touch and travel together.
2. It copies each range once nothing needs its destination. If there's none, it copies one that would lose nothing, because what's needed in its destination has been copied already, or will be by the range itself. Those bytes are then read from their new places. Failing that, it copies a part of a range. Only ranges that wait for each other in a circle are split.
3. It breaks a cycle through a duplicate, if the moves have made one. Then it writes the constants.
4. Only when no byte can be copied directly does it save a range to scratch, and unwind the cycles that pass through it. It makes room for the widest slide first, unless that takes more than about two steps for each move. Then the longest tables go first.
5. It joins consecutive steps that one step can do.

Each byte that changes is written once. One byte of scratch is always enough, and then each cycle that needs it costs one extra byte. More scratch usually gives fewer, longer steps.

### How long a plan is
The number of steps isn't always the smallest possible. In two kinds of layout, it doesn't follow the sizes:
- **The moves can be taken one at a time,** each finished before the next begins, with no scratch, reading each old byte from wherever it lies by then. Moves that overlap or touch, and travel together, count as one. A move then usually takes a step for each place that its bytes lie in, and up to a few more if many moves read the same bytes.
- **One long table and a few small fields are only reordered,** so that each of their bytes is both read and written once, and your scratch holds the distance that the table slides. The steps may follow the fields' sizes, but not the table's. A field is small if the table is over 8 times as long. If fields move into unused bytes, the table isn't only reordered, and it may creep.

Otherwise a plan can be long. Because scratch is a last resort, a cycle that has been opened is followed to its end, however narrow the opening is. Shuffling many fields of uneven sizes can take about a step for each byte. A table that slides can still take a step for every few of its bytes:
- if only part of the room in front of it can be freed without scratch, as when `8..N+8` goes to 0 and `0..8` to N + 2
- if it's on a cycle, and only some of the bytes in front of it have a duplicate, as when a rotation's first byte is also copied elsewhere
- if your scratch is smaller than its slide
- if several tables are reordered, and the room that's made for one is too narrow for another
- if it could go whole, but other moves can't be taken one at a time and have to be split first

Set `max_steps` to the most that you can hold. It counts the steps after they're joined, and never changes which steps a plan has. A limit of `3 * memory_size` is always large enough.

## What's proved
These hold for all moves and sizes, as long as memory doesn't run out. The main claims are in remap.stet, proved.stet and src/spreads.stet, and src/meaning.stet and src/spread_meaning.stet define their terms.

**Planning**
- Running a plan from `remap.plan` gives the same bytes as copying from an untouched snapshot, whatever the memory and the scratch hold. None of its steps writes to memory outside the destinations. You don't have to call `check` to get this.
- Moves that conflict or don't fit are always refused. An `:out_of_bounds` names a move that doesn't fit, and a `:conflict` names two moves that want different things in its byte.
- Any other moves get a plan, if you offer at least one byte of scratch and `max_steps` is at least `3 * memory_size`. With that limit and no scratch, they're only refused for a cycle of bytes whose values aren't wanted anywhere else.
- A plan never has more than `max_steps` steps. A `:too_many_steps` names your limit, and is only given for moves that fit and agree.
- The early check on the limit (src/limit.stet) only stops planning once the plan is sure to be too long, however later steps might be joined.
- A plan saves to scratch only when some bytes are unfinished, and each of them holds the memory's only copy of a value that's still needed.
- A plan's `scratch_size` is no more than you offered, and some step uses its last byte.
- `plan` ends, and none of this package's code panics in it. See below for the libraries that it calls.

**Running**
- `run` ends, and never panics or allocates. It fails only if an area is too small, and then changes nothing.
- It leaves the scratch beyond `plan.scratch_size` as it was.
- `byte_count` is the total of the bytes that each step writes.

**Checking, and steps of your own**
- Any plan that passes `check` gives the snapshot's bytes too, and writes only to the destinations.
- `check` fails with `TooMuchToCheck` exactly when the moves fit and more than `max_bytes` bytes are touched. It names your limit, and never traces more bytes than that.
- `check` finds a flaw only if a move is out of bounds, a byte comes from the wrong place, or a step writes outside the destinations. The move, byte and origins that it names are true, and so is each origin from `trace`.
- `from_steps` accepts exactly the steps that are in bounds and whose bytes can be counted. The plan's `scratch_size` is as far as they reach.
- `check`, `trace` and `from_steps` end, and never panic.

**Spreading, for any plan and word size**
- Each piece starts and ends where its step does, or between two words. So spreading leaves no word half written, unless one of the plan's own steps writes just part of it.
- No tick costs more than the budget, and its `cost` is exactly that of its steps.
- No tick is empty, and none ends early: the next piece wouldn't fit in it, even if it were cut down to its first word.
- Taking all the ticks leaves the same memory as running the plan at once, whatever you put in the scratch after the ticks where you needn't keep it.
- `must_keep_scratch` is true exactly when a later tick reads a scratch byte that no step writes in between.
- `accesses` names exactly the first tick that writes to the range, the last that does, and the last that reads it.
- The cut plan has the same byte count, needs no more scratch, writes to the same addresses, and passes `check` exactly when the original does, under any limit. It never has more than `max_steps` steps.
- `:needs_budget` is given exactly when the plan writes something and the budget is less than the overhead plus the most bytes that one step has in one word. It names the least budget that would do. Any other plan is spread if `max_steps` is at least its `byte_count`.
- `take_tick` does what the next tick's steps do, and moves on by one. It fails exactly when a tick is left and an area is too small for the cut plan. A call that fails, or comes after the end, changes nothing.
- `spread`, `accesses` and `take_tick` end, and none of this package's code panics in them. `take_tick` never allocates.

**Where the proofs stop**
- A plan or a spread that's within your limit is never refused for its length. That's proved if the limit is at least `3 * memory_size` for a plan, or the `byte_count` for a spread. For smaller limits it's only tested, and so it is for the default limit if you plan more than 1,333,333 bytes of memory.
- Sizes and addresses have to be from 0 to 2^56, a budget, overhead or limit at least 0, and a word size at least 1. Any other value panics in your call, and isn't refused, so test numbers that come from outside. `accesses` takes any Int.
- `plan` isn't proved not to panic inside the `graph` library's search for cycles, or if a `SortedMap` reaches 2^48 entries. No other proof rests on what that search answers, since it only chooses which ranges to keep whole, and which may go before their readers.
- `spread` could also panic if a `SortedMap` reached 2^48 entries.
- No proof limits the time or the memory that planning, checking or spreading takes. Running out of memory ends your program, and `trace` can do that on a short plan, as can `check` if its limit is more than your machine can hold (see Speed).
- `stet add` still counts guards, panics and loops that may not end, because it doesn't use the claims. The claims rule them out just for the calls named above. For example, `steps_in` does panic if there's no such tick.

## What's only tested
Tests compare the planner with a byte-by-byte model, on every way to fill five bytes and on thousands of random layouts. They try the rules above too, on memories of up to 200,000 bytes, and that a layout which is scaled up to 2^56 bytes takes the same steps. Another model checks the checker, in memories of up to 2^56 bytes, and a third fills ticks a word at a time. Only the tests cover:
- that every limit that a plan is within gives that same plan. The proofs are about one call, and don't compare two limits
- that a refusal's work follows the moves and the limit, on drawn layouts with tables of 2^40 bytes (test/plan_cost.sh)
- that untouched bytes cost `check` nothing (test/check_cost.sh), that failing for its limit costs nothing for each byte, and which flaw it names if there are several
- that just the ranges on a circle are split, and that no steps are left that could be joined
- that each byte that changes is written once, that every saved byte is restored, and what each cycle costs. So the proofs say that `byte_count` is exact, but not that it's small
- that moves which can be taken one at a time get a plan whose length doesn't follow their sizes, on drawn layouts with up to three tables of 2^40 bytes
- that a table which is only reordered among a few fields takes few steps if the scratch holds its slide, on drawn layouts
- that a sliding table isn't cut into many steps where a few would do, on drawn layouts with one such table that can move without scratch
- that planning's work follows the moves and the steps, on drawn layouts whose bytes have few readers (test/plan_cost.sh)
- that planning's memory follows the moves and the steps, or for a refusal the limit, on drawn layouts whose bytes have many readers (test/plan_memory.sh)
- that the order of the moves doesn't affect the plan
- that moves of whole words, with whole words of scratch, get steps of whole words. That spreading tears no word of such a plan is proved
- exactly which pieces a step is cut into, such as that each is the largest that fits
- that spreading's work and memory follow the steps, or for a refusal the original steps and the limit, and what `accesses` costs (test/spread_cost.sh)
- the text of steps and errors

## Speed
These are from bench/main.stet, on one core, with 64 bytes of scratch.

| Layout | Steps | Plan | Check | Run |
|-|-:|-:|-:|-:|
| 1,000 shuffled 4-byte words | 1,005 | 0.3 ms | 25 µs | 2 µs |
| 1,000 shuffled fields of 1 to 16 bytes | 8,452 | 4 ms | 0.15 ms | 14 µs |
| 16 MiB rotated by 4 bytes | 3 | 20 µs | 34 ms | 0.7 ms |
| 1,000,000 shuffled 4-byte words | 1,000,010 | 2 s | 80 ms | 4 ms |
| The same, with a gap after each word | 1,000,012 | 2 s | 0.35 s | 7 ms |
| 1,000,000 8-byte reads from anywhere | 1,280,985 | 5 s | 0.2 s | 14 ms |

Planning works on ranges, so its cost follows the moves, their overlaps and the steps, and not the memory's size. It needs about 80 bytes for each step and a few hundred for each move, however many moves read the same bytes. Its time does grow with each pair of ranges in which one reads the other's destination. It stops soon after the limit is passed. At the default limit, refusing to swap two 2^40-byte ranges takes 0.4 s and 0.4 GB, and refusing a table of that size that creeps through a narrow gap takes 3 s and 0.9 GB. Reversing 32,000 words while copying them all to 32,000 other places takes 2 s and 20 MB.

`check` works on bytes, but only on those that a step or a move reads or writes, in the memory or the scratch. It needs up to 16 bytes for each of those, and up to about 200 for each move and step. It takes a few nanoseconds for each byte of each move and step, and up to about a microsecond more for each one if they're scattered. So at the default limit it can need 4 GB, and failing for the limit costs only what the moves and steps do. The other bytes cost nothing, wherever they lie. `trace` needs up to 16 bytes for every byte of the memory, since it returns them all.

Spreading works on ranges too. It needs up to about 200 bytes and a microsecond for each cut step, and one copy of any constants. Spreading 100,000 scattered steps took 40 ms, and `accesses` for 10,000 fields in them took 0.15 s. With 4,000,000 steps, those took 4 s and 3 s, and 0.7 GB. At the default limit, refusing to cut 2^56 bytes into single ones takes 0.3 s and 0.3 GB.
