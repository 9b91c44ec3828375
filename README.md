# remap
This Stet package rearranges bytes in place, at a cost that's known beforehand. It's meant for code such as an engine controller, whose state has to take a new layout in the same memory when it changes mode.

You list which old ranges belong at which new places, as if they all moved at once. They may overlap, a value may go to several places, and you may also write constants. The package turns those moves into a plan, which is a fixed sequence of copies that you can run many times. Where moves block each other, the plan goes through a small scratch area that you provide.

## Plan and run some moves
Add the package with `stet add PATH/TO/THIS/FOLDER local/remap`. This program moves the first two bytes behind the next four, and writes a constant after them.

```stet
import local/remap { Move }

fn main() {
  moves = [
    Move.range(from: 2, to: 0, size: 4),
    Move.range(from: 0, to: 4, size: 2),
    Move.bytes(to: 6, bytes: ['!']),
  ]

  plan = remap.plan(moves, memory_size: 7, scratch_size: 2)
  var memory = copy "abcdef.".bytes, scratch = [u8(0); 2]
  plan.run(edit memory, edit scratch)
  Console.print("{memory.utf8_lossy()} in {plan.byte_count} bytes")
}
```
```text
cdefab! in 9 bytes
```

If a whole run takes too long, you can spread the plan over ticks that each keep within a budget. A step costs the overhead plus the bytes that it writes.

```stet
import local/remap { Move }

fn main() {
  plan = remap.plan([Move.range(from: 0, to: 2, size: 8)], memory_size: 10, scratch_size: 0)
  spread = remap.spread(plan, budget: 5, overhead: 2)
  var run = spread.start(), memory = copy "abcdefghij".bytes, scratch = List<u8>()
  while not run.is_finished() {
    _ = run.take_tick(edit memory, edit scratch)  // Call this once in each tick.
    Console.print(memory.utf8_lossy())
  }
}
```
```text
abcdefgfgh
abcdcdefgh
ababcdefgh
```

demo/main.stet is a longer example, which prints its plan.

## What's proved
These statements are proved for all moves and sizes.

- **A plan gives the right bytes.** Running it gives the same bytes as copying from an untouched snapshot, and no step writes to the memory outside the destinations. You don't have to call `check` to get this.
- **Bad moves are refused, and good ones are planned.** Moves that conflict or don't fit are always refused, and what the refusal names is true. Any others get a plan, if you offer a byte of scratch and allow three steps for each byte of the memory. With that limit and no scratch, they're only refused for a cycle of bytes whose values aren't wanted anywhere else.
- **Scratch is a last resort.** A plan only saves when each unfinished byte holds the memory's only copy of a value that's still needed. It uses no more scratch than you offered, and leaves the rest alone.
- **The costs are exact, and within your limits.** A plan's byte count is what its steps write, its scratch size is as far as they reach, and a tick's cost is that of its steps. No plan or spread has more steps than your limit, and no tick costs more than your budget.
- **The checker is right.** `check` passes a plan exactly when the moves fit, it's within its limit on bytes, and the plan carries out the moves and writes nowhere else. It never traces more bytes than that limit. Each flaw that it names is true, and so is each origin from `trace`. `from_steps` accepts exactly the steps that are in bounds and whose bytes can be counted.
- **Spreading keeps a plan's result.** Taking all the ticks leaves the same memory as running the plan at once, whatever you put in the scratch when you needn't keep it. The cut plan writes as many bytes to the same addresses, needs no more scratch, and passes `check` exactly when the original does.
- **A spread's answers are exact.** A step is only cut between words. No tick is empty, or ends while the next piece's first word would fit. `must_keep_scratch`, `accesses` and the least budget that a refusal names are just as described below.
- **The calls end, and this package's code doesn't panic in them.** That covers `plan`, `run`, `check`, `trace`, `from_steps`, `spread`, `accesses` and `take_tick`. `run` and `take_tick` never allocate, and they fail only if an area is too small, and then change nothing.

The main claims are in remap.stet, proved.stet, src/plans.stet, src/checker.stet and src/spreads.stet. Their terms are defined in src/meaning.stet and src/spread_meaning.stet.

The proofs stop at these points:
- Sizes and addresses have to be from 0 to 2^56, a budget, overhead or limit at least 0, and a word size at least 1. Any other value panics in your call, so test numbers that come from outside.
- No proof limits the time or the memory that a call takes, and running out of memory ends your program.
- Planning could panic inside the `graph` library's search for cycles, though no other proof rests on what that answers. Planning and spreading would also panic if a `SortedMap` reached 2^48 entries.
- `stet add` doesn't use the claims, so it still counts guards, panics and loops that may not end.

## What's only tested
The tests compare the planner, the checker and spreading with slow models that work a byte at a time, on thousands of drawn layouts. They also try memories of up to 2^56 bytes. Only the tests show that:
- **A plan is cheap.** Each byte that changes is written once, every saved byte is restored, only ranges on a circle are split, and no steps are left that could be joined. The two kinds of layout under [How long a plan is](#how-long-a-plan-is) get short plans, and so does one sliding table that could move in a few steps without scratch.
- **Your limit never changes a plan, or refuses one that's within it.** Such a refusal is only proved impossible if the limit is at least `3 * memory_size`, or for a spread its `byte_count`. The order in which you list the moves doesn't change the plan either.
- **Moves of whole words get steps of whole words,** if you offer whole words of scratch.
- **Time and memory grow as [Speed](#speed) says.** Planning's time is counted on layouts whose bytes have few readers, and its memory on those whose bytes have many.
- **The details are as described.** These are the exact pieces that a step is cut into, which flaw `check` names if there are several, and the text of steps and errors.

## Plans in detail
| Call | What it does |
|-|-|
| `remap.plan(moves, memory_size, scratch_size, max_steps)` | Returns a Plan. It fails with `:out_of_bounds`, which names a move, or `:conflict`, which names two moves and a byte. It fails with `:needs_scratch` if you offered none and a cycle needs some, and with `:too_many_steps(limit)` if the plan would have more than `max_steps` steps, after joining. That may be 0, and is 4,000,000 by default. |
| `plan.run(edit memory, edit scratch)` | Takes the steps. |
| `plan.byte_count` | The bytes that a run writes. A byte that goes through scratch counts twice. |
| `plan.scratch_size` | How far into the scratch the steps really reach. |
| `plan.steps` | Each is a `:direct` copy, a `:save`, a `:restore` or a `:write` of constants. Copies behave as memmove does. |
| `plan.trace()` | Says, for each address, which old byte or constant ends up there. |
| `plan.check(moves, max_bytes)` | Fails with a `Flaw` unless the plan carries out these moves. If the steps and the moves read or write more than `max_bytes` different bytes, of memory and scratch together, it fails at once with `TooMuchToCheck { limit }`, which says nothing of the plan. The limit may be 0, and is 250,000,000 by default. |
| `Plan.from_steps(steps, memory_size, scratch_size)` | Makes a Plan from stored or handwritten steps, which you can then check. It fails with `StepOutOfBounds`, or with `TooManyBytes` if the byte count wouldn't fit in an Int. |

A plan has no stored format. To keep its steps as JSON or bytes, copy them into a variant of your own, which can hold the same `Transfer` and `Constant` records.

### How it plans
Ranges are on a *circle* if each waits for the next to read its destination. Splitting them is enough, unless single bytes wait for each other in the same way, which is a *cycle*.

1. It merges moves that touch and travel together.
2. It copies each range once nothing needs its destination. Failing that, it copies one whose destination's bytes can be read from places that they've been copied to. Failing that, it copies a part of a range that's on a circle.
3. It breaks a cycle through a duplicate, if the moves have made one. Then it writes the constants.
4. It saves a range to scratch, unwinds the cycles that pass through it, and repeats. It makes room for the widest slide first, unless that takes more than about two steps for each move. Then the longest tables go first.
5. It joins consecutive steps that one step can do.

With one byte of scratch, each cycle that needs it costs one extra byte. More scratch usually gives fewer, longer steps.

### How long a plan is
A plan doesn't always have the fewest steps possible, so set `max_steps` to the most that you can hold. In two kinds of layout, its length doesn't follow the sizes:
- **The moves can be taken one at a time,** each finished before the next begins, with no scratch, reading each old byte from wherever it lies by then. Moves that overlap or touch, and travel together, count as one. A move then usually takes a step for each place that its bytes lie in, and a few more if many moves read the same bytes.
- **One long table and a few small fields are only reordered,** and your scratch holds the distance that the table slides. The steps may follow the fields' sizes, but not the table's. A field is small if the table is over 8 times as long. Each byte has to be both read and written once, so if fields move into unused bytes, the table isn't only reordered, and it may creep.

Other plans can be long. Because scratch is a last resort, a cycle that has been opened is followed to its end, however narrow the opening is. Shuffling many fields of uneven sizes can take about a step for each byte. A table that slides can creep, at a step for every few of its bytes:
- if only part of the room in front of it can be freed without scratch, as when `8..N+8` goes to 0 and `0..8` to N + 2
- if it's on a cycle, and only some of the bytes in front of it have a duplicate, as when a rotation's first byte is also copied elsewhere
- if your scratch is smaller than its slide
- if several tables are reordered, and the room that's made for one is too narrow for another
- if it could go whole, but other moves can't be taken one at a time and have to be split first

## Spreading in detail
| Call | What it does |
|-|-|
| `remap.spread(plan, budget, overhead, max_steps, word_size)` | Returns a Spread of any plan. By default the overhead is 0, `max_steps` is 4,000,000 and `word_size` is 1. It fails with `:needs_budget(least)` if the budget is too small for a word (see below), or else with `:too_many_steps(limit)` if there are more steps than that after cutting. |
| `spread.ticks[n]` | Has the tick's `cost`, and `must_keep_scratch`. That's true if a later tick reads a scratch byte that no step writes in between. Otherwise other code may have the scratch until the next tick. Ticks are numbered from 0. |
| `spread.steps_in(n)` | The tick's steps. It panics if there's no such tick. |
| `spread.accesses(start, end)` | Gives the ticks of the `first_write`, the `last_write` and the `last_read` of any of the memory's bytes in `start..end`, which may be any Ints. Each may be none. |
| `spread.plan` | All of the cut steps, as a Plan. It's frozen so that runs can share it, and `spread.plan.value` is the plain one. |
| `spread.start()` | Returns a Run, without copying the steps. One spread serves any number of runs at once. A Run can be stored, but not copied. |
| `run.take_tick(edit memory, edit scratch)` | Takes the next tick, and returns whether the run is now finished. If either area is too small for the whole cut plan, it fails and keeps its place. After the end, it just returns true. |
| `run.next_tick`, `run.is_finished()` | Say how far the run has got. |

Ticks are filled with the steps in order, and steps of no bytes are dropped. A step, or the rest of one, goes in whole if it fits. Otherwise its largest piece that fits and ends between two words goes in, if there is one, and the rest starts the next tick. Every piece pays the overhead. A copy to a higher address in the memory gives up its highest bytes first, and any other step its lowest.

Between ticks, the memory is partly old and partly new. A range has its final bytes after its last write, but a later tick may still read them, so don't change it until its last read has passed too.

### Words
By default a word is one byte, so a step may be cut anywhere. If other code reads 4-byte words between ticks, pass `word_size: 4`. Words lie end to end in the memory, from address 0. A save is cut by the words that it reads, and any other step by those that it writes. A piece may be shorter than a word, if its step starts or ends inside one.

**Round your scratch down to whole words,** as in `remap.plan(moves, size, scratch_size: room - room % 4)`. If you do, and every move reads and writes whole words, then after each tick every word is all old or all new. Otherwise a tick can end inside a word where one of the plan's own steps does, since planning knows nothing of words. For example, swapping `0..8` and `8..16` through 6 bytes of scratch leaves the word `4..8` half new for a while.

The budget has to cover the overhead plus the most bytes that one step has in one word, and `:needs_budget` names that sum. So `overhead + word_size` is always enough.

## Speed
These times are from bench/main.stet, on one core, with 64 bytes of scratch.

| Layout | Steps | Plan | Check | Run |
|-|-:|-:|-:|-:|
| 1,000 shuffled 4-byte words | 1,005 | 0.3 ms | 25 µs | 2 µs |
| 1,000 shuffled fields of 1 to 16 bytes | 8,452 | 4 ms | 0.15 ms | 14 µs |
| 16 MiB rotated by 4 bytes | 3 | 20 µs | 34 ms | 0.7 ms |
| 1,000,000 shuffled 4-byte words | 1,000,010 | 2 s | 80 ms | 4 ms |
| The same, with a gap after each word | 1,000,012 | 2 s | 0.35 s | 7 ms |
| 1,000,000 8-byte reads from anywhere | 1,280,985 | 5 s | 0.2 s | 14 ms |

**Planning's** cost follows the moves and the steps, and not the memory's size. It needs about 80 bytes for each step and a few hundred for each move, however many moves read the same bytes. Its time also grows with each pair of ranges in which one reads the other's destination. It stops soon after your limit is passed, so a refusal's cost follows the moves and the limit. At the default limit, that can be 3 s and 0.9 GB.

**`check`** needs up to 16 bytes for each byte that's touched, so at the default limit it can need 4 GB. Each move and step also takes up to about 200 bytes and a microsecond, and a few nanoseconds for each of its bytes. Untouched bytes cost nothing, wherever they lie, and failing for the limit costs only what the moves and the steps do. `trace` needs up to 16 bytes for every byte of the memory, since it returns them all.

**Spreading** needs up to about 200 bytes and a microsecond for each cut step, however many bytes it covers, and one copy of any constants. A refusal's cost follows the original steps and the limit. A call of `accesses` takes about 15 µs in a spread of 100,000 steps, and 0.3 ms in one of 4,000,000.
