# remap
Rearranges bytes in place, at a cost that's known beforehand. You list which old ranges belong at which new places, as if they all moved at once. Overlaps, duplicated values and constants are all allowed. You get back a fixed sequence of copies that you can check once and run many times.

Add the package with `stet add PATH/TO/THIS/FOLDER local/remap`, and then:

```stet
import local/remap { Move }

fn main() {
  moves = [
    Move.range(from: 2, to: 0, size: 4),
    Move.range(from: 0, to: 4, size: 2),
    Move.bytes(to: 6, bytes: ['!']),
  ]

  plan = remap.plan(moves, memory_size: 7, scratch_size: 2)
  plan.check(moves)

  var memory = copy "abcdef.".bytes, scratch = [u8(0); 2]
  plan.run(edit memory, edit scratch)
  Console.print("{memory.utf8_lossy()} in {plan.byte_count} bytes")  // cdefab! in 9 bytes
}
```

demo/main.stet is a longer example, which prints its plan.

| Call | What it does |
|-|-|
| `remap.plan(moves, memory_size, scratch_size)` | Returns a Plan. It fails with `:conflict`, which names two moves and a byte, with `:out_of_bounds`, or with `:needs_scratch` if you offered none and a cycle needs some. |
| `plan.run(edit memory, edit scratch)` | Takes the steps. If either area is too small, it fails and changes nothing. |
| `plan.byte_count` | The bytes that a run writes. A byte that goes through scratch counts twice. |
| `plan.scratch_size` | The scratch that a run really uses. |
| `plan.steps` | Each is a `:direct` copy, a `:save`, a `:restore` or a `:write` of constants. Copies behave as memmove does. |
| `plan.trace()` | Says, for each address, which old byte or constant ends up there. |
| `plan.check(moves)` | Fails, naming a byte, unless the plan carries out these moves and writes nowhere else. |
| `Plan.from_steps(steps, memory_size, scratch_size)` | Makes a Plan from stored or handwritten steps, which you can then check. |

## How it plans
1. It merges moves that touch and travel together.
2. It copies each range once nothing needs its destination. Only ranges that wait for each other in a circle are split.
3. It breaks a cycle through a duplicate, if the moves have made one. Then it writes the constants.
4. Only when no byte can be copied directly does it save a range to scratch, and unwind the cycles that pass through it.
5. It joins consecutive steps that one step can do.

Each byte that changes is written once. One byte of scratch is always enough, and then each cycle that needs it costs one extra byte. More scratch usually gives fewer, longer steps.

The number of steps isn't always the smallest possible, and it can be large. Because scratch is a last resort, a cycle that has been opened is followed to its end, however narrow the opening is. Shuffling many fields of uneven sizes can take about a step for each byte. Look at `plan.steps.size` if that matters to you.

## What's proved
- If a plan passes `check`, running it gives the same bytes as copying from an untouched snapshot, whatever the memory and the scratch hold (proved.stet). None of its steps writes to memory outside the destinations.
- `check` rejects a plan only if a move is out of bounds, a byte comes from the wrong place, or a step writes outside the destinations. `trace` gives each byte's true origin.
- `run` always ends, and never panics or allocates. It fails only if an area is too small, and then changes nothing.
- A plan's byte count is the sum of its steps' sizes, and it needs no more scratch than was offered.

## What's only tested
The planner isn't proved, and `remap.plan` doesn't call `check` for you, so **call `check` once on each plan** to get the guarantee above. Tests compare the planner with a byte-by-byte model, on every way to fill five bytes and on thousands of random layouts. They cover:
- that its plans give the right bytes, and that exactly the conflicting moves are refused
- that scratch is used only when no byte can be copied directly
- what "How it plans" says about splitting, joining and byte counts

The planner's own indexes and sums are checked at run time.

## Speed
These are from bench/main.stet, on one core, with 64 bytes of scratch.

| Layout | Steps | Plan | Check | Run |
|-|-:|-:|-:|-:|
| 1,000 shuffled 4-byte words | 1,005 | 0.3 ms | 12 µs | 2 µs |
| 1,000 shuffled fields of 1 to 16 bytes | 8,452 | 4 ms | 47 µs | 14 µs |
| 16 MiB rotated by 4 bytes | 3 | 20 µs | 34 ms | 0.7 ms |
| 1,000,000 shuffled 4-byte words | 1,000,010 | 2 s | 39 ms | 4 ms |
| 1,000,000 8-byte reads from anywhere | 3,117,870 | 9 s | 96 ms | 14 ms |

Planning works on ranges, so its cost follows the moves, their overlaps and the steps, and not the memory's size. `trace` and `check` work on bytes, and need 16 bytes for each byte of memory.
