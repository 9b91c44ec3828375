// Rearranges an engine controller's state when it changes from starting to running.
//
//   Address   0      2      4             12     14     16     18
//   Starting  | rpm  | temp | fuel trims  | load | unused      |
//   Running   | fuel trims  | temp | rpm  | load | peak | mode |
//
// The peak starts as a second copy of the load, and the mode is a constant.

import remap { Move }

const state_size = 18

fn starting_to_running() -> List<Move> {
  [
    Move.range(from: 4, to: 0, size: 8),  // The fuel trims slide over themselves.
    Move.range(from: 2, to: 8, size: 2),
    Move.range(from: 0, to: 10, size: 2),
    Move.range(from: 12, to: 14, size: 2),
    Move.bytes(to: 16, bytes: ['O', 'N']),
  ]
}

fn main() {
  // Plan once, ahead of time. The check is optional, since the planner is proved.
  moves = starting_to_running()
  plan = remap.plan(moves, memory_size: state_size, scratch_size: 4)
  plan.check(moves)
  for step in plan.steps { Console.print("{step}") }
  Console.print("A run writes {plan.byte_count} bytes, and needs {plan.scratch_size} of scratch.")
  Console.print("Byte 10 gets {plan.trace()[10]}.")

  // Run it at each change of mode. This doesn't allocate.
  var state = copy "RrTt12345678Ll....".bytes, scratch = [u8(0); 4]
  Console.print("Before: {state.utf8_lossy()}")
  plan.run(edit state, edit scratch)
  Console.print("After:  {state.utf8_lossy()}")
}
