// This file is only here for its proofs. It has no "pub module" line, so the package's users can't
// import it.
import ./remap
import ./src/moves { Move }
import ./src/plans { Plan }

// A plan that passes the checker gives the same bytes as copying from an untouched snapshot.
pub fn check_then_run(plan: Plan, moves: [Move], edit memory: [u8], edit scratch: [u8]) {
  spec snapshot = old memory

  claim if succeeds {
    every move in moves {
      match move {
        :transfer(t) => every i in 0..t.size { memory[t.to + i] == snapshot[t.from + i] }
        :constant(c) => every i, byte in c.bytes { memory[c.to + i] == byte }
      }
    }
  }

  claim every at in 0..memory.size {
    memory[at] == snapshot[at] or any move in moves { plans.covers(move, at) }
  }

  plan.check(moves)
  plan.run(edit memory, edit scratch)
}

// So does every plan that the planner returns, with no check. And if the moves fit and agree, one
// byte of scratch is enough to get one.
pub fn plan_then_run(moves: [Move], edit memory: [u8], edit scratch: [u8]) {
  spec snapshot = old memory

  claim if scratch.size > 0 {
    succeeds == ((every move in moves { move.fits(memory.size) }) and plans.all_agree(moves))
  }

  claim if succeeds {
    every move in moves {
      match move {
        :transfer(t) => every i in 0..t.size { memory[t.to + i] == snapshot[t.from + i] }
        :constant(c) => every i, byte in c.bytes { memory[c.to + i] == byte }
      }
    }
  }

  claim every at in 0..memory.size {
    memory[at] == snapshot[at] or any move in moves { plans.covers(move, at) }
  }

  plan = remap.plan(moves, memory.size, scratch.size)
  plan.run(edit memory, edit scratch)
}
