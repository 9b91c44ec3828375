// Compares `check` with a slow model that calls none of the package's code. The plans are drawn on
// a few small islands of bytes, which may lie anywhere in the largest memory and scratch area.

import random
import remap { Constant, Flaw, Move, Origin, Plan, Step, TooMuchToCheck, Transfer, WrongOrigin }
import ./helpers { flaw_in }

const island_count = 3
const island_size = 12

// The bytes that have been written, and where each came from.
data Model { memory: Map<Int, Origin> = Map(), scratch: Map<Int, Origin> = Map() }

fn Model.origin(self, at: Int) -> Origin { @memory.get(at) else :memory(at) }

fn Model.follow(edit self, step: Step) {
  (to, origins) = match step {
    :direct(t) | :save(t) => (t.to, List.filled_by(t.size, i => @origin(t.from + i)))
    :restore(t) =>
      (t.to, List.filled_by(t.size, i => @scratch.get(t.from + i) else :scratch(t.from + i)))
    :write(c) => (c.to, c.bytes.map(byte => Origin.constant(byte)))
  }

  edit area = if step is :save(_) { @scratch } else { @memory }
  for i, origin in origins { area[to + i] = origin }
}

fn wanted_by(move: Move) -> List<(Int, Origin)> {
  match move {
    :transfer(t) => List.filled_by(t.size, i => (t.to + i, Origin.memory(t.from + i)))
    :constant(c) => List.filled_by(c.bytes.size, i => (c.to + i, Origin.constant(c.bytes[i])))
  }
}

// The first stray byte to be written, or else the lowest wrong byte of the first move that has one.
fn Model.first_flaw(self, moves: [Move]) -> Flaw? {
  wishes = moves.flat_map(wanted_by)
  for address, _ in @memory {
    if not wishes.any(((at, _)) => at == address) { return :stray_write(address) }
  }

  (address, wanted) = try wishes.first_where(((at, origin)) => @origin(at) != origin)
  :wrong_origin(WrongOrigin { address, wanted, found: @origin(address) })
}

// Counts the different bytes that are read or written, in the memory and in the scratch.
fn bytes_touched(moves: [Move], steps: [Step]) -> Size {
  var memory = Set<Int>(), scratch = Set<Int>()
  move_steps = moves.map(move => match move {
    :transfer(t) => Step.direct(t)
    :constant(c) => Step.write(c)
  })

  for step in steps + move_steps {
    match step {
      :write(c) => memory.extend(List.filled_by(c.bytes.size, i => c.to + i))
      :direct(t) | :save(t) | :restore(t) => {
        edit source = if step is :restore(_) { scratch } else { memory }
        source.extend(List.filled_by(t.size, i => t.from + i))
        edit destination = if step is :save(_) { scratch } else { memory }
        destination.extend(List.filled_by(t.size, i => t.to + i))
      }
    }
  }

  memory.size + scratch.size
}

// Draws ranges that each lie within an island. The same seed draws the same ones at any stride.
pub data Islands { rng: random.Rng, stride: Size }

pub fn Islands.end(self) -> Size { island_count * @stride }

fn Islands.address(edit self, size: Size) -> Size {
  (1 + @rng.below(island_count)) * @stride - size - @rng.below(island_size - size + 1)
}

fn Islands.transfer(edit self) -> Transfer {
  size = @rng.below(7)
  Transfer { from: @address(size), to: @address(size), size }
}

fn Islands.constant(edit self) -> Constant {
  size = @rng.below(4)
  Constant { to: @address(size), bytes: List.filled_by(size, _ => u8(@rng.below(2))) }
}

// Returns some moves, and steps that would carry out each by itself. They may spoil each other,
// and now and then a move has no step, or a step has no move.
pub fn Islands.moves_and_steps(edit self) -> (List<Move>, List<Step>) {
  var moves = List<Move>(), steps = List<Step>()
  for _ in 0..@rng.below(7) {
    t = @transfer()
    match @rng.below(12) {
      0 => moves.push(:transfer(t))
      1 => steps.push([Step.direct(t), :save(t), :restore(t), :write(@constant())][@rng.below(4)])
      2 | 3 => {
        constant = @constant()
        moves.push(:constant(constant))
        steps.push(:write(constant))
      }
      4..=7 => {
        saved = @address(t.size)
        moves.push(:transfer(t))
        if @rng.below(8) > 0 { steps.insert(0, :save(Transfer { ..t, to: saved })) }
        steps.push(:restore(Transfer { ..t, from: saved }))
      }
      else => {
        moves.push(:transfer(t))
        steps.push(:direct(t))
      }
    }
  }

  @rng.shuffle(edit moves)
  (moves, steps)
}

test "the checker names the model's flaw, however far apart the bytes lie" {
  stride: Size = each(island_size, island_size + 1, 1 << 32, Size.largest() / island_count)
  var islands = Islands { rng: random.new(1), stride }, flaws = List<Flaw?>()
  for _ in 0..5000 {
    (moves, steps) = islands.moves_and_steps()
    var model = Model {}
    for step in steps { model.follow(step) }

    plan = Plan.from_steps(steps, islands.end(), islands.end())
    flaw = flaw_in(plan, moves)
    expect flaw == model.first_flaw(moves)

    // A limit that's just met changes nothing, and a lower one hides any flaw.
    touched = bytes_touched(moves, steps)
    expect flaw_in(plan, moves, touched) == flaw
    if Size.of(touched - 1) is some(limit) {
      expect plan.check(moves, limit) fails TooMuchToCheck { limit }
    }

    if stride < 100 {
      expect plan.trace() == List.filled_by(islands.end(), at => model.origin(at))
    }

    flaws.push(flaw)
  }

  expect flaws.count(flaw => flaw is none) > 300
  expect flaws.count(flaw => flaw is some(:stray_write(_))) > 300
  expect flaws.count(flaw => flaw is some(:wrong_origin(_))) > 300
}
