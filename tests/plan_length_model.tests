// Drawn layouts whose plans have to stay short. Slow models, which call none of the package's code,
// find the layouts that a few steps would do for.

import random
import remap { Transfer }
import ./layouts { as_moves, end_to_end, mirror_image, shuffled_fields }

// Moves that can be taken one at a time with no scratch.

fn reads(t: Transfer, at: Int) -> Bool { t.from <= at < t.from + t.size }

// Whether every old byte that the others need would still lie somewhere, once `next` is finished.
fn can_take(next: Transfer, finished: [Transfer], waiting: [Transfer]) -> Bool {
  // The bytes between two of these have the same readers.
  edges = [next.to] + (finished + waiting).flat_map(t => [t.from, t.from + t.size])
  edges.filter(at => next.to <= at < next.to + next.size).all(at => {
    reads(next, at) or finished.any(t => reads(t, at)) or not waiting.any(t => reads(t, at))
  })
}

// Taking a move never holds up another, so any that can go next may.
fn can_take_in_turn(transfers: [Transfer]) -> Bool {
  var finished = List<Transfer>(), waiting = transfers.filter(t => t.from != t.to)
  while waiting.find_where(t => can_take(t, finished, waiting)) is some(index) {
    finished.push(waiting.remove(index))
  }

  waiting.is_empty()
}

// Moves that touch and travel together count as one.
fn add(edit transfers: List<Transfer>, t: Transfer) {
  if edit transfers.last() is some(last)
      and (last.from + last.size, last.to + last.size) == (t.from, t.to) {
    last.size += t.size
  } else {
    transfers.push(t)
  }
}

// Lays out up to three tables among some fields. The fields are moved about, and may be dropped, or
// be read from near the edge of any block or from anywhere. Now and then a table is copied as well.
fn tables_and_fields(edit rng: random.Rng, table_size: Size) -> List<Transfer> {
  var sizes = List.filled_by(1 + rng.below(8), _ => 1 + rng.below(12))
  for _ in 0..1 + rng.below(3) {
    sizes.insert(rng.below(sizes.size + 1), table_size * (1 + rng.below(2)))
  }

  blocks = end_to_end(sizes)
  var placed = blocks.filter(((_, size)) => size >= table_size)
  for (start, size) in blocks {
    is_added = if size < table_size { rng.below(4) > 0 } else { rng.below(6) == 0 }
    if not is_added { continue }
    from = match rng.below(3) {
      0 => start
      1 => max(blocks[rng.below(blocks.size)].0 + rng.below(24) - 12, 0)
      else => rng.below(sizes.sum())
    }

    placed.insert(rng.below(placed.size + 1), (from, size))
  }

  var transfers = List<Transfer>(), to = 0
  for (from, size) in placed {
    add(edit transfers, Transfer { from, to, size })
    to += size + [0, 0, 0, 4][rng.below(4)]
  }

  transfers
}

test "moves that can be taken one at a time get a short plan, whatever their sizes" {
  set_time_limit(120s)
  var rng = random.new(1), tried = 0
  table_size: Size = each(1024, 1 << 40)
  for _ in 0..6000 {
    transfers = tables_and_fields(edit rng, table_size)
    if not can_take_in_turn(transfers) { continue }
    tried += 1

    // Each move may have to read its bytes from a few places.
    moves = as_moves(transfers)
    plan = remap.plan(moves, Size.largest(), [0, 64][rng.below(2)], max_steps: 3 * moves.size)
    expect plan.scratch_size == 0
    expect plan.byte_count == transfers.sum(t => if t.from == t.to { 0 } else { t.size })
    if table_size == 1024 { plan.check(moves) }
  }

  expect tried > 2000
}

// Cuts the memory near a few multiples of a huge size, and fills most parts from near another. So
// huge ranges may cross or overlap each other, as well as slide.
fn crossing_layout(edit rng: random.Rng) -> List<Transfer> {
  unit = 1 << 40
  var cuts = List.filled_by(3 + rng.below(10), _ => unit * rng.below(5) + rng.below(16))
  cuts.sort()
  cuts.dedup()
  var transfers = List<Transfer>()
  for i in 1..cuts.size {
    if rng.below(8) == 0 { continue }
    from = unit * rng.below(4) + rng.below(16)
    add(edit transfers, Transfer { from, to: cuts[i - 1], size: cuts[i] - cuts[i - 1] })
  }

  transfers
}

test "huge ranges that cross each other get a short plan too, if they can go one at a time" {
  set_time_limit(120s)
  var rng = random.new(2), tried = 0
  for _ in 0..10_000 {
    transfers = crossing_layout(edit rng)
    if not can_take_in_turn(transfers) { continue }
    tried += 1
    moves = as_moves(transfers)
    expect remap.plan(moves, Size.largest(), 0, max_steps: 5 * moves.size) succeeds
  }

  expect tried > 5000
}

// A long table that slides a little way, and can move without scratch.

const sliding_size = 2000
const memory_size = sliding_size + 48

// Returns a table that slides a few bytes, and the fields around it. Those in front of it are read
// from nearby, so they can be in its way. The room that it leaves behind is filled from anywhere.
fn table_layout(edit rng: random.Rng) -> (Transfer, List<Transfer>) {
  slide = 2 + rng.below(7)
  long = Transfer { from: 0, to: slide, size: sliding_size }
  var fields = List<Transfer>()
  fields.push(Transfer { from: rng.below(memory_size - slide), to: 0, size: slide })
  var to = sliding_size + slide
  while to < memory_size {
    size = 1 + rng.below(min([2, 8, 32][rng.below(3)], memory_size - to))
    from = sliding_size + rng.below(memory_size - sliding_size - size + 1)
    fields.push(Transfer { from, to, size })
    to += size
  }

  if rng.below(2) == 0 { return (long, fields) }
  (mirror_image([long], memory_size)[0], mirror_image(fields, memory_size))
}

// The bytes that have yet to be copied, and how many of them need each old byte.
data Model {
  sources: List<Int?> = List.filled(memory_size, none),
  readers: List<Int> = List.filled(memory_size, 0),
  is_copied: List<Bool> = List.filled(memory_size, false),
  table_steps: Int = 0,
}

fn Model.add(edit self, t: Transfer) {
  if t.from == t.to { return }
  for i in 0..t.size {
    @sources[t.to + i] = t.from + i
    @readers[t.from + i] += 1
  }
}

// Copies each byte of a transfer that's safe, in the order that memmove would. Returns how many
// separate stretches of bytes that was, since each could be one step.
fn Model.copy_safe_bytes(edit self, t: Transfer) -> Int {
  var stretches = 0, is_in_stretch = false
  for i in 0..t.size {
    at = if t.to < t.from { t.to + i } else { t.to + t.size - 1 - i }
    if @readers[at] <= 0 and @sources[at].take() is some(from) {
      @readers[from] -= 1
      @is_copied[from] = true
      if not is_in_stretch { stretches += 1 }
      is_in_stretch = true
    } else {
      is_in_stretch = false
    }
  }

  stretches
}

// Copies all that it can, and only moves the table when no field can move.
fn Model.copy_all(edit self, long: Transfer, fields: [Transfer]) {
  loop {
    while fields.any(t => @copy_safe_bytes(t) > 0) {}
    stretches = @copy_safe_bytes(long)
    if stretches == 0 { return }
    @table_steps += stretches
  }
}

fn can_move_in_few_steps(long: Transfer, fields: [Transfer]) -> Bool {
  var model = Model {}
  for t in [long] + fields { model.add(t) }
  model.copy_all(long, fields)

  // Only cycles are left. A byte that has been copied can be read from its new place.
  for at in 0..memory_size {
    if model.is_copied[at] { model.readers[at] = 0 }
  }

  model.copy_all(long, fields)
  model.table_steps <= 20 and model.sources[long.to..long.to + long.size].all(from => from is none)
}

test "a long table isn't cut into many steps if a few would do" {
  set_time_limit(120s)
  var rng = random.new(1), tried = 0
  for _ in 0..3000 {
    (long, fields) = table_layout(edit rng)
    if not can_move_in_few_steps(long, fields) { continue }
    tried += 1

    // The steps may follow the fields' sizes, but not the table's.
    plan = remap.plan(as_moves([long] + fields), memory_size, 8)
    expect plan.steps.size <= 20 + 3 * fields.sum(t => t.size)
  }

  expect tried > 2000
}

// A table that's only reordered. Any such layout has a short plan, so this needs no model.

// Shuffles a table and a few fields, some of which may be long enough to slide over themselves.
// Returns the table's transfer first.
fn reordered(edit rng: random.Rng, size: Size) -> List<Transfer> {
  longest = [4, 16, 200][rng.below(3)]
  var sizes: List<Int> = [size] + List.filled_by(1 + rng.below(7), _ => 1 + rng.below(longest))
  rng.shuffle(edit sizes)
  shuffled_fields(edit rng, sizes).sorted_by(t => -t.size)
}

test "a table that's only reordered among fields takes few steps, if the scratch holds its slide" {
  set_time_limit(120s)
  var rng = random.new(2)
  size: Size = each(4096, 1 << 40)
  for _ in 0..10_000 {
    transfers = reordered(edit rng, size)
    field_bytes = transfers[1..].sum(t => t.size)
    scratch_size = max(transfers[0].shift().abs(), 1) + [0, 1, 64][rng.below(3)]
    moves = as_moves(transfers)
    plan = remap.plan(moves, size + field_bytes, scratch_size, 1 + 2 * field_bytes)
    is_whole = plan.steps.any(step => step.size() >= size) or transfers[0].shift() == 0
    expect is_whole or plan.steps.size <= 3 * transfers.size
  }
}
