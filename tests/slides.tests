// A long table that slides a little way mustn't take a step for every few bytes, if a few steps
// would do. A slow model, which calls none of the package's code, finds the layouts where they do.

import random
import remap { Transfer }
import ./layouts { as_moves, mirror_image, shuffled_fields }

const table_size = 2000
const memory_size = table_size + 48

// Returns a table that slides a few bytes, and the fields around it. Those in front of it are read
// from nearby, so they can be in its way. The room that it leaves behind is filled from anywhere.
fn table_layout(edit rng: random.Rng) -> (Transfer, List<Transfer>) {
  slide = 2 + rng.below(7)
  long = Transfer { from: 0, to: slide, size: table_size }
  var fields = List<Transfer>()
  fields.push(Transfer { from: rng.below(memory_size - slide), to: 0, size: slide })
  var to = table_size + slide
  while to < memory_size {
    size = 1 + rng.below(min([2, 8, 32][rng.below(3)], memory_size - to))
    from = table_size + rng.below(memory_size - table_size - size + 1)
    fields.push(Transfer { from, to, size })
    to += size
  }

  if rng.below(2) == 0 { return (long, fields) }
  (mirror_image([long], memory_size)[0], mirror_image(fields, memory_size))
}

// The bytes that have yet to be copied, and how many of them need each old byte.
data Model {
  sources: List<Int?> = List.filled(memory_size, none),
  readers: List<Int> = List.filled(memory_size, 0),
  is_copied: List<Bool> = List.filled(memory_size, false),
  table_steps: Int = 0,
}

fn Model.add(edit self, t: Transfer) {
  if t.from == t.to { return }
  for i in 0..t.size {
    @sources[t.to + i] = t.from + i
    @readers[t.from + i] += 1
  }
}

// Copies each byte of a transfer that's safe, in the order that memmove would. Returns how many
// separate runs of bytes that was, since each could be one step.
fn Model.copy_safe_runs(edit self, t: Transfer) -> Int {
  var runs = 0, is_in_run = false
  for i in 0..t.size {
    at = if t.to < t.from { t.to + i } else { t.to + t.size - 1 - i }
    if @readers[at] <= 0 and @sources[at].take() is some(from) {
      @readers[from] -= 1
      @is_copied[from] = true
      if not is_in_run { runs += 1 }
      is_in_run = true
    } else {
      is_in_run = false
    }
  }

  runs
}

// Copies all that it can, and only moves the table when no field can move.
fn Model.copy_all(edit self, long: Transfer, fields: [Transfer]) {
  loop {
    while fields.any(t => @copy_safe_runs(t) > 0) {}
    runs = @copy_safe_runs(long)
    if runs == 0 { return }
    @table_steps += runs
  }
}

fn can_move_in_few_steps(long: Transfer, fields: [Transfer]) -> Bool {
  var model = Model {}
  for t in [long] + fields { model.add(t) }
  model.copy_all(long, fields)

  // Only cycles are left. A byte that has been copied can be read from its new place.
  for at in 0..memory_size {
    if model.is_copied[at] { model.readers[at] = 0 }
  }

  model.copy_all(long, fields)
  model.table_steps <= 20 and model.sources[long.to..long.to + long.size].all(from => from is none)
}

test "a long table isn't cut into many steps if a few would do" {
  set_time_limit(120s)
  var rng = random.new(1), tried = 0
  for _ in 0..3000 {
    (long, fields) = table_layout(edit rng)
    if not can_move_in_few_steps(long, fields) { continue }
    tried += 1

    // The steps may follow the fields' sizes, but not the table's.
    plan = remap.plan(as_moves([long] + fields), memory_size, 8)
    expect plan.steps.size <= 20 + 3 * fields.sum(t => t.size)
  }

  expect tried > 2000
}

// Shuffles a table and a few fields, some of which may be long enough to slide over themselves.
// Returns the table's transfer first.
fn reordered(edit rng: random.Rng, size: Size) -> List<Transfer> {
  longest = [4, 16, 200][rng.below(3)]
  var sizes: List<Int> = [size] + List.filled_by(1 + rng.below(7), _ => 1 + rng.below(longest))
  rng.shuffle(edit sizes)
  shuffled_fields(edit rng, sizes).sorted_by(t => -t.size)
}

test "a table that's only reordered among fields takes few steps, if the scratch holds its slide" {
  set_time_limit(120s)
  var rng = random.new(2)
  size: Size = each(4096, 1 << 40)
  for _ in 0..10_000 {
    transfers = reordered(edit rng, size)
    field_bytes = transfers[1..].sum(t => t.size)
    scratch_size = max(transfers[0].shift().abs(), 1) + [0, 1, 64][rng.below(3)]
    moves = as_moves(transfers)
    plan = remap.plan(moves, size + field_bytes, scratch_size, 1 + 2 * field_bytes)
    is_whole = plan.steps.any(step => step.size() >= size) or transfers[0].shift() == 0
    expect is_whole or plan.steps.size <= 3 * transfers.size
  }
}
