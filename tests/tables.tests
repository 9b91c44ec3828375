// Worked examples with a long table, whose plans have to stay short however long it is.

import remap { Plan, Transfer }
import ./layouts { as_moves, mirror_image }

fn range(from: Size, to: Size, size: Size) -> Transfer { Transfer { from, to, size } }

fn each_table_size() -> Size { each(4096, 1 << 24, 1 << 40) }

// Plans the transfers, and then their mirror image. Each plan is checked, unless it's huge.
fn both_plans(transfers: [Transfer], size: Size, scratch_size: Size, limit: Size) -> List<Plan> {
  var plans = List<Plan>()
  for layout in [transfers, mirror_image(transfers, size)] {
    moves = as_moves(layout)
    plan = remap.plan(moves, size, scratch_size, limit)
    if size < 1 << 30 { plan.check(moves) }
    plans.push(plan)
  }

  plans
}

test "small fields are reordered around a table" {
  set_time_limit(120s)
  n = each_table_size()
  fields = [range(9, 0, 2), range(5, 2, 4), range(3, 6, 2), range(0, n + 8, 3)]
  expect both_plans(fields + [range(11, 8, n)], n + 11, each(3, 64), limit: 30) succeeds
}

test "two fields pass two tables" {
  set_time_limit(120s)
  n = each_table_size()
  m = n / 2
  transfers = [range(4, 0, n), range(n + 8, n, m), range(0, n + m, 4), range(n + 4, n + m + 4, 4)]
  expect both_plans(transfers, n + m + 8, 64, limit: 10) succeeds
}

test "a short table that slides further goes first, if that makes room for the long one too" {
  n = each_table_size()
  transfers = [range(4, 0, n), range(n + 8, n, 256), range(0, n + 256, 4), range(n + 4, n + 260, 4)]
  expect both_plans(transfers, n + 264, 64, limit: 6) succeeds
}

test "a table slides, and one of its words is copied to the room that it leaves" {
  set_time_limit(120s)
  n = each_table_size()
  for plan in both_plans([range(8, 0, n), range(16, n, 4)], n + 8, each(0, 64), limit: 10) {
    expect plan.byte_count == n + 4 and plan.scratch_size == 0
  }
}

test "any of a sliding table's words may be the one that's copied" {
  scratch_size: Size = each(0, 64)
  for word in 0..1024 {
    transfers = [range(8, 0, 4096), range(8 + 4 * word, 4096, 4)]
    expect both_plans(transfers, 4104, scratch_size, limit: 10) succeeds
  }
}

test "a table slides over a word that's copied twice to the room behind it" {
  set_time_limit(120s)
  n = each_table_size()
  transfers = [range(8, 0, n), range(0, n, 4), range(0, n + 8, 4)]
  for plan in both_plans(transfers, n + 12, each(0, 64), limit: 10) {
    expect plan.byte_count == n + 8 and plan.scratch_size == 0
  }
}

test "a table slides in one step, however many fields are copied from it" {
  n = 1 << 40
  fields = List.filled_by(100, i => range(1600 + i, n + 8 * i, 8))
  expect both_plans(fields + [range(800, 0, n)], n + 800, 0, limit: 101) succeeds
}
