#!/bin/sh
# The work that planning takes follows the moves and the steps, in any layout whose bytes have few
# readers. A refusal's follows the moves and the limit, however long the plan would have been.
# `stet eval --cost` counts that work, in units of about a nanosecond.
set -eu

layouts=400  # Of each kind.
limit=6000  # Units for each move or step, which is about twice what any of these layouts needs.

for name in moves_and_steps moves_and_limit; do seq -f "$name(%g)" "$layouts"; done |
  stet eval tests/plan_cost.tests --cost |
  awk -v layouts="$((2 * layouts))" -v limit="$limit" '
    $2 == "=>" { call = $1; count = $3 }
    $1 == "cost:" && count ~ /^[0-9]+$/ {
      if ($2 <= limit * count) passed++
      else printf "%s: %d units of work for each of %d moves and steps\n", call, $2 / count, count
    }
    END {
      printf "%d of %d layouts were planned within the limit\n", passed, layouts
      exit passed != layouts
    }'
