#!/bin/sh
# The work that planning takes follows the moves and the steps, in any layout whose bytes have few
# readers. `stet eval --cost` counts that work, in units of about a nanosecond.
set -eu

layouts=400
limit=6000  # Units for each move or step, which is about twice what any of these layouts needs.

seq -f 'moves_and_steps(%g)' "$layouts" | stet eval tests/cost.tests --cost |
  awk -v layouts="$layouts" -v limit="$limit" '
    $2 == "=>" { call = $1; count = $3 }
    $1 == "cost:" && count ~ /^[0-9]+$/ {
      if ($2 <= limit * count) passed++
      else printf "%s: %d units of work for each of %d moves and steps\n", call, $2 / count, count
    }
    END {
      printf "%d of %d layouts were planned within the limit\n", passed, layouts
      exit passed != layouts
    }'
