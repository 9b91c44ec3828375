#!/bin/sh
# The work and the memory that spreading takes follow the steps, and not the bytes that they cover.
# A refusal's follow the original steps and the limit. Asking about a range doesn't read every step.
set -eu

# Each line has a call's limit on units of work for each step, which is about twice what it needs.
calls='3000 scattered_steps(1000, 1)
3000 scattered_steps(400_000, 1)
3000 scattered_steps(100_000, 1 << 38)
3000 word_pieces(100_000, 1 << 38)
500 constant_pieces(400_000)
200 refused_steps(0)
200 refused_steps(100_000)
200 refused_steps(100_000, 1 << 20)
10000 queried_steps(100_000)'
heap=400  # Bytes for each step.

echo "$calls" | cut -d ' ' -f 2- | stet eval tests/spread_cost.tests --cost |
  awk -v works="$(echo "$calls" | cut -d ' ' -f 1 | tr '\n' ' ')" -v heap="$heap" '
    BEGIN { calls = split(works, work) }
    NF > 1 && $(NF - 1) == "=>" { call = $0; count = $NF }
    $1 == "cost:" {
      seen++
      if (count ~ /^[0-9]+$/ && $2 <= work[seen] * count && $7 <= heap * count) passed++
      else printf "%s: %d units of work and %d bytes\n", call, $2, $7
      count = ""
    }
    END {
      printf "%d of %d spreads were within their limits\n", passed, calls
      exit passed != calls
    }'
