#!/bin/sh
# The memory that planning takes follows the moves and the steps, or for a refusal the limit,
# however many moves read the same bytes.
set -eu

heap=600  # Bytes for each move or step, of which none of these layouts needs more than 400.
calls=$(for limit in 0 20_000; do
  echo "moves_and_length(copied_reversal(2000), $limit)"
  seq -f "moves_and_length(many_readers(%g), $limit)" 24
done)

echo "$calls" | stet eval tests/plan_cost.tests --cost |
  awk -v calls="$(echo "$calls" | wc -l)" -v heap="$heap" '
    NF > 1 && $(NF - 1) == "=>" { call = $0; count = $NF }
    $1 == "cost:" {
      if (count ~ /^[0-9]+$/ && $7 <= heap * count) passed++
      else printf "%s: %d bytes\n", call, $7
      count = ""
    }
    END {
      printf "%d of %d layouts were planned within the limit\n", passed, calls
      exit passed != calls
    }'
