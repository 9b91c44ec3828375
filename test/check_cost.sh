#!/bin/sh
# Bytes that nothing reads or writes cost `check` nothing. The same plans are checked with their
# bytes at several strides, and none may take more work or memory than a stride of 64 does.
set -eu

printf 'accepted_count(1 << %s)\n' 6 4 10 16 32 54 | stet eval tests/check_cost.tests --cost |
  awk '
    $4 == "=>" { call = $1 " " $2 " " $3 }
    $1 == "cost:" {
      if (!passed) { work = $2; heap = $7 }
      if ($2 <= work && $7 <= heap) passed++
      else printf "%s: %d units of work and %d bytes, up from %d and %d\n", call, $2, $7, work, heap
    }
    END {
      printf "%d of 6 strides cost no more than the first\n", passed
      exit passed != 6
    }'
