#!/bin/sh
# Bytes that nothing reads or writes cost `check` nothing. The same plans are checked with their
# bytes at several strides, and none may take more work or memory than a stride of 64 does.
set -eu
. test/expect_costs.sh

printf 'accepted_count(1 << %s)\n' 6 4 10 16 32 54 |
  expect_costs tests/check_cost.tests 'work <= first_work && heap <= first_heap'
