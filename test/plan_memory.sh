#!/bin/sh
# The memory that planning takes follows the moves and the steps, or for a refusal the limit,
# however many moves read the same bytes.
set -eu
. test/expect_costs.sh

# None of these layouts needs more than 400 bytes for each move or step.
for limit in 0 20_000; do
  echo "moves_and_length(copied_reversal(2000), $limit)"
  seq -f "moves_and_length(many_readers(%g), $limit)" 24
done | expect_costs tests/plan_cost.tests 'heap <= 600 * count'
