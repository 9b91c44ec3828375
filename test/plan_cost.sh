#!/bin/sh
# The work that planning takes follows the moves and the steps, in any layout whose bytes have few
# readers. A refusal's follows the moves and the limit, however long the plan would have been.
set -eu
. test/expect_costs.sh

# The limit is about twice what any of these layouts needs.
for name in moves_and_steps moves_and_limit; do seq -f "$name(%g)" 400; done |
  expect_costs tests/plan_cost.tests 'work <= 6000 * count'
