#!/bin/sh
# The work and the memory that spreading takes follow the steps, and not the bytes that they cover.
# A refusal's follow the original steps and the limit. Asking about a range doesn't read every step.
set -eu
. test/expect_costs.sh

# Takes a limit on the work for each step, which is about twice what's needed, and then the calls.
expect_within() {
  limit=$1
  shift
  printf '%s\n' "$@" |
    expect_costs tests/spread_cost.tests "work <= $limit * count && heap <= 400 * count"
}

expect_within 3000 'scattered_steps(1000, 1)' 'scattered_steps(400_000, 1)' \
  'scattered_steps(100_000, 1 << 38)' 'word_pieces(100_000, 1 << 38)'
expect_within 500 'constant_pieces(400_000)'
expect_within 200 'refused_steps(0)' 'refused_steps(100_000)' 'refused_steps(100_000, 1 << 20)'
expect_within 10000 'queried_steps(100_000)'
