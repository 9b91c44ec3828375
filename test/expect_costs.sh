# Reads the report of `stet eval --cost`, for the scripts beside it. This file doesn't begin with #!,
# so it isn't run as one of them.

# Usage: CALLS | expect_costs FILE CONDITION
#
# Makes each call in FILE, and fails unless each returns a count and meets the awk condition. That
# can use the call's `count`, its `work` in units of about a nanosecond and its `heap` in bytes, and
# the first call's `first_work` and `first_heap`.
expect_costs() {
  calls=$(cat)
  echo "$calls" | stet eval "$1" --cost | awk -v calls="$(echo "$calls" | wc -l)" '
    / => / { call = $0; count = $NF; is_counted = / => [0-9]+$/ }
    $1 == "cost:" {
      work = $2; heap = $7
      if (!seen++) { first_work = work; first_heap = heap }
      if (is_counted && ('"$2"')) passed++
      else printf "%s: %s units of work and %s bytes\n", call, work, heap
      is_counted = 0
    }
    END {
      printf "%d of %d calls met %s\n", passed, calls, "'"$2"'"
      exit passed != calls
    }'
}
