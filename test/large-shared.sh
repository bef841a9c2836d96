#!/bin/sh
# The most work that shared resources can be: many long runs on one, and many with a few runs each.
set -eu

expect_findings() {
  code=0
  "$PROGRAM" jobs > out || code=$?
  test "$code" = 1
  grep -qF ": $1 findings." out
}

{
  printf 'year 2027\nresource db\nlimit 1000\n'
  for number in $(seq 1 36); do
    printf 'job j%s\nat * * * * *\nin UTC\ntakes 1m to 366d\nshares db\n' "$number"
  done
} > jobs

# Each job can overlap itself and be over the limit, with a run going from each minute of 366 days.
expect_findings 72
grep -q '^db  *1,000  *36  *18,973,440$' out
test "$(grep -c '^  possible: 525,600 times' out)" = 72
test "$(grep -c '^    18,973,440 runs can hold it then: j1 (527,040 runs), j2 ' out)" = 36

{
  echo 'year 2027'
  for number in $(seq 1 1000); do
    printf 'job j%s\nat 0 6 * * *\nin UTC\ntakes 1h\n' "$number"
    printf 'shares r%s r%s\nresource r%s\nlimit 1\n' "$number" "$((number % 1000 + 1))" "$number"
  done
} > jobs

# Each job shares one resource with the job before it, and one with the job after.
expect_findings 2,000
test "$(grep -c '^r[0-9]*  *1  *2  *2$' out)" = 1000
test "$(grep -c '^  certain: 365 times' out)" = 2000
