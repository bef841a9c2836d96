#!/bin/sh
# Dozens of jobs that run every minute on one resource, which is the most work that they can be.
set -eu

{
  echo 'year 2027'
  echo 'zone London'
  echo 'offset +00:00'
  echo 'change 2027-03-28 01:00 to +01:00'
  echo 'change 2027-10-31 02:00 to +00:00'
  for number in $(seq 1 36); do
    printf 'job j%s\nat * * * * *\nin London\ntakes 1m to 2h\nuses db\n' "$number"
    if [ "$number" -gt 1 ]; then echo "after j$((number - 1)) within 1h"; fi
  done
} > jobs

code=0
"$PROGRAM" jobs > out || code=$?
test "$code" = 1

# Each job has a skipped hour and a repeated one. Each of the 630 pairs starts together, each job can
# start during any of the 36, and 35 start before their input has finished.
grep -qF '2,033 findings' out
test "$(grep -c '^  certain: 60 times' out)" = 72
test "$(grep -c '^  certain: 525,600 times' out)" = 665
test "$(grep -c '^  possible: 525,600 times' out)" = 1296
