#!/bin/sh
# From most seeds, a run with the defaults has to find each bug of test/racy_fcntl.c. That library's
# calls last well under a microsecond, so this takes two cores or more, with little else to do. Run
# it in an empty folder, with the built tool's path in PROGRAM.
set -eu
here=$(dirname "$0")
cc -O2 -o racy "$here/../sample/posix_helper.c" "$here/../test/racy_fcntl.c" -Wl,--wrap=fcntl

# Takes the bug, the seconds that a run gets, and the line that most runs have to print by then.
check() {
  count=0
  for seed in 1 101 201 301 401; do
    BUG=$1 timeout "$2" "$PROGRAM" run --helper ./racy --seed $seed > out || true
    if grep -q "$3" out; then count=$((count + 1)); fi
  done

  echo "$1: $count of 5 runs printed $3"
  [ "$count" -ge 3 ]
}

check no-mutex 15 '^seed [0-9]* failed'
check lets-go 60 '^shrunk to [2-4] steps'
check misses-unlocks 180 '^& '
