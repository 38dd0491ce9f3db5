#!/bin/sh
# Takes the mutex out of a library whose calls last well under a microsecond. From most seeds, a run
# with the defaults has to fail it. That takes two cores or more, with little else to do. Run it in
# an empty folder, with the built tool's path in PROGRAM.
set -eu
here=$(dirname "$0")
cc -O2 -o racy "$here/../sample/posix_helper.c" "$here/../test/racy_fcntl.c" -Wl,--wrap=fcntl
export BUG=no-mutex

found=0
for seed in 1 101 201 301 401 501 601; do
  timeout 20 "$PROGRAM" run --helper ./racy --seed $seed > out || true
  if grep -q '^seed [0-9]* failed' out; then found=$((found + 1)); fi
done

echo "$found of 7 runs failed the library"
[ "$found" -ge 4 ]
