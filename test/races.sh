#!/bin/sh
# Runs a library in shared memory, which has to pass, and then with bugs that only show in a race.
set -eu
here=$(dirname "$0")
cc -O2 -o racy "$here/../sample/posix_helper.c" "$here/racy_fcntl.c" -Wl,--wrap=fcntl

# Runs a command, saves what it prints in the file out, and checks its exit code.
expect_exit() {
  expected=$1
  shift
  code=0
  "$@" > out 2>&1 || code=$?
  [ "$code" = "$expected" ] || { echo "$BUG: $*: exited with $code: $(cat out)"; exit 1; }
}

export BUG=none
expect_exit 0 "$PROGRAM" run --helper ./racy --seed 1 --scripts 40 --jobs 20 --races 100
grep -q '; races: [1-9]' out

BUG=lets-go
expect_exit 1 "$PROGRAM" run --helper ./racy --seed 1
saved=$(ls failures/seed-*.txt)
grep -q '^& ' "$saved" && [ "$(grep -Ec '^(& )?[0-9]+: ' "$saved")" -le 4 ] ||
  { echo "$BUG wasn't shrunk to a short race: $(cat out)"; exit 1; }
expect_exit 1 "$PROGRAM" replay "$saved" --helper ./racy
expect_exit 0 env BUG=none "$PROGRAM" replay "$saved" --helper ./racy

# Shrinking this one can take minutes on a busy machine, so slow/contention.sh does that.
BUG=misses-unlocks
printf 'clients 2\nattempts 500\n0: lock shared 0 1\n1: lock exclusive 0 1 wait 100\n' > script
printf '& 0: unlock 0 1\n' >> script
expect_exit 1 "$PROGRAM" replay script --helper ./racy
grep -q '^failed: the request timed out, though' out
expect_exit 0 env BUG=none "$PROGRAM" replay script --helper ./racy
