#!/bin/sh
# Plants bugs in the kernel's record locks. Each has to be found, shrunk and replayed.
set -eu
here=$(dirname "$0")
cc -o good "$here/../sample/posix_helper.c"
cc -o buggy "$here/../sample/posix_helper.c" "$here/buggy_fcntl.c" -Wl,--wrap=fcntl

# Runs a command, saves what it prints in the file out, and checks its exit code.
expect_exit() {
  expected=$1
  shift
  code=0
  "$@" > out 2>&1 || code=$?
  [ "$code" = "$expected" ] || { echo "$BUG: $*: exited with $code: $(cat out)"; exit 1; }
}

# Takes the bug, the most steps that its reproducer may have, the reason, and any more options.
check() {
  export BUG=$1
  most_steps=$2 reason=$3
  shift 3
  expect_exit 1 "$PROGRAM" run --helper ./buggy --seed 1 --races "$races" --out "$BUG" "$@"
  saved=$(ls "$BUG"/seed-*.txt)
  grep -q '^seed [0-9]' "$saved" && [ "$(grep -Ec '^(& )?[0-9]+: ' "$saved")" -le "$most_steps" ] ||
    { echo "$BUG wasn't shrunk: $(cat out)"; exit 1; }

  expect_exit 1 "$PROGRAM" replay "$saved" --helper ./buggy
  grep -q "^failed: .*$reason" out || { echo "$BUG failed for another reason: $(cat out)"; exit 1; }
  expect_exit 0 "$PROGRAM" replay "$saved" --helper ./good
}

races=0
check names-itself 2 'was named'
check crashes 1 'helper ended'
check weak-exclusive 2 'a conflicting'
check short-unlock 3 'conflicting'
check 32-bit-offsets 2 'had been free' --bytes 1000000000000 --wait 30
check never-wakes 3 'had been free' --wait 400 --steps 30
check looks-once-more 3 'only granted as its wait ran out' --steps 30

# A race shows these first, but they don't need one. Which of a bug's signs is saved can vary.
races=100
for bug_and_steps in 'names-itself 2' 'crashes 1' 'weak-exclusive 2' 'short-unlock 3'; do
  set -- $bug_and_steps
  rm -r "$1"
  check "$1" "$2" ''
  if grep '^& ' "$saved"; then echo "$BUG kept a race"; exit 1; fi
done

# Two locks and a query show this one by chance, and the query may have to be asked 16 times.
races=0
check guesses 20 'was named' --wait 10
