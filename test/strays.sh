#!/bin/sh
# Whatever is running under a helper that the tester kills has to go too, however it was started.
set -eu

# This refuses its first unlock if $REFUSES is set, and hangs on any other.
cat > inner <<'END'
#!/bin/sh
echo $$ >> pids
echo "ready $$"
while read -r request; do
  case $request in
    unlock*) if [ -n "$REFUSES" ] && mkdir seen 2> /dev/null; then echo busy; continue; fi
      touch hung
      trap '' INT TERM HUP
      exec sleep 120 ;;
    query*) echo free ;;
    *) echo ok ;;
  esac
done
END
chmod +x inner
printf 'clients 1\ntimeout 2000\n0: unlock 0 1\n' > script

wrap() {
  wrapper=$1
  printf '#!/bin/sh\n%s\n' "$1" > helper
  chmod +x helper
  rm -rf pids seen hung
}

# A process that has been killed may not have been reaped yet.
is_running() { grep -qs '^State:.[^ZX]' "/proc/$1/status"; }

# Takes the exit code to expect, and the tester's arguments.
expect_exit() {
  expected=$1
  shift
  code=0
  "$PROGRAM" "$@" --helper ./helper > out 2>&1 || code=$?
  [ $code = "$expected" ] || { echo "$wrapper: $*: exited with $code: $(cat out)"; exit 1; }
}

expect_none_left() {
  [ -s pids ]
  for pid in $(cat pids); do
    if is_running "$pid"; then kill -9 "$pid"; echo "$wrapper: $1 left $pid running"; exit 1; fi
  done
}

check() {
  wrap "$1"
  REFUSES=yes expect_exit 1 run --seed 2 --scripts 1 --clients 1 --steps 6 --shrink-time 1
  expect_none_left 'the end of the time to shrink'

  wrap "$1"
  expect_exit 1 replay script
  expect_none_left 'a late reply'

  wrap "$1"
  "$PROGRAM" run --helper ./helper --seed 2 --clients 3 --timeout 60000 > out &
  until [ -e hung ]; do sleep 0.05; done
  kill $!
  wait $! 2> /dev/null || true
  expect_none_left 'a signal'

  wrap "exec > /dev/null; $1"
  expect_exit 2 replay script
  expect_none_left 'a start that failed'
}

# The real helper is in its wrapper's group, in another, or in another session. The last one leaves
# an orphan there too.
daemon="(setsid sleep 120 < /dev/null > /dev/null 2>&1 & echo \$! >> pids)"
check './inner'
check 'timeout 600 ./inner'
check 'exec setsid -w ./inner'
check "$daemon; timeout 600 setsid -w timeout 600 ./inner"

# A helper that exits early takes its process group with it, whether or not it answers first.
for ending in 'exit 0' 'exit 3' 'echo error; exit 3'; do
  wrap "sleep 120 & echo \$! >> pids; echo ready 1; read -r _; $ending"
  expect_exit 1 replay script
  expect_none_left 'an early exit'
done

# What a helper leaves after a clean exit may be shared with other scripts.
wrap "$daemon; sleep 120 & echo \$! >> pids; ./inner"
printf 'clients 1\n0: lock shared 0 1\n' > script
expect_exit 0 replay script
for pid in $(head -n 2 pids); do
  is_running "$pid" || { echo "$pid was killed after a clean exit"; exit 1; }
  kill "$pid"
done
