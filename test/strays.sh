#!/bin/sh
# Whatever is running under a helper that the tester kills has to go too, however it was started.
set -eu

# This refuses its first unlock if $REFUSES is set, and hangs on any other.
cat > inner <<'END'
#!/bin/sh
echo $$ >> pids
echo "ready $$"
while read -r request; do
  case $request in
    unlock*) if [ -n "$REFUSES" ] && mkdir seen 2> /dev/null; then echo busy; continue; fi
      touch hung
      trap '' INT TERM HUP
      exec sleep 120 ;;
    query*) echo free ;;
    *) echo ok ;;
  esac
done
END
chmod +x inner
printf 'clients 1\ntimeout 2000\n0: unlock 0 1\n' > script

wrap() {
  wrapper=$1
  printf '#!/bin/sh\n%s\n' "$1" > helper
  chmod +x helper
  rm -rf pids seen hung
}

# A process that has been killed may not have been reaped yet.
is_running() { grep -qs '^State:.[^ZX]' "/proc/$1/status"; }

# Takes the exit code to expect, and the tester's arguments.
expect_exit() {
  expected=$1
  shift
  code=0
  "$PROGRAM" "$@" --helper ./helper > out 2>&1 || code=$?
  [ $code = "$expected" ] || { echo "$wrapper: $*: exited with $code: $(cat out)"; exit 1; }
}

expect_none_left() {
  [ -s pids ]
  for pid in $(cat pids); do
    if is_running "$pid"; then kill -9 "$pid"; echo "$wrapper: $1 left $pid running"; exit 1; fi
  done
}

for line in 'timeout 600 ./inner' 'exec setsid -w ./inner'; do
  wrap "$line"
  REFUSES=yes expect_exit 1 run --seed 2 --scripts 1 --clients 1 --steps 6 --shrink-time 1
  expect_none_left 'the end of the time to shrink'

  wrap "$line"
  expect_exit 1 replay script
  expect_none_left 'a late reply'
done
