#!/bin/sh
# Limits the time to shrink, on real helpers that hang. A run has to end on time, and leave none.
set -eu
mkdir locks

# This refuses its second unlock. Once $GOOD_PLAYS plays have failed, it hangs there,
# deaf to signals and with a child of its own.
cat > helper <<'END'
#!/bin/sh
trap '' INT TERM HUP
echo $$ >> pids
echo "ready $$"
unlocks=0
while read -r request; do
  case $request in
    unlock*) unlocks=$((unlocks + 1)) ;;
    query*) echo free; continue ;;
  esac
  if [ $unlocks -lt 2 ]; then echo ok; continue; fi
  if [ "$(wc -l < failed)" -ge "$GOOD_PLAYS" ]; then
    sleep 60 &
    echo $! >> pids
    wait
  fi
  echo >> failed
  echo busy
done
END
chmod +x helper

now() { date +%s%3N; }

# Takes the plays that don't hang, the seconds to shrink, and the line to expect.
check() {
  export GOOD_PLAYS=$1
  seconds=$2 line=$3
  rm -rf failures pids
  : > failed
  {
    code=0
    "$PROGRAM" run --helper ./helper --dir locks --seed 2 --scripts 1 --timeout 60000 \
      --clients 1 --shrink-time "$seconds" || code=$?
    echo "exited with $code"
  } | while read -r printed; do
    case $printed in 'saved in '*) now > started ;; esac
    echo "$printed"
  done > out

  took=$(($(now) - $(cat started)))
  [ $took -le $((1000 * seconds + 2000)) ] || { echo "$seconds s took $took ms"; exit 1; }
  grep -q "^$line\$" out && grep -q '^exited with 1$' out || { cat out; exit 1; }
  grep -q '^seed 2$' failures/seed-2.txt
  [ -z "$(ls -A locks)" ]

  # A child that has been killed may not have been reaped yet.
  for pid in $(cat pids); do
    if grep -qs '^State:.[^ZX]' "/proc/$pid/status"; then echo "$pid is still running"; exit 1; fi
  done
}

check 1 0 'not shrunk, because time ran out'
check 1 1 'not shrunk, because time ran out'
check 12 5 'shrunk to [0-9] steps in failures/seed-2.txt before time ran out:'

code=0
GOOD_PLAYS=99 "$PROGRAM" replay failures/seed-2.txt --helper ./helper > out || code=$?
[ $code = 1 ]
