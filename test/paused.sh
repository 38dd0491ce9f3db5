#!/bin/sh
# Stops the tester for longer than --timeout, as Ctrl-Z does. The helpers mustn't be blamed for it.
set -eu
cc -o helper "$(dirname "$0")/../sample/posix_helper.c"

# Only some moments are risky, such as just before a step is written or its reply is awaited.
for seed in 1 2 3 4 5 6 7 8; do
  (
    "$PROGRAM" run --helper ./helper --seed $seed --clients 1 --steps 20000 --timeout 1000 > out$seed &
    for _ in $(seq 10); do
      sleep 0.2
      kill -STOP $!
      sleep 1.1
      kill -CONT $!
    done
    sleep 0.5
    kill $!
    wait $! || true
  ) &
done
wait
for seed in 1 2 3 4 5 6 7 8; do
  [ "$(cat out$seed)" = "running 100 scripts from seed $seed" ] || { cat out$seed; exit 1; }
done

# Beside many jobs, a pause makes some prompt grants seem late. Later plays have to clear them.
"$PROGRAM" run --helper ./helper --seed 1 --scripts 192 --jobs 64 --timeout 60000 &
while kill -STOP $! 2> /dev/null; do
  sleep 0.12
  kill -CONT $! 2> /dev/null || break
  sleep 0.05
done
wait $!

# A helper's parent is the process that watches it, so this tells it which process is the tester.
replay_with() { sh -c 'TESTER=$$ exec "$PROGRAM" replay script --helper "$0"' "$1"; }

# In every play, this helper grants a lock in time, but stops the tester until the wait is over.
cat > hides <<'END'
#!/bin/sh
echo "ready $$"
while read -r request; do
  sleep "$DELAY"
  kill -STOP $TESTER
  echo ok
  sleep 0.4
  kill -CONT $TESTER
done
END
chmod +x hides
printf 'clients 1\n0: lock shared 0 1 wait 400\n' > script
for delay in 0 0.1 0.25; do (export DELAY=$delay; replay_with ./hides); done

# This helper stops the tester as it exits, and leaves a process behind that has its streams.
cat > stops <<'END'
#!/bin/sh
./helper "$1"
(sleep 2.5; kill -CONT $TESTER; sleep 1) &
kill -STOP $TESTER
END
chmod +x stops
printf 'clients 1\ntimeout 2000\n0: unlock 0 1\n' > script
replay_with ./stops
