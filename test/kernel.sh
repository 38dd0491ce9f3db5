#!/bin/sh
# Runs the built program against the kernel's own record locks, which have to pass.
set -eu
cc -Wall -Wextra -Werror -o helper "$(dirname "$0")/../sample/posix_helper.c"
mkdir locks

# Each way for a wait to end has to have come up.
"$PROGRAM" run --helper ./helper --dir locks --seed 1 --scripts 60 --jobs 8 > out
grep -Eq '^passed: .* [1-9][0-9]* granted, [1-9][0-9]* timed out, [1-9][0-9]* deadlocked' out

# Many processes, the largest offsets, and waits so short that they race with everything.
"$PROGRAM" run --helper ./helper --dir locks --seed 1 --scripts 1 --clients 200 --steps 2000
"$PROGRAM" run --helper ./helper --dir locks --seed 1 --scripts 8 --bytes 9223372036854775807
"$PROGRAM" run --helper ./helper --dir locks --seed 1 --scripts 40 --jobs 20 --wait 2 --bytes 4

# Every step races, with waits that run out in the race, and with hundreds of waiters beside it.
"$PROGRAM" run --helper ./helper --dir locks --seed 1 --scripts 200 --jobs 20 --wait 2 --bytes 4 \
  --races 100
"$PROGRAM" run --helper ./helper --dir locks --seed 1 --scripts 1 --clients 400 --steps 2000 \
  --bytes 4 --races 50

# So many jobs keep the machine and the tester busy, which mustn't make a grant count as late.
"$PROGRAM" run --helper ./helper --dir locks --seed 1 --scripts 256 --jobs 256 --timeout 60000

# The most jobs that are allowed, with one client each to stay within the limit on open files.
"$PROGRAM" run --helper ./helper --dir locks --seed 1 --scripts 1024 --jobs 1024 --clients 1 \
  --steps 20 --timeout 60000

# A helper has ended even if something that it started still has its streams.
printf '#!/bin/sh\nsleep 3 &\nexec ./helper "$1"\n' > forks
chmod +x forks
"$PROGRAM" run --helper ./forks --dir locks --seed 1 --scripts 1 --clients 2 --steps 5 --timeout 2000

# A signal leaves no helper running, and no file behind.
cat > noted <<'END'
#!/bin/sh
echo $$ >> pids
exec ./helper "$1"
END
chmod +x noted
"$PROGRAM" run --helper ./noted --dir locks --scripts 1000 > out &
tester=$!
for _ in $(seq 300); do [ -s pids ] || sleep 0.1; done
kill "$tester"
code=0
wait "$tester" || code=$?
[ "$code" = 143 ]
for pid in $(cat pids); do
  if kill -0 "$pid" 2> /dev/null; then echo "helper $pid is still running"; exit 1; fi
done

[ -z "$(ls -A locks)" ] && [ ! -e failures ]
