#!/bin/sh
# A helper's locks go when it dies, and another's reply can show that before its death is heard.
set -eu
here=$(dirname "$0")

# Takes the report to expect, and the tester's arguments.
check() {
  expected=$1
  shift
  code=0
  "$PROGRAM" "$@" > out 2> errors || code=$?
  [ $code = 1 ] && [ "$(sed -n '/failed: /,/^  model: /p' out | sed '1s/.*failed: //')" = "$expected" ] ||
    { echo "$*: exited with $code: $(cat out errors)"; exit 1; }
}

died="the helper ended before its input did, or didn't end cleanly"
shared='model: 0 holds shared 0 1; 1 holds shared 0 1'

ulimit -c 0
export BUG=aborts-on-deadlock
cc -o buggy "$here/../sample/posix_helper.c" "$here/buggy_fcntl.c" -Wl,--wrap=fcntl
cat > script <<'END'
clients 2
0: lock shared 0 1
1: lock shared 0 1
0: upgrade 0 1 wait 10000
1: upgrade 0 1 wait 10000
END
for _ in $(seq 12); do
  check "$died
  at step 4, 1: upgrade 0 1 wait 10000
  it was killed by signal 6
  $shared" replay script --helper ./buggy
done

# The other helpers are behind a wrapper, so that a death takes longer to show.
printf '#!/bin/sh\nexec 2> /dev/null\nsh inner || kill -9 $$\n' > wrapped
chmod +x wrapped
answer_with() {
  printf 'echo "ready $$"\nwhile read -r request; do case $request in\n%s\nesac; done\n' "$1" > inner
}
options='--helper ./wrapped --scripts 1 --clients 2 --bytes 1 --races 0 --shrink-time 0'

# The first client to lock dies on its upgrade, which wakes the other.
answer_with '
  lock*) if [ -p held ]; then exec 3< held; else mkfifo held; exec 3<> held; dies=yes; fi; echo ok ;;
  upgrade*) [ -n "$dies" ] && kill -9 $$; read -r _ <&3; echo ok ;;'
check "$died
  at step 4, 1: upgrade 0 1 wait 100
  it was killed by signal 9
  $shared" run $options --seed 1688 --steps 4

answer_with '
  lock*) echo $$ > holder; echo ok ;;
  query*) kill -9 "$(cat holder)"; echo free ;;'
check "$died
  from client 0, after 2 steps
  it was killed by signal 9
  model: 0 holds exclusive 0 1" run $options --seed 33 --steps 2

# With every helper alive, the reply is to blame.
answer_with '
  lock*) [ -e first ] || { touch first; times_out=yes; }; echo ok ;;
  upgrade*) if [ -n "$times_out" ]; then sleep 0.1; echo timeout; else echo ok; fi ;;'
check "the lock was granted while another client held a conflicting one
  at step 3, 0: upgrade 0 1 wait 100
  it said: ok
  $shared" run $options --seed 1688 --steps 4
