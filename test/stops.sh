#!/bin/sh
# Signals the tester and its helpers together, as a service manager does. Nobody is to blame.
set -eu
cc -o helper "$(dirname "$0")/../sample/posix_helper.c"
printf 'clients 2\n0: lock exclusive 0 1\n1: lock shared 0 1 wait 600000\n' > script

descendants() {
  for child in $(cat /proc/"$1"/task/*/children 2> /dev/null); do
    echo "$child"
    descendants "$child"
  done
}

# Takes the signal's number, whether the tester gets it first or last, and the tester's arguments.
check() {
  signal=$1 order=$2
  shift 2
  : > out
  env --default-signal "$PROGRAM" "$@" --helper ./helper > out 2> errors &
  until [ -s out ]; do sleep 0.05; done
  sleep 0.1
  helpers=$(descendants $!)
  if [ "$order" = first ]; then job="$! $helpers"; else job="$helpers $!"; fi
  kill -"$signal" $job 2> /dev/null || true
  code=0
  wait $! 2> /dev/null || code=$?
  [ $code = $((128 + signal)) ] && ! grep -q failed out && [ ! -s errors ] && [ ! -e failures ] ||
    { echo "$*, signal $signal $order: exited with $code: $(cat out errors)"; exit 1; }
}

for order in first last first last; do
  for signal in 15 2 1; do
    check $signal $order run --seed 1 --scripts 1000
    check $signal $order replay script
  done
done

# A helper that's killed while the tester isn't still fails its script.
cat > killed <<'END'
#!/bin/sh
echo "ready $$"
while read -r request; do
  case $request in unlock*) kill $$ ;; *) echo ok ;; esac
done
END
chmod +x killed
printf 'clients 1\n0: lock shared 0 2\n0: unlock 0 1\n' > script
code=0
"$PROGRAM" replay script --helper ./killed > out || code=$?
[ $code = 1 ] && [ "$(tail -n 4 out)" = "failed: the helper ended before its input did, or didn't end cleanly
  at step 2, 0: unlock 0 1
  it was killed by signal 15
  model: 0 holds shared 0 2" ] || { cat out; exit 1; }
