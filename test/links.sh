#!/bin/sh
# Each folder that the tester writes in may be a link, even from the temporary folder out of it.
set -eu
outside=$(mktemp -d /var/tmp/locktest.XXXXXX) ||
  { echo "there's no /var/tmp to link to" > "$SKIP_FILE"; exit 0; }
trap 'rm -rf "$outside"' EXIT
export TMPDIR="$PWD"

cat > helper <<'END'
#!/bin/sh
realpath "$1" > locked
echo "ready $$"
while read -r request; do
  case $request in unlock*) echo busy ;; query*) echo free ;; *) echo ok ;; esac
done
END
chmod +x helper
for name in failures out dir temp; do
  mkdir "$outside/$name"
  ln -s "$outside/$name" $name
done

# Takes the folder in which the failure should be saved, and any more options.
check() {
  saved=$1/seed-2.txt
  shift
  rm -f "$saved"
  code=0
  "$PROGRAM" run --helper ./helper --seed 2 --scripts 1 --clients 1 --steps 6 "$@" > log 2> errors ||
    code=$?
  [ $code = 1 ] && [ ! -s errors ] && grep -q "^shrunk to 1 step in $saved:" log &&
    grep -q '^0: unlock 0 1$' "$outside/$saved" ||
    { echo "$*: exited with $code: $(cat log errors)"; exit 1; }

  code=0
  "$PROGRAM" replay "$saved" --helper ./helper > log 2>&1 || code=$?
  [ $code = 1 ] || { echo "the replay of $saved exited with $code: $(cat log)"; exit 1; }
}

check failures
check out --out out
check out/new --out out/new
check out --out out --dir .

# The files to lock are made through the link, and removed.
printf 'clients 1\n0: lock shared 0 1\n' > script
"$PROGRAM" replay script --helper ./helper --dir dir > log
grep -q "^$(realpath dir)/" locked
TMPDIR="$PWD/temp" "$PROGRAM" replay script --helper ./helper > log
grep -q "^$(realpath temp)/" locked
check failures --dir dir
(TMPDIR="$PWD/temp"; check failures)
[ -z "$(ls -A dir/)$(ls -A temp/)" ]
