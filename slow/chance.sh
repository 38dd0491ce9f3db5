#!/bin/sh
# Loses one unlock in ten on the kernel's locks. From most seeds, that has to shrink to ten steps or
# fewer within two minutes. Run it in an empty folder, with the built tool's path in PROGRAM.
set -eu
here=$(dirname "$0")
cc -o buggy "$here/../sample/posix_helper.c" "$here/../test/buggy_fcntl.c" -Wl,--wrap=fcntl
export BUG=loses-unlocks

for seed in 1 101 201 301 401 501 601; do
  timeout 120 "$PROGRAM" run --helper ./buggy --seed $seed --out failures > out$seed &
done
wait

short=0
for saved in $(grep -l '^# It failed' failures/*); do
  code=0
  "$PROGRAM" replay "$saved" --helper ./buggy > out || code=$?
  [ "$code" = 1 ] || { echo "$saved: the replay exited with $code"; exit 1; }
  if [ "$(grep -Ec '^(& )?[0-9]+: ' "$saved")" -le 10 ]; then short=$((short + 1)); fi
done

echo "$short of 7 were shrunk in time"
[ "$short" -ge 4 ]
