#!/bin/sh
# Renames another file over the game's while the built program, $PROGRAM, saves nonstop. Run it in
# an empty folder. It takes about a minute.
set -eu

printf 'Pip\nsave game\n' | "$PROGRAM" > out
for _ in $(seq 150); do printf 'pouch\npocket\n'; done > in
lost=0
for try in $(seq 1500); do
  cp game p
  echo milk > other
  "$PROGRAM" --load p < in > out 2>&1 &
  sleep "$(printf '0.%03d' $((5 + try % 26)))"
  mv other p
  wait $! || true  # If the other file came first, it isn't loaded.
  echo milk | cmp -s - p || lost=$((lost + 1))
done

test "$lost" = 0 || { echo "the other file was lost in $lost of 1500 tries"; exit 1; }
test "$(ls -A | tr '\n' ' ')" = 'game in out p ' || { echo "files were left: $(ls -A)"; exit 1; }
