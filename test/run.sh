#!/bin/sh
# Plays the built program, $PROGRAM, through a pipe. It runs in an empty folder.
set -eu

expect_text() {
  grep -qF -- "$1" out || { echo "expected '$1', but got: $(cat out)"; exit 1; }
}

printf 'Pip\ngo kitchen\nlure sit zib\ntreat\nquit\n' | "$PROGRAM" --seed 1 > out
expect_text 'You say "zib", and show the way with a treat. Pip'
expect_text 'Fresh in its mind'

"$PROGRAM" --help > out
expect_text usage
