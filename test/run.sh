#!/bin/sh
# Plays the built program, $PROGRAM, through a pipe. It runs in an empty folder.
set -eu
. "$(dirname "$0")/helpers.sh"

printf 'Pip\ngo kitchen\nlure sit zib\ntreat\nquit\n' | "$PROGRAM" --seed 1 > out
expect_text 'You say "zib", and show the way with a treat. Pip'
expect_text 'Fresh in its mind'

"$PROGRAM" --help > out
expect_text usage

# The longest game has words of 2,000 letters.
{
  echo Pip
  longest_game 2000
  printf 'trainer\nbeliefs\nbeliefs all\nask kitchen\ndiary\n'
} > in
"$PROGRAM" --seed 1 < in > out
expect_text 'of 8 right.'
expect_text 'faint beliefs are left out.'
expect_text 'Diary, the big walk'
test "$(grep -c '^Pip \(can.t believe\|crunches\|takes the treat\)' out)" = 120

# A folder can't be read as input.
status=0
"$PROGRAM" < . > out 2>&1 || status=$?
test "$status" = 1
expect_text 'puppy: '

# Output that can't be written ends the game.
status=0
echo Pip | "$PROGRAM" > /dev/full 2> errors || status=$?
test "$status" = 101

# A pipe whose reader has gone ends it quietly.
{
  echo Pip
  for _ in $(seq 5000); do echo help; done
} > in
{ "$PROGRAM" < in 2> errors || echo $? > status; } | head -1 > out
test "$(cat status)" = 141
test ! -s errors
