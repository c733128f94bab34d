#!/bin/sh
# Saves and loads with the built program, $PROGRAM, on a real disk. It runs in an empty folder.
set -eu
. "$(dirname "$0")/helpers.sh"

expect_refused() {
  status=0
  "$PROGRAM" --load "$1" < /dev/null > out 2> errors || status=$?
  test "$status" = 1 && test ! -s out && grep -qF "$2" errors ||
    { echo "--load $1 exited with $status: $(cat out errors)"; exit 1; }
}

wait_for_text() {
  for _ in $(seq 600); do
    if grep -qF -- "$1" playing; then return; fi
    sleep 0.1
  done
  echo "expected '$1', but got: $(cat playing)"
  exit 1
}

# A whole game with no seed is the same in one sitting as with a stop after every line.
printf 'Pip\nsave a\nsave b\n' | "$PROGRAM" > out
{
  for week in $(seq 12); do
    printf 'beliefs\npocket\ngo lounge\n'
    for trick in sit down come heel; do printf 'lure %s %so\nt\nsay %so\n' $trick $trick $trick; done
    printf 'home\npouch\ngo kitchen\nsito\nt\n\nzbi\ndowno\nhome\n'
  done
  printf '%s\n' sito heelo sito downo heelo comeo downo wait trainer diary
} > in
"$PROGRAM" --load a < /dev/null > stopping
"$PROGRAM" --load a < in > out
expect_text 'Diary, the big walk'
while IFS= read -r line; do
  reminder=$("$PROGRAM" --load b < /dev/null | wc -l)
  printf '%s\n' "$line" | "$PROGRAM" --load b | tail -n "+$((reminder + 1))" >> stopping
done < in
cmp out stopping
cmp a b

# A program keeps others out through all of its saves, and lets go when it's killed.
mkfifo typing
"$PROGRAM" --seed 1 < typing > playing &
player=$!
exec 3> typing
printf 'Pip\nsave p\n' >&3
wait_for_text '--load p'
ln -s p link
for _ in $(seq 50); do
  printf 'pocket\npouch\npocket\npouch\n' >&3
  expect_refused p 'another running program has it open'
  expect_refused link 'another running program has it open'
done
printf 'go kitchen\nwait\n' >&3
wait_for_text '[Turn 2 of 8'
kill -9 "$player"
wait "$player" 2> /dev/null || true
exec 3>&-
if grep -F "couldn't be saved" playing; then exit 1; fi
"$PROGRAM" --load p < /dev/null > out
expect_text '[Turn 2 of 8'

# None of these may hang or be read to its end.
expect_refused typing 'puppy: '
expect_refused /dev/zero 'puppy: '
expect_refused . 'puppy: '
printf 'Pip\nsave typing\nsave /dev/null\nsave\n' | "$PROGRAM" > out 2> errors
expect_text "This game isn't saved."
test -p typing

# The longest game, with a new word in every turn, is saved after each line and comes back.
{
  printf 'Pip\nsave longest\n'
  longest_game 200
} > in
"$PROGRAM" --seed 1 < in > out
echo diary | "$PROGRAM" --load longest > out
expect_text 'of 8 stages went right.'
expect_text 'Diary, the big walk'
