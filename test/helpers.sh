# What the scripts in this folder share. They read it in, and it isn't run by itself.

expect_text() {
  grep -qF -- "$1" out || { echo "expected '$1', but got: $(cat out)"; exit 1; }
}

# Prints the longest game, from just after the puppy's name to the end of the walk. Every turn is
# taken, each with a new word of $1 letters and a number, and every treat is given.
longest_game() {
  long=$(printf "%$1s" '' | tr ' ' z)
  for outing in $(seq 24); do
    echo 'go kitchen'
    for turn in $(seq 8); do printf 'say %s\ntreat\n' "$long$outing-$turn"; done
    echo home
  done
  for _ in $(seq 8); do echo wait; done
}
