#!/bin/sh
# Plays the built program, $PROGRAM. It runs in an empty folder.
set -eu

expect_text() {
  grep -qF -- "$2" "$1" || { echo "expected '$2' in $1, but it ends: $(tail "$1")"; exit 1; }
}

# The same seed and the same lines give the same game.
printf 'help\nsloth\nrest\nnext\nlist\nquit\n' > lines
"$PROGRAM" --seed 1 < lines > first
"$PROGRAM" --seed 1 < lines > second
cmp first second
expect_text first 'The howlers eat today'

# A very long line is only a bad command.
head -c 20000000 /dev/zero | tr '\0' a | "$PROGRAM" --seed 1 > out
expect_text out 'The sloth blinks slowly'
