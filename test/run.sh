#!/bin/sh
# Plays the built program, $PROGRAM. It runs in an empty folder.
set -eu

expect_text() {
  grep -qF -- "$2" "$1" || { echo "expected '$2' in $1, but it ends: $(tail "$1")"; exit 1; }
}

# The same seed and the same lines give the same game.
printf 'help\nsloth\nrest\nnext\nlist\nquit\n' > lines
"$PROGRAM" --seed 1 < lines > first
"$PROGRAM" --seed 1 < lines > second
cmp first second
expect_text first 'The howlers eat today'

# A very long line is only a bad command.
head -c 20000000 /dev/zero | tr '\0' a | "$PROGRAM" --seed 1 > out
expect_text out 'The sloth blinks slowly'

# A long feud is saved after every move, and can be taken up again.
for _ in $(seq 300); do printf '1\n2\n3\n4\na 5\na 6\nconcede b\nrest\nrest\nrest\nrest\nrest\nrest\nnext\n'; done > lines
"$PROGRAM" feud.json --seed 2 < lines > out
echo concessions | "$PROGRAM" feud.json > out
expect_text out '=== Morning 301'
expect_text out 'you gave up saying that'

# A season stops after Sunday, however long the player goes on, and is resumed as a season.
"$PROGRAM" season.json --season --seed 2 < lines > out
echo figs | "$PROGRAM" season.json > out
expect_text out 'Sunday: 16 figs. You'
expect_text out '-- The season is over.'

# A very long number is only a bad offer.
{ printf 'share '; head -c 20000000 /dev/zero | tr '\0' 9; } | "$PROGRAM" --season --seed 1 > out
expect_text out 'Ask for at least one fig'

# However often a slip is taken back, the game ends as if there had been none.
{ yes "$(printf 'a 5\nundo')" | head -n 20000; echo 'a 6'; } | "$PROGRAM" --season --seed 4 > out
tail -n 12 out > first
echo 'a 6' | "$PROGRAM" --season --seed 4 | tail -n 12 > second
cmp first second

# A save file that isn't an ordinary file is refused at once, and left alone.
mkfifo pipe
ln -s pipe link
echo "figtree: that file isn't a saved game: it isn't an ordinary file" > refusal
for file in pipe link /dev/null /dev/zero; do
  code=0
  timeout 10 "$PROGRAM" "$file" < /dev/null > out 2> errors || code=$?
  [ "$code" = 2 ] || { echo "$file: expected exit code 2, but got $code"; exit 1; }
  cmp errors refusal
  cmp out /dev/null
done
test -p pipe
test -L link

# A link to an ordinary file is followed, even before that exists, and a folder can't be read.
ln -s linked.json shortcut
echo 'a 5' | "$PROGRAM" shortcut --seed 4 > out
"$PROGRAM" shortcut < /dev/null > out
expect_text out 'B  Your attack, KNOCKED DOWN'
test -L shortcut
mkdir folder
code=0
"$PROGRAM" folder < /dev/null 2> errors || code=$?
test "$code" = 1
expect_text errors "it's a folder"
