#!/bin/sh
# Plays the built program, $PROGRAM, in an empty folder.
set -eu

expect_text() {
  grep -qF -- "$1" out || { echo "expected '$1', but got: $(tail -n 30 out)"; exit 1; }
}

# A way to win the first house.
"$PROGRAM" > out <<'MOVES'
plant poplar 1920
repair boiler 1930
lease oskar 1930
repair drains 1930
lease ada 1940
repair drains 1940
lease leo 1940
lease ravi 1950
plant roses 1950
lease bridie 1950
plant apple 1940
lease una 1970
lease gwen 1970
repair drains 1970
MOVES
expect_text "Walter's granddaughter Dawn moves into the attic, because"
expect_text 'You win, in 5 turns'

# The largest house number, a very long line, and a great many commands.
{
  head -c 10000000 /dev/zero | tr '\0' x
  echo
  yes 'imagine plant poplar 1920' | head -n 20000
  echo hint
} | "$PROGRAM" 9223372036854775807 > out
expect_text "I don't know that command"
expect_text 'The pipes knock out a message'
test "$(grep -c '^Suppose you plant' out)" = 20000
