#!/bin/sh
# Plays the built program, $PROGRAM, in an empty folder.
set -eu

expect_text() {
  grep -qF -- "$1" out || { echo "expected '$1', but got: $(tail -n 30 out)"; exit 1; }
}

# A way to win the first house.
"$PROGRAM" > out <<'MOVES'
plant poplar 1920
repair boiler 1930
lease oskar 1930
repair drains 1930
lease ada 1940
repair drains 1940
lease leo 1940
lease ravi 1950
plant roses 1950
lease bridie 1950
plant apple 1940
lease una 1970
lease gwen 1970
repair drains 1970
MOVES
expect_text "Walter's granddaughter Dawn moves into the attic, because"
expect_text 'You win, in 5 turns'

# The largest house number, a very long line, and a great many commands.
{
  head -c 10000000 /dev/zero | tr '\0' x
  echo
  yes 'imagine plant poplar 1920' | head -n 20000
  echo hint
} | "$PROGRAM" 9223372036854775807 > out
expect_text "I don't know that command"
expect_text 'The pipes knock out a message'
test "$(grep -c '^Suppose you plant' out)" = 20000

# A very long undo, and a great many looks at the jobs of a game that only an undo can save.
{
  echo 'plant poplar 1920'
  echo 'repair boiler 1920'
  printf undo
  yes ' the' | head -n 2000000 | tr -d '\n'
  echo
  yes 'imagine undo' | head -n 10000
  yes jobs | head -n 10000
  echo hint
} | "$PROGRAM" 31 > out
expect_text "I don't know that command"
expect_text 'The pipes knock out a message: undo plant a poplar in the 1920s.'
test "$(grep -c "^Suppose you go back and don't repair the boiler" out)" = 10000
test "$(grep -c '^Plant a poplar in the 1920s' out)" = 10000

# A great many looks at a granddaughter's lease, and at the decade that she's asking in.
{
  echo 'repair drains 1930'
  yes 'imagine lease clare 1960' | head -n 10000
  yes 'look 1960' | head -n 10000
} | "$PROGRAM" > out
test "$(grep -c "Hugo's granddaughter Clare moves into the cellar" out)" = 10000
test "$(grep -c '^  asking Clare Vane' out)" = 10000

# A very long quit that names a room, and a great many looks at what an eviction bars.
{
  printf '%s\n' 'repair drains 1930' 'lease hugo 1930' 'evict hugo 1930' 'undo lease hugo 1930'
  printf quit
  yes ' attic' | head -n 2000000 | tr -d '\n'
  echo
  yes people | head -n 2000
  yes jobs | head -n 2000
} | "$PROGRAM" > out
expect_text "I don't know that command"
test "$(grep -c "Hugo's barred heir" out)" = 2000
test "$(grep -c 'It only bars leases now' out)" = 2000
