#!/bin/sh
# Plays the built program, $PROGRAM, from the first grid to the last.
set -e

printf '%s\n' \
  bc go next \
  ac go next \
  cd go next \
  ef ab go next \
  df cd be go next \
  gh dh fg ab go next \
  be ad dg be go next \
  gj fj fg ei bf fj go | "$PROGRAM" > out
test "$(grep -c '^The grid holds' out)" = 8
tail -n 1 out | grep -q '^Full time!'

# Bytes that aren't text, a huge number and a very long line are all just refused.
{
  printf '\377\033[2J\ngrid 99999999999999999999\n'
  head -c 200000 /dev/zero | tr '\0' x
} | "$PROGRAM" > out
test "$(grep -c "^That isn't a command" out)" = 3
