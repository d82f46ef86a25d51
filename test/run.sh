#!/bin/sh
# Plays the built program, $PROGRAM, through a pipe.
set -eu

printf 'help\nchill\n\377\376\nchill\nquit\n' | "$PROGRAM" > lines
tr '\n' ' ' < lines > out  # A sentence may be wrapped.
grep -q 'felt in the Crown, Point and Rind' out
grep -q 'no such thing' out

# A name of a million characters is refused, and the one before it stays.
{
  printf 'call me zoë\r\ncall me '
  head -c 1000000 /dev/zero | tr '\0' x
  printf '\nchill\n'
} | "$PROGRAM" --seed 5 > lines
tr -s '\n ' ' ' < lines > out
grep -q 'The worms will call you Zoë\. Give a name of up to 20 characters' out
grep -q 'some Zoë did it' out
