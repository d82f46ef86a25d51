#!/bin/sh
# Plays the built program, $PROGRAM, through a pipe.
set -eu

printf 'help\nchill\n\377\376\nchill\nquit\n' | "$PROGRAM" > lines
tr '\n' ' ' < lines > out  # A sentence may be wrapped.
grep -q 'felt in the Crown, Point and Rind' out
grep -q 'no such thing' out
