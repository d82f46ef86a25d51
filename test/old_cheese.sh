#!/bin/sh
# A night costs no more in an old cheese than in a new one. This takes about 3 seconds, and minutes
# if each night goes back over the annals.
set -eu

yes 'ignore 100000' | head -n 10 > old_moves
yes knock | head -n 100000 >> old_moves

timeout 45 "$PROGRAM" --seed 1 < old_moves > old_out
grep -q '^Day 1100001$' old_out
