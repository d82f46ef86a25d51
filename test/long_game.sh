#!/bin/sh
# Plays 6,000 acts, ignores the cheese for 100,000 nights, and reads the whole book.
set -eu

round=0
while [ "$round" -lt 1000 ]; do
  printf 'chill\nchill\nturn\nslice heart\nwarm\nignore\n'
  round=$((round + 1))
done > moves
printf 'ignore 100000\nread all\neat\n' >> moves

"$PROGRAM" --seed 1 < moves > out
grep -q '^Day 106001$' out
grep -q '^[0-9:]* *Schism, on ' out
grep -q 'It was a good cheese' out
