#!/bin/sh
# An ordeal costs no more in an old schism than in a new one. Each game here takes a few seconds,
# and far longer if its verdicts go back over the annals or the book.
set -eu

# Splits the Foot from the Crown, and then plays the given commands over and over.
play_schism() {
  {
    printf 'slice heart\nignore\nignore\nignore\nslice heart\nslice crown\nignore\nignore\n'
    awk -v round="$1" 'BEGIN {
      n = split(round, acts, ",")
      for (night = 0; night < 300000; night++) print acts[1 + night % n]
    }'
  } > schism_moves

  timeout 45 "$PROGRAM" --seed 227 < schism_moves > schism_out
  grep -q '^Day 300009$' schism_out
  test "$(grep -c "^2:[0-9]* *$2, on 2:6\. " schism_out)" -eq 50000
}

# Both schools win every ordeal.
play_schism 'slice crown' Refutation

# The schools change places at every ordeal.
foot='slice foot,slice foot,slice foot,slice foot,slice foot,slice foot'
crown='slice crown,slice crown,slice crown,slice crown,slice crown,slice crown'
play_schism "$foot,$crown" Return
