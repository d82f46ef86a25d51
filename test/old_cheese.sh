#!/bin/sh
# A night costs no more in an old cheese than in a new one. Each game here takes a few seconds, and
# minutes if its nights go back over the annals or the book.
set -eu

# Plays the commands on standard input, ignores the cheese for a million nights, and then plays
# 100,000 nights of every act, in habits that make and break doctrines.
play_old_cheese() {
  {
    cat
    yes 'ignore 100000' | head -n 10
    awk 'function roll(n) { dice = (dice * 75 + 74) % 65537; return dice % n }
      BEGIN {
        n = split("chill,warm,turn,wash,knock,slice,slice heart,sniff,sniff crown,ignore", acts, ",")
        for (night = 0; night < 100000; night++) {
          if (night % 25 == 0) for (i = 0; i < 3; i++) habits[i] = acts[1 + roll(n)]
          print habits[roll(3)]
        }
      }'
  } > old_moves

  timeout 45 "$PROGRAM" --seed 1 < old_moves > old_out
  grep -q '^[0-9:]* *Schism, on .* day 10[0-9]\{5\}\.$' old_out
}

# Every sign first comes late.
play_old_cheese < /dev/null
grep -q '^Day 1100001$' old_out

# A doctrine is revealed first, so that new sages fill the book all through the neglect.
printf 'chill\nignore\nchill\nchill\nignore\nchill\n' | play_old_cheese
grep -q '^Day 1100007$' old_out
grep -q '^They write [0-9]\{5\} verses' old_out
