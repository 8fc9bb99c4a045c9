#!/bin/sh
# Plays the built program, $PROGRAM. It runs in an empty folder.
set -e

# This is the README's first day.
printf '%s\n' ring ring ring 'accept vole 1' 'accept bluster 2' night quit > moves
"$PROGRAM" --seed 7 < moves > out
grep -q 'That sets off Drizzle, who waters it.' out
grep -q 'Miss Vole is enchanted' out

# The same seed and moves give the same game.
"$PROGRAM" --seed 7 < moves | cmp - out

# Nothing limits the staff or the length of a game, so try far more than anyone would play.
{
  yes ring | head -n 1000
  yes night | head -n 365
  yes 'assign hoist dawn' | head -n 10000
  printf '%s\n' 'lock cat' foretell 'foretell fern'
  yes undo | head -n 10002
  echo 'trace cat'
} > moves
"$PROGRAM" --seed 7 < moves > out
grep -q '^DAY 366$' out
grep -q '^TRACE OF THE CAT$' out
grep -q '^It would end up ' out
test "$(grep -c '^Taken back: ' out)" = 10001
