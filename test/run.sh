#!/bin/sh
# Plays the built program, $PROGRAM. It runs in an empty folder.
set -e

# A short first day.
printf '%s\n' ring ring ring 'accept vole 1' 'accept bluster 2' night quit > moves
"$PROGRAM" --seed 7 < moves > out
grep -q 'That sets off Drizzle, who waters it.' out
grep -q 'Miss Vole is enchanted' out

# The same seed and moves give the same game.
"$PROGRAM" --seed 7 < moves | cmp - out

# Nothing limits the staff or the length of a game, so try far more than anyone would play.
{
  yes ring | head -n 1000
  yes night | head -n 365
  yes 'assign hoist dawn' | head -n 10000
  printf '%s\n' 'lock cat' foretell 'foretell fern'
  yes undo | head -n 10002
  echo 'trace cat'
} > moves
"$PROGRAM" --seed 7 < moves > out
grep -q '^DAY 366$' out
grep -q '^TRACE OF THE CAT$' out
grep -q '^It would end up ' out
test "$(grep -c '^Taken back: ' out)" = 10001

# A guest who's cancelled again and again, with a year of history behind them, leaves no mark.
{
  yes ring | head -n 20
  yes night | head -n 365
} > year
{
  cat year
  for guest in $("$PROGRAM" --seed 7 < year | sed -n '/^DAY 366$/,$s/^  [A-Z][a-z]* \([A-Za-z]*\),.*/\1/p'); do
    for _ in $(seq 500); do printf '%s\n' "accept $guest 1" "cancel $guest"; done
  done
  echo look
  yes undo | head -n 4001
  echo look
} > moves
"$PROGRAM" --seed 7 < moves > out
test "$(grep -c "'s booking is cancelled.$" out)" = 2000
test "$(grep -c "^Taken back: .*'s cancellation.$" out)" = 2000
test "$(grep -A8 '^DAY 366$' out | grep -v '^--$' | sort -u | wc -l)" = 9
