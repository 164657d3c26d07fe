#!/bin/sh
# Runs a shaft of 163 floors, as many as the tallest building has, through the built program.
set -eu

{
  echo "floors $(seq -s ' ' 163)"
  printf 'noise 30\nreplace *\nflicker 100\nreport\n'
  printf 'swap 7 150\nreplace 40\ncut above 80\ncut below 100\n'
} > tower

code=0
"$PROGRAM" tower --log > out || code=$?
[ "$code" = 1 ]

# The first boards are numbered 1 to 163, so the new one on floor n is 163 + n.
[ "$(awk '/^Report 2/ { exit } $2 == "#" 163 + $1 && /in service/' out | wc -l)" -eq 163 ]
grep -q '^40  *#327  *in service' out
grep -q '^81 to 99  *?  *unreachable, condition unknown' out
grep -qF 'Swapped: boards #313 and #170, which belong on floors 150 and 7.' out
grep -qF 'Inspect the cable between floor 80 and floor 100.' out
grep -qxF 'Working (163): 1 to 163' out
grep -qxF 'Faulty (0): none' out
[ "$(tail -n 3 out)" = 'Working (142): 1 to 6, 8 to 80, 100 to 149, 151 to 163
Faulty (2): 7, 150
Unreachable (19): 81 to 99' ]

# With every third landing bypassed and skipped, new boards learn all the other floors.
{
  echo "floors $(seq -s ' ' 163)"
  printf 'noise 30\nreplace *\n'
  printf 'bypass %s\n' $(seq 1 3 163)
  echo "skip $(seq -s ' ' 1 3 163)"
  echo 'flicker 100'
} > skips

"$PROGRAM" skips > out
[ "$(awk '$1 % 3 != 1 && $2 == "#" 163 + $1 && /in service/' out | wc -l)" -eq 108 ]
[ "$(awk '$1 % 3 == 1 && $2 == "-" && $3 == "skipped"' out | wc -l)" -eq 55 ]
