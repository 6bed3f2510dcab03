#!/bin/sh
# Checks that every tower that can come up at random gets a fair week: PROGRAM=... slow/every_tower.sh
#
# The program invents and checks the week before it opens the screen. So with no terminal, reaching
# that complaint means that the week was accepted.
set -e

seq 1 9999 | xargs -P 4 -n 1 sh -c '
  timeout 20 "$PROGRAM" --tower "$1" 2>&1 </dev/null | grep -q "use the terminal" ||
    { echo "tower $1 failed"; exit 255; }
' sh
echo "every tower has a fair week"
