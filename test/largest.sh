#!/bin/sh
# Draws the most tiles that are allowed, all of them eaten, and then a very long table.
set -eu

goat_tiles() {
  sed -n '/<g class="goat">/,$p' | tr '<' '\n' | grep -c '^rect'
}

printf 'a,750000,0\nb,250000,0\n' > most.csv
test "$("$PROGRAM" most.csv --tile 1 | goat_tiles)" = 1000000

awk 'BEGIN { for (i = 0; i < 10000; i++) print "row " i ",10,7" }' > long.csv
test "$("$PROGRAM" long.csv | goat_tiles)" = 30000
