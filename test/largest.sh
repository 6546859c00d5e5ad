#!/bin/sh
# Draws the most tiles that are allowed, all of them eaten, very long tables and a year's export.
set -eu

goat_tiles() {
  sed -n '/<g class="goat">/,$p' | tr '<' '\n' | grep -c '^rect'
}

printf 'a,750000,0\nb,250000,0\n' > most.csv
test "$("$PROGRAM" most.csv --tile 1 | goat_tiles)" = 1000000

awk 'BEGIN { for (i = 0; i < 10000; i++) print "row " i ",10,7" }' > long.csv
test "$("$PROGRAM" long.csv | goat_tiles)" = 30000

# A year's export has 24 items. Each loses 0.5 a row, and one row in 25 is a total.
awk 'BEGIN {
  print "date,shop,item,baked,sold"
  for (i = 0; i < 200000; i++) {
    print "day " int(i / 548) ",shop " i % 7 "," (i % 25 ? "item " i % 25 : "Total") ",30.25,29.75"
  }
}' > year.csv
timeout 30 "$PROGRAM" year.csv --by item --before baked --after sold --skip 'item=Total*' \
  --tile 2000 --counts -o year.svg > counts.csv
test "$(grep -c '^item [0-9]*,8000,242000,238000,4000,2000,121,2$' counts.csv)" = 24
test "$(goat_tiles < year.svg)" = 48
grep -q 'Summed from 192,000 of 200,000 rows\.' year.svg

# Of 200,000 stalls, each loses more than the one before.
awk 'BEGIN { for (i = 1; i <= 200000; i++) print "row " i "," i ",0" }' > many.csv

# Only the first 631 together lose less than the last, so N has to rise nearly all the way.
timeout 30 "$PROGRAM" many.csv --top 1 --counts > counts.csv
test "$(wc -l < counts.csv)" -eq 199371
tail -n 1 counts.csv | grep -q '^631 others,631,199396,0,199396,'

# Beside a stall that loses more than all of them, it needn't rise at all.
echo worst,30000000000,0 >> many.csv
timeout 30 "$PROGRAM" many.csv --top 100001 --counts > counts.csv
test "$(wc -l < counts.csv)" -eq 100003
tail -n 1 counts.csv | grep -q '^"100,000 others",100000,5000050000,0,5000050000,'
timeout 30 "$PROGRAM" many.csv --top 3 -o many.svg
test "$(grep -c 'class="stall"' many.svg)" = 4
