#!/bin/sh
# Runs the built program, $PROGRAM, on real files and pipes.
set -eu

printf 'loaf,baked,sold\nRye,40,28\n' > in.csv
"$PROGRAM" in.csv -o saved.svg
cat in.csv | "$PROGRAM" > printed.svg
cmp saved.svg printed.svg
grep -q 'Rye, in the goat: 12 tiles' saved.svg

# However the table arrives, and whatever --out calls it, it isn't overwritten.
cp in.csv original.csv
ln -s in.csv link.svg
ln in.csv hard.svg
refused() {
  code=0
  sh -c "$1" 2> err || code=$?
  test "$code" = 2
  grep -q 'would overwrite' err
  cmp in.csv original.csv
}

refused '"$PROGRAM" in.csv -o link.svg'
refused '"$PROGRAM" in.csv -o hard.svg'
refused '"$PROGRAM" -o in.csv < in.csv'
refused '"$PROGRAM" - -o link.svg < in.csv'
refused '"$PROGRAM" -o in.csv <> in.csv'
refused '{ read -r header; "$PROGRAM" -o in.csv; } < in.csv'
refused 'cat in.csv | "$PROGRAM" -o in.csv'
refused 'tr a-z A-Z < in.csv | "$PROGRAM" -o link.svg'
refused 'tr a-z A-Z < in.csv | "$PROGRAM" /dev/stdin -o in.csv'
refused '"$PROGRAM" /dev/stdin -o in.csv < in.csv'
mkfifo pipe
refused 'tr a-z A-Z < in.csv > pipe & "$PROGRAM" pipe -o in.csv'

# Nor is it by the picture of another table.
printf 'Rye,40,25\n' > mar.csv
refused '"$PROGRAM" -o in.csv mar.csv'
refused '"$PROGRAM" /dev/stdin -o in.csv < mar.csv'

# Bash passes a long here-string as a file of its own.
awk 'BEGIN { for (i = 1; i <= 9000; i++) print "item " i ",10,7" }' > t.csv
cp t.csv copy.csv
export long='"$PROGRAM" /dev/stdin --top 3 -o t.csv <<< "$(cat t.csv)"'
refused 'bash -c "$long"'
cmp t.csv copy.csv

# The picture may replace an empty file or another picture, or go to a stream.
: > empty.svg
for out in empty.svg saved.svg; do
  "$PROGRAM" -o "$out" < in.csv
  cmp "$out" printed.svg
done
cat mar.csv | "$PROGRAM" /dev/stdin -o saved.svg
grep -q 'Rye, in the goat: 15 tiles' saved.svg
"$PROGRAM" -o /dev/stdout < in.csv | cmp - printed.svg
"$PROGRAM" -o /dev/null < in.csv

# Printing after what a stream's file already holds replaces nothing.
echo diary > log
"$PROGRAM" in.csv -o /dev/stdout >> log
"$PROGRAM" in.csv -o /dev/fd/1 >> log
"$PROGRAM" in.csv -o /dev/stderr 2>> log
"$PROGRAM" -o /dev/fd/2 < in.csv 2>> log
echo diary | cat - printed.svg printed.svg printed.svg printed.svg | cmp - log
refused '"$PROGRAM" in.csv -o /dev/stdout >> in.csv'
refused '"$PROGRAM" mar.csv -o in.csv >> in.csv'

# Counts that are lost aren't passed off as printed.
if test -c /dev/full; then
  code=0
  "$PROGRAM" in.csv --counts > /dev/full 2> err || code=$?
  test "$code" = 3
  grep -q "couldn't write the counts" err
fi

"$PROGRAM" --help | grep -q usage
