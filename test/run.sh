#!/bin/sh
# Runs the built program, $PROGRAM, on real files and pipes.
set -eu

printf 'loaf,baked,sold\nRye,40,28\n' > in.csv
"$PROGRAM" in.csv -o saved.svg
cat in.csv | "$PROGRAM" > printed.svg
cmp saved.svg printed.svg
grep -q 'Rye, in the goat: 12 tiles' saved.svg

# --out spares a file that isn't a picture, which here is in.csv.
cp in.csv original.csv
ln -s in.csv link.svg
ln in.csv hard.svg
printf 'Rye,40,25\n' > mar.csv
mkfifo pipe
refused() {
  code=0
  sh -c "$1" 2> err || code=$?
  test "$code" = 2
  grep -q 'would overwrite' err
  cmp in.csv original.csv
}

# It doesn't matter what --out calls the file, which table is read, or how that table arrives.
for out in in.csv link.svg hard.svg; do
  for table in in.csv mar.csv; do
    export out table
    refused '"$PROGRAM" $table -o $out'
    refused '"$PROGRAM" -o $out $table'
    refused '"$PROGRAM" -o $out < $table'
    refused '"$PROGRAM" -o $out <> $table'
    refused '"$PROGRAM" - -o $out < $table'
    refused '"$PROGRAM" /dev/stdin -o $out < $table'
    refused '{ read -r header; "$PROGRAM" -o $out; } < $table'
    refused 'cat $table | "$PROGRAM" -o $out'
    refused 'tr a-z A-Z < $table | "$PROGRAM" -o $out'
    refused 'tr a-z A-Z < $table | "$PROGRAM" /dev/stdin -o $out'
    refused 'tr a-z A-Z < $table > pipe & "$PROGRAM" pipe -o $out'
  done
done

# Bash passes a long here-string as a file of its own.
awk 'BEGIN { for (i = 1; i <= 9000; i++) print "item " i ",10,7" }' > t.csv
cp t.csv copy.csv
export long='"$PROGRAM" /dev/stdin --top 3 -o t.csv <<< "$(cat t.csv)"'
refused 'bash -c "$long"'
cmp t.csv copy.csv

# The picture may replace an empty file or another picture, or go to a stream.
: > empty.svg
for out in empty.svg saved.svg; do
  "$PROGRAM" -o "$out" < in.csv
  cmp "$out" printed.svg
done
cat mar.csv | "$PROGRAM" /dev/stdin -o saved.svg
grep -q 'Rye, in the goat: 15 tiles' saved.svg
"$PROGRAM" -o /dev/stdout < in.csv | cmp - printed.svg
"$PROGRAM" -o /dev/null < in.csv

# Printing after what a stream's file already holds replaces nothing.
echo diary > log
"$PROGRAM" in.csv -o /dev/stdout >> log
"$PROGRAM" in.csv -o /dev/fd/1 >> log
"$PROGRAM" in.csv -o /dev/stderr 2>> log
"$PROGRAM" -o /dev/fd/2 < in.csv 2>> log
echo diary | cat - printed.svg printed.svg printed.svg printed.svg | cmp - log
refused '"$PROGRAM" in.csv -o /dev/stdout >> in.csv'
refused '"$PROGRAM" mar.csv -o in.csv >> in.csv'

# Counts that are lost aren't passed off as printed.
if test -c /dev/full; then
  code=0
  "$PROGRAM" in.csv --counts > /dev/full 2> err || code=$?
  test "$code" = 3
  grep -q "couldn't write the counts" err
fi

"$PROGRAM" --help | grep -q usage
