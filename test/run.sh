#!/bin/sh
# Runs the built program, $PROGRAM, on real files and pipes.
set -eu

printf 'loaf,baked,sold\nRye,40,28\n' > in.csv
"$PROGRAM" in.csv -o saved.svg
cat in.csv | "$PROGRAM" > printed.svg
cmp saved.svg printed.svg
grep -q 'Rye, in the goat: 12 tiles' saved.svg

# A link to the table is still the table.
ln -s in.csv link.svg
code=0
"$PROGRAM" in.csv -o link.svg 2> err || code=$?
test "$code" = 2
grep -q 'would overwrite' err
grep -q 'Rye,40,28' in.csv

"$PROGRAM" --help | grep -q usage
