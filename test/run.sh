#!/bin/sh
# Runs the built program, $PROGRAM, with its Python module, on the example in README.md.
set -eu
examples=$(dirname "$0")/../examples

"$PROGRAM" "$examples/air.txt" > out
diff "$examples/air.out" out
"$PROGRAM" < "$examples/air.txt" | diff out -

code=0
echo '1 1 H4' | "$PROGRAM" > out 2> err || code=$?
test "$code" = 2
test ! -s out
grep -q "line 1: expected a pitch" err

if [ -w /dev/full ]; then
  code=0
  "$PROGRAM" "$examples/air.txt" > /dev/full 2> err || code=$?
  test "$code" = 3
fi
