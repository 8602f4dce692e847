#!/bin/sh
# Tries the built program, $PROGRAM, on a real disk. It runs in an empty folder.
set -eu

mkdir -p kim/sum
echo '1 2' > kim/sum/1.in
echo 3 > kim/sum/1.out
"$PROGRAM" kim | grep -q '^sum: can be merged'
