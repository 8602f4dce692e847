#!/bin/sh
# Tries the built program, $PROGRAM, on a real disk. It runs in an empty folder.
set -eu

mkdir -p kim/sum
echo '1 2' > kim/sum/1.in
echo 3 > kim/sum/1.out
"$PROGRAM" --out merged kim
cmp kim/sum/1.in merged/sum/01.in
