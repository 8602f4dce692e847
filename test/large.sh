#!/bin/sh
# Merges more than a real contest has: 4,000 tests, 200 nested groups and a 100 MB input.
# Translates a million results too.
set -eu

mkdir -p kim/many lee/many kim/huge lee/huge
for n in $(seq 2000); do
  echo "$n" > "kim/many/$n.in"
  echo "$n" > "kim/many/$n.out"
  printf '%s\r\n' $((n + 1000)) > "lee/many/input$n.txt"
  printf '%s\r\n' $((n + 1000)) > "lee/many/output$n.txt"
done

echo 'group g0:' > kim/many/groups.txt
for n in $(seq 200); do
  echo "group g$n 1: @g$((n - 1)) $((n * 10 - 9))..$((n * 10))"
done >> kim/many/groups.txt
cp kim/many/groups.txt lee/many

# With lines of 9 bytes, some CR LF falls across the end of a chunk.
yes 1234567 | head -n 12500000 > kim/huge/1.in
yes "$(printf '1234567\r')" | head -n 12500000 > lee/huge/1.in
echo 1 | tee kim/huge/1.out > lee/huge/1.out

# Far fewer files may be open than there are tests.
ulimit -n 128
"$PROGRAM" --out merged kim lee > report
diff - report <<END
huge: merged, 1 test from 2, 0 examples, 0 groups
many: merged, 3,000 tests from 4,000, 0 examples, 201 groups
END
cmp kim/huge/1.in merged/huge/01.in
cmp lee/many/output2000.txt merged/many/3000.out
grep -qx 'group g200 1: @g199 1991..2000 2991..3000' merged/many/groups.txt

# 250 submissions have a row for each old test, and fail only the last, which is in the last group.
awk 'BEGIN {
  print "submission,test,verdict,ms"
  for (n = 2000; n > 0; n--) for (s = 1; s <= 250; s++) {
    print s ",kim/many/" n ".in,AC," n
    print s ",lee/many/input" n ".txt," (n == 2000 ? "WA" : "AC") ",0"
  }
}' > results.csv
"$PROGRAM" --translate results.csv merged > translated
[ "$(wc -l < translated)" = 750001 ]
[ "$(sed -n 2p translated)" = '1,merged/many/0001.in,AC,1' ]
[ "$(tail -n 1 translated)" = '250,merged/many/3000.in,WA,0' ]
"$PROGRAM" --translate results.csv --scores merged > scores
{ echo submission,problem,points,possible,to_judge; seq -f '%g,many,199,199,' 250; } | cmp - scores

# A million submissions have one row each.
{ echo submission,test,verdict; seq -f '%.0f,lee/huge/1.in,AC' 1000000; } > results.csv
"$PROGRAM" --translate results.csv --scores merged > scores
[ "$(grep -c ',huge,100,100,$' scores)" = 1000000 ]

# Inputs that only differ after 300 MB are two tests. The files are sparse.
mkdir -p park/tail
for n in 1 2; do
  truncate -s 300M "park/tail/$n.in"
  echo "$n" >> "park/tail/$n.in"
  echo 1 > "park/tail/$n.out"
done
[ "$("$PROGRAM" park)" = 'tail: can be merged, 2 tests from 2, 0 examples, 0 groups' ]

# Each of 5,000 loose files and 5,000 pairs of documents is named as a reason to stop.
mkdir -p choi/loose choi/pages/in choi/pages/out
seq -f 'choi/loose_%g.zip' 5000 | xargs touch
seq -f 'choi/pages/in/%g.html' 5000 | xargs touch
seq -f 'choi/pages/out/%g.html' 5000 | xargs touch
code=0
"$PROGRAM" choi 2> reasons || code=$?
[ "$code" = 1 ]
[ "$(grep -c '^  choi/loose_.* unpack it' reasons)" = 5000 ]
[ "$(grep -c '^  choi/pages: in/.* and out/' reasons)" = 5000 ]

# 1,000 patterns leave out 20,000 files, and each is named once.
mkdir -p jung/odd
echo 1 | tee jung/odd/1.in > jung/odd/1.out
seq -f 'jung/odd/%g.desc' 20000 | xargs touch
seq -f '--ignore=*%g.DESC' 999 -1 0 |
  xargs "$PROGRAM" --out merged jung > report
sed -n 's/^  jung.odd: left out, as no part of a test: //p' report | tr -d ' ' | tr , '\n' > named
seq -f '%g.desc' 20000 | LC_ALL=C sort | cmp - named
[ "$(ls merged/odd | xargs)" = '01.in 01.out groups.txt renumbering.csv' ]

# Listing the sources again for each of 10,000 problems would take minutes.
seq -f 'han/%g' 10000 | xargs mkdir -p
seq -f 'han/%g/1.in' 10000 | xargs touch
seq -f 'han/%g/1.out' 10000 | xargs touch
timeout 30 "$PROGRAM" han > report
[ "$(grep -c ': can be merged' report)" = 10000 ]
