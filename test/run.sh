#!/bin/sh
# Tries the built program, $PROGRAM, on a real disk. It runs in an empty folder.
set -eu

# Runs the program, saves what it prints in the files out and err, and checks its exit code.
expect_exit() {
  expected_code=$1
  shift
  code=0
  "$PROGRAM" "$@" > out 2> err || code=$?
  if [ "$code" != "$expected_code" ]; then
    echo "$*: expected exit code $expected_code, but got $code: $(cat err)"
    exit 1
  fi
}

expect_text() {
  LC_ALL=C grep -qF -- "$2" "$1" || { echo "expected '$2' in $1, but got: $(cat "$1")"; exit 1; }
}

# A zip file from Korean Windows leaves names in CP949, which isn't UTF-8.
cp949=$(printf '\277\271\301\246')
mkdir -p kim/sum lee/sum "lee/$cp949"
printf '1 2\n' > kim/sum/1.in
printf '3\n' > kim/sum/1.out
printf '\000\377\r\n' > "lee/sum/$cp949,1.in"
printf '0\r\n' > "lee/sum/$cp949,1.out"
cp kim/sum/1.in kim/sum/1.out "lee/$cp949"
tar cf before.tar kim lee

expect_exit 0 --out site/merged kim lee
cmp kim/sum/1.in site/merged/sum/01.in
cmp "lee/sum/$cp949,1.in" site/merged/sum/02.in
cmp kim/sum/1.out "site/merged/$cp949/01.out"
expect_text site/merged/sum/renumbering.csv "\"lee/sum/$cp949,1.in\","

# The sources are as they were, and other users can't read the hidden tests.
tar cf after.tar kim lee
cmp before.tar after.tar
[ "$(stat -c %a site/merged/sum site/merged/sum/02.in | xargs)" = '700 600' ]

expect_exit 0 --out site/merged kim lee
expect_text out 'sum: already merged'

# A link on the command line is followed, so it can't disguise an output inside a source.
ln -s kim alias
expect_exit 0 alias
expect_exit 2 --out alias/merged kim
[ ! -e kim/merged ]

# An author can't hang the merge with a pipe, or have it copy the operator's files.
mkdir -p park/pipe park/link
mkfifo park/pipe/1.in
echo secret > private
ln -s ../../private park/link/1.in
echo 1 | tee park/pipe/1.out > park/link/1.out
expect_exit 1 --out other kim park
expect_text err 'park/pipe: 1.in is a pipe'
expect_text err 'park/link: 1.in is a link'
[ "$(ls -A other)" = sum ]

# An archive stops its problem even if its name isn't UTF-8, or the problem was merged before.
echo PK > "kim/${cp949}_1.zip"
expect_exit 1 --out site/merged kim lee
expect_text err '_1.zip may have tests for this problem'
[ "$(cut -d, -f1 out)" = 'sum: already merged' ]

# Results can name such paths, and what's printed is in the next merge's table.
printf 'submission,test,verdict\n1,lee/%s/1.in,AC\n2,"lee/sum/%s,1.in",WA\n' "$cp949" "$cp949" > old.csv
tar cf before.tar site old.csv
expect_exit 0 --translate old.csv site/merged
tar cf after.tar site old.csv
cmp before.tar after.tar
mv out new.csv
expect_exit 0 --out next site/merged
expect_exit 0 --translate new.csv next
printf 'submission,test,verdict\n1,next/%s/01.in,AC\n2,next/sum/01.in,\n2,next/sum/02.in,WA\n' "$cp949" |
  cmp - out

# Lost output isn't taken for a submission that was left out.
code=0
"$PROGRAM" --translate old.csv next > /dev/full 2> err || code=$?
[ "$code" = 101 ]

# A pipe or a link in a merged folder stops only its own problem.
mkdir next/pipe
mkfifo next/pipe/renumbering.csv
ln -s sum next/link
expect_exit 1 --translate new.csv next
expect_text err 'next/pipe: renumbering.csv is a pipe'
expect_text err 'link: stopped'
expect_text out '2,next/sum/02.in,WA'

# A pattern can be in CP949 too, and doesn't apply to a pipe.
mkdir -p choi/sum
cp kim/sum/1.in kim/sum/1.out choi/sum
touch "choi/sum/$cp949.txt" 'choi/sum/a\b?'
expect_exit 0 --ignore "$cp949*" --ignore '*\b?' choi
expect_text out 'choi/sum: left out, as no part of a test: a\b?, '
mkfifo choi/sum/queue
expect_exit 1 --ignore "$cp949*" --ignore '*\b?' --ignore queue choi
expect_text err 'choi/sum: queue is a pipe'

expect_exit 0 --help
expect_text out usage
expect_text out '--ignore PATTERN'
