# Reviews

## 2027-01-09, of 524fdc4

### What was tried
- 2,500 drawn merges against an independent model, with seven naming habits, odd group names, circular inclusions, `--ignore`, `--scores` and a second merge. All agreed. Without `--ignore`, each report was the same as before that option was added.
- Patterns that start with a dash or have `[`, `?`, `\` or a newline. Odd and CP949 names, backups, a folder 300 deep, and one problem inside another.
- `--out` through links and `..`, links and pipes in an earlier merge, files cut short, a test replaced during a run, four runs at once, kills, and 32 open files at most.
- Results with a byte-order mark, CR LF or bad quotes, from a pipe, and from the program itself.
- 30,000 tests merge in 3 s, and a chain of 1,000 groups in 1 s.

Unreadable files weren't tried, since the review ran as root.

### Bugs, worst first
**1. An editor's backups become a scored test, and `--ignore` can't leave them out.**

```sh
mkdir -p kim/sum
echo '1 2' > kim/sum/sum.in.1;   echo 3 > kim/sum/sum.out.1
echo '1 1' > kim/sum/sum.in.1~;  echo 9 > kim/sum/sum.out.1~   # before the author mended it
echo 'group all 100: *' > kim/sum/groups.txt
merge-tests --out merged kim
merge-tests --ignore '*~' kim
```
- Right: the first run stops sum, and the second has one test and names both backups as left out. The ticket and README.md say so of files such as 1.in~, and `sum.in.3` is one of README.md's habits. The program does just that for 1.in~ with 1.out~.
- Seen: the first run says `merged, 2 tests from 2`, with no note and exit code 0. The backups are saved as test 02 of `all`, so a correct solution loses its 100 points. The second exits with 1: `sum.in.1~ and sum.out.1~ may be a test, so --ignore can't leave them out`. So does giving both names in full.
- The backups of input1 and output1, or of in/1 and out/1, are also taken for a test.

**2. A pattern drops the groups of a groups.txt that's in a subfolder, though the tests beside it are merged.**

```sh
mkdir -p kim/sum lee/sum/tests
echo 1 > kim/sum/1.in;        echo a1 > kim/sum/1.out
echo 2 > lee/sum/tests/1.in;  echo a2 > lee/sum/tests/1.out
echo 'group all 100: *' | tee kim/sum/groups.txt > lee/sum/tests/groups.txt
touch lee/sum/notes.txt
merge-tests --ignore '*.txt' --out merged kim lee
```
- Right: sum is stopped, as it is without the pattern, or `all` covers both tests. README.md says "A pattern can't drop a group", and NOTES.md puts rule 1 above the ticket. Unpacking an archive inside a problem's folder can give this layout.
- Seen: exit code 0, and `group all 100: 01`. `--scores` then gives 100 of 100 to a submission that has WA on Lee's test. The report does list tests/groups.txt as "no part of a test", and says that Lee's test is in no group.

**3. The report doesn't say which files were left out, if their names are in CP949.**

```sh
mkdir -p kim/sum;  echo 1 > kim/sum/1.in;  echo a1 > kim/sum/1.out
touch "kim/sum/$(printf '\274\263\270\355').txt" "kim/sum/$(printf '\274\263\301\244').txt"   # 설명, 설정
merge-tests --ignore '*.txt' kim
```
- Right: names by which the operator can tell the files apart. The ticket's first "must hold" is that every such file is named, and README.md relies on that list to catch lost tests. A zip file from Korean Windows leaves such names.
- Seen: `left out, as no part of a test: ����.txt, ����.txt`, with the same bytes for both. The reasons for a stop, such as which answers disagree, are garbled too.

### For the owner to decide
Each of these was seen. README.md or NOTES.md allows it, but it could hurt a user.

A hidden test can become public:
- Kim hides an input in kim/Sum/ or kim/round1/sum/, and Lee publishes it in lee/sum/. Kim's folder is another problem, so the input is an example of sum, with exit code 0 and no note.
- A problem is saved without kim/tests.zip (exit code 1), or without kim/sum/more.zip under `--ignore '*.zip'` (exit code 0). Either may hide one of its examples.
- Separators don't count, so `examples: sample_* sample/*` also publishes sample2.in and _sample/2.in. And `examples: 1-2`, meant as a range, publishes 1_2.in if there is one.

A test or a contradiction can be missed, with exit code 0:
- input.tex and output.tex are left out with a note, and tests in a folder such as .old/ without one.
- `--ignore '*.ans'` leaves out a 1.ans that contradicts 1.out. The note doesn't say that they differ.

A score can be wrong, with no warning:
- If a merged groups.txt loses its last line, `--scores` gives 30 of 30 in a problem that had 100 points. A merged test that was edited keeps its old verdicts.
- `Accepted` and `ac` are failures, so results that are spelled that way all score 0.

`--ignore` does less than the ticket asks (see NOTES.md's open questions):
- `--ignore notes.txt` still stops a problem that has in/notes.txt and out/notes.txt.
- An ignored log that grows during the run stops its problem.

## 2027-01-09, second review, of 2aa67c3
The code is as it was in the review above, so its bugs are still open. They aren't repeated here.

### What was tried
- Unreadable files, folders, sources and outputs, with root's right to ignore modes given up. Odd umasks, a limit on file size, another file system, and file times from 1601 to the far future.
- Closed and full output streams, odd spellings of the options, and 24 odd problem names from merging through translating.
- 30,000 drawn problems with odd file names and words in groups.txt. There was no panic, and each of the 17,350 that merged had just the pairs that it was built from.
- 28,000 results with odd bytes, and a cell of 50 MB, all printed as they came. Results that were cut short.
- Changes to the sources while a run reads, or waits for its turn.
- 16,000 problems are saved in 31 s, 10,000 groups of `*` patterns are checked in 4 s, and an input of 4.7 GB is saved in 12 s.

### Bugs, worst first
**1. The volumes of split archives are merged as a scored test, and the tests in them are lost.**

```sh
mkdir -p kim/sum lee/sum in out
echo '1 2' | tee kim/sum/1.in > in/1.txt;  echo 3 | tee kim/sum/1.out > out/1.txt
echo 'examples: 1' > kim/sum/groups.txt;   echo 'group all 100: *' > lee/sum/groups.txt
tar czf - in  | split -d -b 10M - lee/sum/input.tar.gz.    # makes input.tar.gz.00
tar czf - out | split -d -b 10M - lee/sum/output.tar.gz.
merge-tests --out merged kim lee
```
- Right: sum is stopped, as it is for input.tar.gz with output.tar.gz. Archives aren't unpacked, so these may hold tests. Here they hide Kim's example.
- Seen: `merged, 2 tests from 2, 1 example, 1 group`, with no note and exit code 0. The two archives are saved as 02.in and 02.out, the only test of `all`, and the input that Lee hid is public.
- input.7z.001 with output.7z.001, as 7-Zip names its volumes, is also taken for a test. It takes the same number of volumes on each side.

**2. A hidden test is missed and its input published, if it's added or moved during a run.**

```sh
mkdir -p kim/sum lee park/max
echo 1 | tee kim/sum/1.in kim/sum/1.out > park/max/1.out;  truncate -s 2G park/max/1.in
echo 'examples: 1' > kim/sum/groups.txt
merge-tests --out merged park &    sleep 0.3   # takes some seconds
merge-tests --out merged kim lee & sleep 0.3   # waits for its turn
mkdir lee/sum;  cp kim/sum/1.in kim/sum/1.out lee/sum   # Lee hides Kim's example
echo 2 | tee kim/sum/2.in > kim/sum/2.out               # and after that, Kim adds a test
wait;  cat merged/sum/renumbering.csv
```
- Right: sum has Lee's test and no example, or is stopped (rules 4 and 5). Lee's folder was there seconds before any of sum's files were read.
- Seen: `merged, 2 tests from 2, 1 example`, with exit code 0. It has Kim's later test but not Lee's earlier one, so the sources never held what was saved.

It also happens in one run, with a test that's in some source all the time:

```sh
mkdir -p kim/sum park/sum lee/sum
echo 1 | tee kim/sum/1.in kim/sum/1.out lee/sum/h.in lee/sum/h.out > park/sum/1.out
echo 'examples: 1' > kim/sum/groups.txt;  truncate -s 2G park/sum/1.in
merge-tests --out merged kim park lee & sleep 0.3
mv lee/sum/h.in lee/sum/h.out kim/sum
wait;  cat merged/sum/renumbering.csv
```
- Right: sum is stopped. NOTES.md says so if an author "adds, moves, removes or changes any of its files while they are being read".
- Seen: `merged, 2 tests from 2, 1 example`, with exit code 0. The test h is gone, and its input is public. A run before the move, or after it, has no example.

**3. A problem is saved twice in one output, if the earlier merge's Hangul is composed as on a Mac.**

```sh
mkdir -p kim/합 lee/합
echo 1 | tee kim/합/1.in kim/합/1.out lee/합/1.in > lee/합/1.out
echo 'examples: 1' > kim/합/groups.txt
merge-tests --out merged kim
mv merged/합 "merged/$(printf '\341\204\222\341\205\241\341\206\270')"   # back from a Mac
merge-tests --out merged kim lee
printf 'submission,test,verdict\n7,kim/합/1.in,AC\n' > results.csv
merge-tests --translate results.csv merged
```
- Right: the second run stops 합, since the output has it with other files. NOTES.md matches a problem "apart from how Hangul is composed", and translating accepts such a folder. Without Lee, it should say "already merged".
- Seen: `합: merged`, with exit code 0, with Lee or without. The output has two folders that look alike. The report says that Kim's test is no longer an example, but the older folder still publishes it. `--translate` then leaves the submission out, since its test "leads to several tests".

**4. A lost report gives exit code 1 and not 101, if a problem was stopped too.**

```sh
mkdir -p kim/sum kim/max
echo 1 | tee kim/sum/1.in kim/sum/1.out > kim/max/1.in;  touch kim/sum/notes.txt
merge-tests --ignore notes.txt --out merged kim > /dev/full;  echo $?
```
- Right: 101, as README.md says for a report that can't be written. It's 101 without kim/max.
- Seen: 1, so a script can't tell that the list of left-out files was lost. Standard error does say so. A file in no problem's folder has the same effect. With `2> /dev/full`, the reasons for a stop are lost, and it's also 1.

### For the owner to decide
Each of these was seen. README.md or NOTES.md allows it, or doesn't say, but it could hurt a user.

A hidden test can become public, with no note and exit code 0:
- Kim's hidden input and Lee's example differ only by a byte-order mark, a trailing space, a last blank line, or CR CR LF. They're two tests, so the example stays, and their answers may contradict each other.
- Beside sample.in, 2.in and "sample 2.in", the line `examples: sample.in sample 2.in` publishes 2.in.
- lee/sum.exe, which may be an archive that unpacks itself, is passed over as code.

A score can be wrong, with no warning:
- Kim has `group subtask1 100: *`, and Lee has `group all: *`, as in README.md's example. Lee's tests then count for nothing, and a submission with WA on them gets 100 of 100. Neither the note on tests in no group nor the one on the total appears.
- Kim changes kim/sum/1.in, and `merged kim` is merged again. Results from before the first merge, translated with the new folder, give their AC to the changed test, which they never met.
- Kim's copy has lone CRs and comes first, so it's the one that's saved. An AC on Lee's LF copy is carried over to it.
- Results that are cut short inside their last verdict give the verdict `A`, which is a failure.

A test or an example can be lost or made up, with exit code 0:
- Binary inputs that differ only in a byte 0x0D against 0x0A become one test, if their answers are the same.
- A compiled a.out beside a scratch a.in is taken for a test's answer, and `--ignore` can't leave the two out.
- `--ignore '*.txt'` leaves out the test no_answer_in.txt with no_answer_out.txt, if the author's other tests are .in and .out. The report names both files.
- `--ignore '*.txt'` also drops the groups.txt of an earlier merge that has no groups, so all its examples become hidden. The report names the file, but not the examples.

A .DS_Store in merged/sum stops the next run with "already holds something else", though such names are ignored everywhere else.
