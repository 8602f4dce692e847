# Reviews

## 2027-01-09, of 524fdc4

### What was tried
- 2,500 drawn merges against an independent model, with seven naming habits, odd group names, circular inclusions, `--ignore`, `--scores` and a second merge. All agreed. Without `--ignore`, each report was the same as before that option was added.
- Patterns that start with a dash or have `[`, `?`, `\` or a newline. Odd and CP949 names, backups, a folder 300 deep, and one problem inside another.
- `--out` through links and `..`, links and pipes in an earlier merge, files cut short, a test replaced during a run, four runs at once, kills, and 32 open files at most.
- Results with a byte-order mark, CR LF or bad quotes, from a pipe, and from the program itself.
- 30,000 tests merge in 3 s, and a chain of 1,000 groups in 1 s.

Unreadable files weren't tried, since the review ran as root.

### Bugs, worst first
**1. An editor's backups become a scored test, and `--ignore` can't leave them out.**

```sh
mkdir -p kim/sum
echo '1 2' > kim/sum/sum.in.1;   echo 3 > kim/sum/sum.out.1
echo '1 1' > kim/sum/sum.in.1~;  echo 9 > kim/sum/sum.out.1~   # before the author mended it
echo 'group all 100: *' > kim/sum/groups.txt
merge-tests --out merged kim
merge-tests --ignore '*~' kim
```
- Right: the first run stops sum, and the second has one test and names both backups as left out. The ticket and README.md say so of files such as 1.in~, and `sum.in.3` is one of README.md's habits. The program does just that for 1.in~ with 1.out~.
- Seen: the first run says `merged, 2 tests from 2`, with no note and exit code 0. The backups are saved as test 02 of `all`, so a correct solution loses its 100 points. The second exits with 1: `sum.in.1~ and sum.out.1~ may be a test, so --ignore can't leave them out`. So does giving both names in full.
- The backups of input1 and output1, or of in/1 and out/1, are also taken for a test.

**2. A pattern drops the groups of a groups.txt that's in a subfolder, though the tests beside it are merged.**

```sh
mkdir -p kim/sum lee/sum/tests
echo 1 > kim/sum/1.in;        echo a1 > kim/sum/1.out
echo 2 > lee/sum/tests/1.in;  echo a2 > lee/sum/tests/1.out
echo 'group all 100: *' | tee kim/sum/groups.txt > lee/sum/tests/groups.txt
touch lee/sum/notes.txt
merge-tests --ignore '*.txt' --out merged kim lee
```
- Right: sum is stopped, as it is without the pattern, or `all` covers both tests. README.md says "A pattern can't drop a group", and NOTES.md puts rule 1 above the ticket. Unpacking an archive inside a problem's folder can give this layout.
- Seen: exit code 0, and `group all 100: 01`. `--scores` then gives 100 of 100 to a submission that has WA on Lee's test. The report does list tests/groups.txt as "no part of a test", and says that Lee's test is in no group.

**3. The report doesn't say which files were left out, if their names are in CP949.**

```sh
mkdir -p kim/sum;  echo 1 > kim/sum/1.in;  echo a1 > kim/sum/1.out
touch "kim/sum/$(printf '\274\263\270\355').txt" "kim/sum/$(printf '\274\263\301\244').txt"   # 설명, 설정
merge-tests --ignore '*.txt' kim
```
- Right: names by which the operator can tell the files apart. The ticket's first "must hold" is that every such file is named, and README.md relies on that list to catch lost tests. A zip file from Korean Windows leaves such names.
- Seen: `left out, as no part of a test: ����.txt, ����.txt`, with the same bytes for both. The reasons for a stop, such as which answers disagree, are garbled too.

### For the owner to decide
Each of these was seen. README.md or NOTES.md allows it, but it could hurt a user.

A hidden test can become public:
- Kim hides an input in kim/Sum/ or kim/round1/sum/, and Lee publishes it in lee/sum/. Kim's folder is another problem, so the input is an example of sum, with exit code 0 and no note.
- A problem is saved without kim/tests.zip (exit code 1), or without kim/sum/more.zip under `--ignore '*.zip'` (exit code 0). Either may hide one of its examples.
- Separators don't count, so `examples: sample_* sample/*` also publishes sample2.in and _sample/2.in. And `examples: 1-2`, meant as a range, publishes 1_2.in if there is one.

A test or a contradiction can be missed, with exit code 0:
- input.tex and output.tex are left out with a note, and tests in a folder such as .old/ without one.
- `--ignore '*.ans'` leaves out a 1.ans that contradicts 1.out. The note doesn't say that they differ.

A score can be wrong, with no warning:
- If a merged groups.txt loses its last line, `--scores` gives 30 of 30 in a problem that had 100 points. A merged test that was edited keeps its old verdicts.
- `Accepted` and `ac` are failures, so results that are spelled that way all score 0.

`--ignore` does less than the ticket asks (see NOTES.md's open questions):
- `--ignore notes.txt` still stops a problem that has in/notes.txt and out/notes.txt.
- An ignored log that grows during the run stops its problem.
