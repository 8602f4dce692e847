# merge-tests

On a practice site for programmers, several authors write tests for each problem. A test is an input file with an answer file, and each author names, numbers and groups them in their own way. merge-tests is a Linux command that turns those folders into one numbered set of tests for each problem.

It pairs each input with its answer, and keeps one copy of inputs that differ only in line endings. It rewrites the scoring groups so that each covers the same inputs as before, and writes a table from the old tests to the new. If one input has two different answers, it stops that problem and goes on with the others. Afterwards it can translate the site's old results to the merged tests.

Before you publish what it merges, read its [limits](#limits). The last section says [what's proved and what's tested](#whats-proved-and-whats-tested).

## Running a merge
Build the program at the top of this project, and run the examples there, in order.

```sh
stet release -o out/merge-tests
```

Each source is one author's folder, with a folder for each problem. Here Kim and Lee have two tests each for the problem sum, and both have the input `5 5`.

```sh
mkdir -p kim/sum lee/sum
echo '1 2' > kim/sum/1.in;  echo 3  > kim/sum/1.out
echo '5 5' > kim/sum/2.in;  echo 10 > kim/sum/2.out
printf 'examples: 1\ngroup small 30: 1..2\ngroup all 70: @small\n' > kim/sum/groups.txt
printf '900 100\r\n' > lee/sum/input1.txt;  printf '1000\r\n' > lee/sum/output1.txt
printf '5 5\r\n'     > lee/sum/input2.txt;  printf '10\r\n'   > lee/sum/output2.txt
echo 'group all: *' > lee/sum/groups.txt
out/merge-tests --out merged kim lee
cat merged/sum/groups.txt merged/sum/renumbering.csv
```
```text
sum: merged, 3 tests from 4, 1 example, 2 groups
examples: 01
group small 30: 01..02
group all 70: @small 02..03
old_input,old_answer,new_test,visibility
kim/sum/1.in,kim/sum/1.out,01,public
kim/sum/2.in,kim/sum/2.out,02,hidden
lee/sum/input1.txt,lee/sum/output1.txt,03,hidden
lee/sum/input2.txt,lee/sum/output2.txt,02,hidden
```

The tests are now merged/sum/01.in, 01.out and so on, in the order of the sources and then of their names. Each is the first copy of its input and answer, byte for byte. groups.txt has the examples and the scoring groups, and renumbering.csv is the table. Only you can read the folder, since it has hidden tests.

Without `--out`, the program only checks and reports. With it, the output and a source can't be inside one another.

A problem is stopped if equal inputs have different answers, if authors give a group different points, if it has no tests, or if a file or a line of groups.txt isn't understood. The report gives the reasons, and nothing is saved for that problem. The program never changes the authors' folders or an earlier merge, so mend the problem and run the same command again.

`merged` can be a source of a later merge, and if it comes first, its tests keep their numbers.

## Naming habits
An author can name a test's files in any of these ways, and can mix them.

| Input | Answer | The test's name |
|-|-|-|
| `1.in`, `1.inp`, `1.in.txt` | `1.out`, `1.ans`, `1.sol`, `1.out.txt` | `1` |
| `input1.txt`, `1_in.txt`, `입력1.txt` | `output1.txt`, `1_expected.txt`, `출력1.txt`, `정답1.txt` | `1` |
| `testinput1.txt`, `예제입력1.txt` | `testoutput1.txt`, `예제출력1.txt`, `예제정답1.txt` | `test1`, `예제1` |
| `in/max.txt` | `out/max.txt` | `max` |
| `sum.in.3` | `sum.out.3` | `sum.3` |
| `01` | `01.a` | `1` |
| `secret/4/input.txt` | `secret/4/output.txt` | `secret/4` |

Case, leading zeros and the choice of `.`, `_`, `-` or a space don't matter. Source code and documents are left out and named in the report. Any other file that doesn't pair up stops its problem, unless it's ignored. [Unusual names](#unusual-names) has the finer points.

## groups.txt
This file says which of an author's tests are public examples, and how they're scored.

```text
examples: 1 sample/*            # These are public. Every other test is hidden.
group small 30: 1..5 edge_1..3  # a name, its points if you wish, and its tests
group large 70: @small big_*    # @ includes another group in this file
```

The file is optional, and belongs at the top of the problem's folder: one in a subfolder stops the problem. `*` alone is every test. Separators don't matter in a pattern either, so `big_*` also matches big1 and big-2. Authors' groups of the same name become one. If an inclusion would now bring in tests that the group didn't cover, the tests that it stood for are listed in its place. A test stays public only if every author who has it made it public.

Groups of different names all stay, even subtask1 and subtask01. If no one author's groups.txt defines all those that are worth more than 0 points, the problem is still merged, and its last note gives the total: `the groups are worth 200 points in all, and no author has them all`.

## Ignoring odd files
A file such as notes.txt, 1.in~ or a.out beside the tests stops its problem. `--ignore PATTERN` leaves it out instead. Give it any number of times, with or without `--out`. To go on with the example:

```sh
touch kim/sum/1.desc kim/sum/gen.py kim/sum/notes.txt
out/merge-tests --ignore notes.txt --ignore '*.desc' --out merged kim lee
```
```text
sum: already merged, 3 tests from 4, 1 example, 2 groups
  kim/sum: left out, as no part of a test: 1.desc, gen.py, notes.txt
```

A pattern has to fit a file's whole name, without its folders, ignoring case and how Hangul is composed. `*` stands for any characters, or none, and every other character stands for itself, even `?`. Patterns apply at any depth of a problem's folder, but not to folders, links, pipes, names that start with a dot, or files directly in a source. They aren't recorded in the merged folder. An empty pattern, one with a `/`, or `--ignore` with `--translate` gives exit code 2.

A pattern can't drop a group, or a test that's named by one of the habits above:
- The problem is stopped if patterns fit a test's only input or only answer, both an input and an answer of one name, or two files that differ only in their input and answer folders, such as in/2.csv and out/2.csv.
- No pattern applies to a file named groups.txt, ignoring case, at any depth and whatever it holds. So the problem's own is always read, and one in a subfolder always stops the problem.

## Translating old results
`--translate` prints the site's results under the new numbers. It needs only a folder that `--out` saved, and changes no file. To go on with the example:

```sh
cat > results.csv <<END
submission,test,verdict,ms
7,kim/sum/1.in,AC,1
7,kim/sum/2.in,AC,4
8,kim/sum/2.in,AC,3
8,lee/sum/input2.txt,RE,0
8,lee/sum/input1.txt,TLE,2000
END
out/merge-tests --translate results.csv merged
out/merge-tests --translate results.csv --scores merged
```
```text
submission,test,verdict,ms
7,merged/sum/01.in,AC,1
7,merged/sum/02.in,AC,4
7,merged/sum/03.in,,
8,merged/sum/01.in,,
8,merged/sum/02.in,,
8,merged/sum/03.in,TLE,2000
submission,problem,points,possible,to_judge
7,sum,30,100,03
8,sum,0,30,01 02
```

The header starts `submission,test,verdict`, and further columns are carried along. `test` is an old input's path as renumbering.csv has it, and an empty verdict means not judged. Each submission gets a row for every test of its problem. If the verdicts that it got on a test's old copies agree, the first is kept with its cells. If they differ, as 8's do on 02, or there are none, the cells are empty, and that test has to be judged.

The output can be translated again after the next merge. Give that merge the folder by the same path, since `merged` and `/srv/merged` are spelled differently in its table.

With `--scores`, `AC` is a pass and any other verdict is a failure. `points` is the total of the groups whose tests were all passed, and `possible` is that of the groups with no failure. `to_judge` lists those groups' tests that have no verdict. A group's tests include those of its inclusions. Only groups that have tests and are worth more than 0 count, and a problem with no such group is one group of all its tests, worth 100.

Files directly in the merged folder are ignored, and so are names that start with a dot.

## Limits
Many of these end with exit code 0, so read the report, and above all its list of what was left out.

### A hidden input can become public
- An example stays public, with no note, if its hidden copy is in Sum/ or round1/sum/, which count as other problems, or in lee/sum.exe, which counts as code. It also does if the copy differs by a byte-order mark, a trailing space or a blank line.
- A file that's named after no problem, such as lee/tests.zip, is reported but stops nothing. The problems are saved without it, so an example stays public even if that file hides it. Run without `--out` first to see such files.
- A space splits a name in groups.txt, so `examples: sample 2.in` can publish 2.in.

### A test can be lost or made up
- Code and documents are left out even if they were meant as a test, unless they're [a pair in input and answer folders](#unusual-names). So input.tex beside output.tex is left out, and so is in/3.html beside out/3.md.
- Apart from [the files that `--ignore` protects](#ignoring-odd-files), any file that fits a pattern is left out unread, even if it holds tests, as sum/more.zip or input2.csv may.
- `--ignore '*.txt'` drops no_answer_in.txt with no_answer_out.txt. `--ignore '*.ans'` drops a 1.ans that contradicts 1.out.
- Archives aren't unpacked, and are known only by their names. So input.001 with output.001 is a test, whatever they hold.
- A compiled a.out beside a.in is taken for a test. I.1 and O.1 are both taken for inputs, and stop their problem.
- A word's ending only says input or answer where nothing else does. So testinput1.txt doesn't pair with testinput1.ans, whose test is `testinput1`, and testinput1.in doesn't pair with testoutput1.out. Only five endings count, so testout1.txt and testanswer1.txt are taken for numbered inputs. Such files stop their problem, but a pattern that fits both leaves them out, since they aren't known to be a test.
- An ending doesn't keep a file from being code or a document, so testinput1.c.txt is left out.
- The first copy of a test is saved even if its lines end in lone CRs. Binary inputs are compared as lines too, so two that differ only in a CR against an LF count as one.

### A score can be wrong
- Beside a group with points, tests that are only in groups without points count for nothing, with no note.
- Translating trusts paths, and doesn't read the tests. So a test that's changed and merged again under its old path gets the old verdict, and so does a merged test that was edited by hand.
- Only `AC` is a pass, so `Accepted` is a failure.

### A change can go unseen
- A change to a problem may go unseen once the last of its tests has been read. So may an edit to a test that keeps its size and comes within one tick of the disk's clock after the edit before it, since a test's file is known to have changed by its size and times.
- Don't copy into the output during a run, since a folder that arrives while problems are being saved may go unseen.

### Other limits
- A .DS_Store in merged/sum stops that problem in the next run.
- Names in CP949 are garbled in the report, so two can look alike.
- A report that can't be written gives exit code 1, and not 101, if the run would have given 1 anyway.
- Translating holds the results in memory, which takes about 300 MB for a million rows.

## Exit codes
| Code | After a merge | After translating |
|-|-|-|
| 0 | Everything was merged, or can be. | Everything was translated. |
| 1 | A problem was stopped, or a file was in no problem's folder. | A submission was left out, or a problem was stopped. Each is reported on standard error, and the rest is printed. |
| 2 | The run couldn't start. | The run couldn't start, and only the reason is printed. |
| 101 | The report couldn't be written, and later problems may not have been saved. | The output couldn't be written in full. |
| 141 | The report's pipe was closed, and later problems may not have been saved. | The output's pipe was closed. |

Translating leaves a submission out whole if a row leads to no test, to several, or to another problem than its first row. It stops a problem if its table or groups.txt is missing or faulty, or if its table and its test files have different numbers. It can't start if the results or the folder can't be read, the folder has no problems, the header is wrong, a row has no submission or the wrong number of cells, or the options don't go together.

## Rarer cases

### Unusual names
Where nothing else in a path says input or answer, a word of the file's name that ends in `input`, `output`, `입력`, `출력` or `정답` does, as if a separator came before that ending. Anywhere else the ending is part of the test's name, so noinput_in.txt is the input of `noinput`.

An editor's backup, whose name ends in `~`, is never part of a test. Nor is an archive or one of its volumes, such as input.tar.gz.00: a name that ends in .zip, .7z, .rar, .tar, .gz, .tgz, .bz2, .xz, .zst, .alz or .egg, alone or followed by a dot and digits, ignoring case. Each stops its problem, unless it's ignored.

Two files that would be left out stop their problem too, if one has a folder that means input where the other has one that means answer, and their paths are otherwise the same, ignoring case and how Hangul is composed. So in/3.html with out/3.html stops it, as does in/license.txt with out/license.txt. desktop.ini and Thumbs.db never count.

### Files in no problem's folder
A file that's directly in a source is reported, with exit code 1, unless it's code or a document, or its name starts with a dot. It also stops every problem that it's named after, until you unpack it or move it away. That means that its name is the problem's, alone or followed by `.`, `_`, `-` or a space and then anything, ignoring case and how Hangul is composed. So sum.zip and SUM_tests.tar.gz stop sum, and summary.zip doesn't.

### Earlier merges
A problem that's in the output already is recognized however its Hangul is composed, as when the folder is back from a Mac. It's `already merged` if it has the same files, and is stopped if they differ or the output has several spellings of it. Nothing there is renamed.

### Changes during a run
If an author adds, moves, removes or changes anything of a problem before the last of its tests has been read, the change is either merged or stops that problem, as `changed during the merge`. That includes a folder, or a file such as sum.zip, that arrives while the run waits for its turn. It holds with or without `--out`, and the other problems go on. Run the same command again once the authors are done.

## What's proved, and what's tested
A rule that's proved holds for every input, and the compiler checks the proof. One that's only tested has been tried on chosen and on random cases. `stet prove --thorough` checks the proofs, and `stet test --thorough --scripts` runs the tests.

The proofs of merging start from each author's tests and groups as they were read, and end at the list of files to save. **Reading the folders, writing the files and printing the report are only tested.** So no proof says that the right files were taken for tests, or that an author's groups.txt was understood. Files count as equal if their lines have the same SHA-256.

### Proved of merging
These hold for any authors, tests and groups.
- Once a problem has been read, its merge is refused exactly when there are no tests, equal inputs have different answers, or two authors give a group different points.
- There's one group for each name that the authors used, ignoring case and how Hangul is composed, with the points that they gave it. It covers exactly the inputs that their groups of that name covered, through inclusions of any depth, even circular ones.
- Every test of every author leads to a new one that has the same input and the same answer, and no input is there twice.
- The examples are exactly the inputs that no author hid.
- In the list of files, NN.in and NN.out are the input and the answer of one old test, and no name is used twice. The table has a row for every old test, with the number that has its input and its answer, and whether that's public.
- Only that list is handed over to be saved or compared with an earlier merge. It's made from every folder that was found for the problem when the sources were listed again, after its tests were read.
- Nothing is saved for a problem if its merge was refused, an author's part couldn't be read or was found to have changed, or a file such as sum.zip was found to be named after it. That a change is found is only tested.
- A file only counts as the same as an earlier merge's if it has the same lines, or for groups.txt and the table, the same bytes. That every file is compared is only tested.
- Only the code that saves changes the disk, and only after the check that `--out` and the sources aren't inside one another. That check itself is only tested.

### Proved of pairing an author's files
These start from what each name was taken to mean, and from which files are ignored.
- Unless the problem is stopped, every file is either in a pair or left out. A pair is the input and the answer of one name, and neither is ignored.
- Exactly the ignored files, code and documents are left out. If the merge goes through, each is named once in a note.
- If a name has both an input and an answer, then whatever is ignored, there's a pair of that name or the problem is stopped. A second input or answer of that name can still be ignored, even if it differs.
- Two files that were found to differ only in their input and answer folders are never both left out.

It's also proved that no file named groups.txt is left out or taken for a test's file, whatever the patterns are. Recognizing that name is only tested.

It's only tested that a good folder isn't stopped, that pairing is given all of a folder's files, and that each pair becomes a test of the merge.

### Proved of translating
These start from a submission's rows, and from the tables and groups as they were read.
- A submission is left out exactly when its rows don't each lead to one test, all of one problem.
- Otherwise it has a verdict for a new test exactly when it got that verdict, and no other, on the old tests that became it. The cells that are kept are those of the first such row.
- Its list of rows has one for each test, in the order in which the tests were read, with the kept cells or with empty ones.
- The groups that count are those that have tests, through inclusions of any depth, and are worth more than 0, or else the whole problem for 100. `points`, `possible` and `to_judge` are exactly what's said above of those groups. If there's nothing to judge, `points` equals `possible`.
- The code that translates only reads files, and a run with `--translate` merges nothing.

### Checked on every run
A problem's folders, each groups.txt, and the names, sizes and times of the files have to be the same before they're read and after all of its tests have been.

With `--out`, the new groups.txt also has to read back as what was meant, by the program's own reader. A problem is stopped unless each file still has the same lines when it's copied. The runtime lets the program write only below `--out`.

### Only tested
- Reading the folders is only tested. That covers finding the problems and their files, which problems a file such as sum.zip is named after, passing over clutter, naming habits, backups and archives, comparing input and answer folders, line endings, and groups.txt, which decides what an author made public. Some 200 odd names are tried, to see that each file is in the table, is named in the report or is clutter. Unreadable files are tried too, and so is a failure at each read.
- Copying the listed files and recognizing an earlier merge are only tested. An earlier merge is tried with each byte of its group list and table changed, and with nine spellings of its name. Simulations check that a problem's folder is whole or absent after a kill, a power cut or a failing disk. They also try two runs at once, and an author who edits, moves or adds files during a run.
- Finding a change during a run is only tested. Each of 14 kinds, such as a folder that arrives or a test that moves between authors, is made at every step up to the reading of the problem's last test.
- The report is only tested, including the total of points. So are the exit code, and that one problem's stop leaves the others alone.
- Of `--ignore`, it's only tested which files fit a pattern, that the problem's groups.txt is still read, and that bad patterns are refused. Short patterns are compared with a plain matcher.
- Of translating, it's only tested that the results and the merged folder are read rightly, including how Hangul is composed and which problems are stopped. So are passing each submission's rows and its problem's groups to the proved code, writing the CSV, the messages and the exit code. A failure is tried at each read.

Whole runs are compared with a plain model, which draws two problems from three authors, with contradictions, points, archives, documents, subfolders, seven naming habits, ranges, `*` and tests named by their files. It also covers `--ignore`, and translating with `--scores` and without. Scripts try links, pipes, 4,000 tests, 10,000 problems, 20,000 ignored files, a million results and inputs of up to 300 MB on a real disk.
