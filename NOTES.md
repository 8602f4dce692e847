# Notes

## Open questions about the spec
None.

## Rules that must always hold
1. Each scoring group covers exactly the same distinct inputs as before, and no pattern changes which groups.txt files are read.
2. An input and its answer always move together.
3. Equal inputs with different answers stop that problem's merge, and only that problem's.
4. A hidden test never becomes a public example.
5. No test is lost, no input is there twice, and the table leads from every old test to the new one with its input.
6. A problem's merged folder appears whole or not at all, whatever fails, and a run never gives a problem a second folder.
7. The authors' folders and earlier merges are never changed, and translating changes no file at all. Removing the sources is left to the operator.
8. Nothing is saved for a problem that an unread file directly in a source is named after, or whose input and answer folders have a pair of files that would be left out. The other problems go on.
9. "Already merged" is only said of a folder with the same tests, groups, examples and table.
10. Translating never invents a result. A translated submission has a verdict for a new test exactly when it got that verdict, and no other, on the old tests that became it. It gets points only for groups whose every test it passed.
11. Every file that a pattern leaves out of a merge is named in that problem's report.
12. A backup or an archive's volume, named as README.md says, is never saved as a test.
13. A change to a problem before the last of its tests has been read is merged, or stops that problem.

## Other rules

### Problems and their files
- A problem is matched by its folder's exact name, apart from how Hangul is composed. Its new folder and the reports have that name with its Hangul composed.
- LF, CR LF and a lone CR are all line endings, in answers too, and the last line may lack one, so `1 2` and `1 2\n` are one input. Trailing spaces, blank lines and a byte-order mark are real differences.
- Names that start with a dot, and __MACOSX, are ignored without a word, in a source and when translating.
- Two inputs or two answers for one name, such as 1.in and 01.in, stop the problem. So does a name that says both, such as in/out1.txt or myinput_myoutput1.txt. But an extension such as .out outweighs the rest of a name.
- Only a file's own name counts for a word's ending, a backup or an archive. So myinput/ isn't an input folder, and old~/1.in is a test's input. The ending of an extension says nothing.
- A .txt or .dat file that could be either code or a test's file, such as in/max.h.txt, stops the problem.
- Two paths may differ in their input and answer folders at several places, as in/in/3.html and out/out/3.html do. In the rest of such paths, leading zeros and separators count. Backups such as in/1~ and out/1~ are such a pair too.
- A link, a pipe or a file that can't be read stops its problem, but a file that's left out needn't be readable. A source that can't be read at the start stops the whole run before anything is written.
- A file in no problem's folder stops a problem even if its author has a folder for that problem too, with or without `--out`, and even if the problem was merged before. It can stop several, as sum_big.zip does sum and sum_big.
- A link that's directly in a source stops every problem that it's named after in the same way, unless it has the name of code or a document, since it may lead to an archive. So a link to the folder sum_big stops sum too.
- A stopped problem's report has its reasons and no notes, so it doesn't list what would have been left out.

### Groups and examples
- A group keeps the first spelling of its name.
- Points are whole numbers, and an author may leave a group's points to the others. That author still defines the group, as far as the note on the total goes.
- Only an `examples:` line makes a test public, and a folder's name such as sample/ doesn't. If one author publishes an input that another hides, the report says so, and the test stays in its groups.
- A hidden test that's in no group is kept. If the problem has groups, the report names it.
- groups.txt has to be UTF-8. A name, a range or a `*` pattern in it that misses a test stops the problem, and so does a group that's defined twice.
- A word in groups.txt can't start or end with `-`, or end with `/`, since `-2` or `sample/` could be meant to leave a test out or to name a folder. The file -2.in is the test `2`.
- A `*` stands for whole words, so it has to follow `/`, or a word and then `_`, `-` or `.`. `big_*` doesn't match big or bigger1, but `examples: sample_*` also publishes sample2, which a shell wouldn't match. One that fits a test's file but not its name, as `big.*` does big.in, stops the problem. `big/*` is every test that has a file in that folder or below it.
- In groups.txt, a test may also go by the name of a file that it really has, where `.txt`, `.dat` and a folder such as in/ may be left out. A word that could mean two tests, as `all.in` does beside all_in.in, stops the problem. A lone input.txt at the top of a problem's folder is the test `test`.

### Saving, and changes during a run
- Numbers have two digits, or as many as the last one needs.
- Several spellings of a problem in the output stop it even if they all have the same files.
- Runs with the same `--out` take turns.
- A killed run may leave a private folder whose name starts with .partial-tree in the output. The next run removes it.
- A new mode, owner or hard link counts as a change to a file, and so does a change to a file that's left out.
- A whole problem that arrives during a run is reported last, as stopped, and so is a file in no problem's folder, as left out. Either gives exit code 1, unless it comes after the last test has been read.
- If a source or the output can't be listed during a run, the problems that were waiting for that are stopped. Small problems are read several at a time, before any of them is saved or reported.

### `--ignore`
- The files that patterns leave are paired as if the others weren't there. If a pattern takes a test's only input or answer, the reason for the stop names that file.
- Case is ignored letter by letter, so `ß` doesn't fit `ss`. A `*` never stands for part of a Hangul syllable, so `세*` doesn't fit 셈.txt.
- The argument after `--ignore` is always the pattern, even if it starts with a dash. It needn't be UTF-8.

### Translating
- Submissions and verdicts are compared exactly, and no cell is trimmed. So `ac` and `AC ` are failures. A test's path only ignores how Hangul is composed, and is printed as it's spelled on the disk.
- The results and the table needn't be UTF-8, since a path may not be. Their bytes are printed as they came. Results that aren't valid CSV count as unreadable.
- A row's line is the one that it starts on, counting blank lines. A submission that's left out is reported once, at its first bad row.
- A path that the tables list twice leads to several tests only if those differ.
- A table is faulty if it isn't valid CSV, its header doesn't start with the four columns, or a row has the wrong number of cells, no old input, no number, or a visibility other than `public` or `hidden`.
- A merged problem's test files are those that a merge would take for an input or an answer. They have to pair up, each input has to be named as 01.in is, and a problem with none is stopped. Other files, such as notes.txt, are ignored. Numbers are compared by value, and may have gaps.
- No link in the merged folder is followed. One that's directly in it is reported as a stopped problem, and a link or a pipe in a problem's folder stops that problem.
