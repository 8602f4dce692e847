# Notes

## Open questions about the spec
None.

## Rules that must always hold
1. Each scoring group covers exactly the same distinct inputs as before.
2. An input and its answer always move together.
3. Equal inputs with different answers stop that problem's merge, and only that problem's.
4. A hidden test never becomes a public example.
5. No test is lost, no input is there twice, and the table leads from every old test to the new one with its input.
6. A problem's merged folder appears whole or not at all, whatever fails.
7. The authors' folders and earlier merges are never changed. Tests are copied, and removing the sources is left to the operator.
8. Nothing is saved for a problem that an unread file is named after, or whose input and answer folders have a pair of files that would be left out as code or documents. The other problems go on.
9. "Already merged" is only said of a folder with the same tests, groups, examples and table.
10. Translating never invents a result. A translated submission has a verdict for a new test exactly when it got that verdict, and no other, on the old tests that became it. It gets points only for groups whose every test it passed.
11. Translating changes no file.
12. Every file that a pattern leaves out of a merge is named in that problem's report.
13. A backup or an archive's volume, named as README.md says, is never saved as a test.
14. No pattern changes which groups.txt files are read.
15. A change to a problem before the last of its tests has been read is merged, or stops that problem.
16. A run never gives a problem a second folder in the output.

## Other rules
- The folder layout, groups.txt and renumbering.csv are our own formats, as README.md gives them.
- LF, CR LF and a lone CR are all line endings, in answers too, and the last line may lack one, so `1 2` and `1 2\n` are one input. Trailing spaces, blank lines and a byte-order mark are real differences.
- A problem is matched by its folder's exact name, apart from how Hangul is composed. A group's name also ignores case, and keeps its first spelling.
- Authors' groups of one name are one group, which covers what it covered for any of them and nothing more. So one author's "large includes small" doesn't pull another's small tests into large.
- Groups of different names all stay. If some are worth more than 0 points, and no one groups.txt defines all of those, with or without points, the problem's last note gives their exact total. That changes neither the saved files nor the exit code.
- Points are whole numbers. Authors who give a group different points stop the problem, and one may leave them to the others.
- If one author publishes an input that another hides, it stays hidden, the report says so, and the merge goes on.
- A folder's name, such as sample/, never makes a test public. Only an `examples:` line does.
- Being an example and being in a group are separate, so a test that becomes hidden stays in its groups.
- A hidden test that's in no group is kept. If the problem has groups, the report names it.
- A groups.txt in a subfolder stops its problem even where it looks like a test's file, as in/groups.txt does beside out/groups.txt.
- groups.txt has to be UTF-8. A name, a range or a `*` pattern in it that misses a test stops the problem, and so does a group that's defined twice.
- A word in groups.txt can't start or end with `-`, or end with `/`, since `-2` or `sample/` could be meant to leave a test out or to name a folder. The file -2.in is the test `2`.
- A `*` stands for whole words, so it has to follow `/`, or a word and then `_`, `-` or `.`. `big_*` matches big1 and big_2, but not big or bigger1, and `examples: sample_*` also publishes sample2, which a shell wouldn't match. One that fits a test's file but not its name, as `big.*` does big.in, stops the problem. `big/*` is every test that has a file in that folder or below it.
- In groups.txt, a test may also go by the name of a file that it really has, where `.txt`, `.dat` and a folder such as in/ may be left out. A word that could mean two tests, as `all.in` does beside all_in.in, stops the problem. A lone input.txt at the top of a problem's folder is the test `test`.
- Two inputs or two answers for one name, such as 1.in and 01.in, stop the problem. So does a name that says both, such as in/out1.txt, and a problem with no tests. But an extension such as .out outweighs the rest of a name.
- Words whose endings disagree, as in myinput_myoutput1.txt, stop the problem. The ending of a folder's name or of an extension says nothing.
- Only a file's own name makes it a backup or an archive's volume, so old~/1.in is still a test's input.
- A .txt or .dat file that could be either code or a test's file, such as in/max.h.txt, stops the problem.
- Two files that would be left out as code or documents stop their problem if their paths differ only where one has an input folder and the other an answer folder. That may be at several places, as with in/in/3.html and out/out/3.html. Leading zeros and separators count here.
- A link, a pipe or a file that can't be read stops its problem. A link that's directly in a source also stops every problem that it's named after, unless it has the name of code or a document, since it may lead to an archive. So a link to the folder sum_big stops sum too. A source that can't be read at the start stops the whole run before anything is written.
- A problem is also stopped if a file's lines change between being compared and being copied. A new mode, owner or hard link counts as a change to a file.
- A whole problem that arrives during a run is reported last, as stopped, and so is a file in no problem's folder, as left out. Either gives exit code 1, unless it comes after the last test has been read.
- If a source or the output can't be listed during a run, the problems that were waiting for that are stopped. Small problems are read several at a time, before any of them is saved or reported.
- A file that's reported as being in no problem's folder stops every problem that it's named after, so sum_big.zip stops both sum and sum_big. That holds even if its author has a folder for the problem too, with or without `--out`, and even if the problem was merged before.
- Names that start with a dot, and __MACOSX, are ignored without a word. So are source code and documents outside any problem's folder.
- Numbers have two digits, or as many as the last one needs.
- Several spellings of a problem in the output stop it even if they all have the same files. A new folder's name has its Hangul composed.
- `--out` and a source can't be inside one another. Runs with the same `--out` take turns.
- A killed run may leave a private folder whose name starts with .partial-tree in the output. The next run removes it.

## Other rules of `--ignore`
- The files that patterns leave are paired as if the others weren't there. So `*.out` settles a choice between 1.out and 1.ans, but if it takes a test's only answer, the problem is stopped, and the reason names that file.
- A pattern can't drop a whole test (rule 5). If patterns fit both an input and an answer of one name, as `2.*` does, the problem is stopped.
- Nor can it drop two files that only differ in their input and answer folders, since in/2.csv and out/2.csv may well be a test. That holds for backups such as in/1~ and out/1~ too.
- Rule 8's unread files are those directly in a source. Inside a problem's folder, a pattern can leave out sum or sum.zip.
- A stopped problem has no note of what would have been left out, as with code and documents.
- A file that's left out needn't be readable. But like any other, it stops its problem if it changes during the reading.
- Case is ignored letter by letter, so `ß` doesn't fit `ss`. A `*` never stands for part of a Hangul syllable, so `세*` doesn't fit 셈.txt.
- The argument after `--ignore` is always the pattern, even if it starts with a dash. It needn't be UTF-8.

## Other rules of translating
- Submissions and verdicts are compared exactly, and no cell is trimmed. So `ac` and `AC ` are failures. A test's path only ignores how Hangul is composed.
- The results and the table needn't be UTF-8, since a path may not be. Their bytes are printed as they came. Results that aren't valid CSV count as unreadable.
- A row's line is the one that it starts on, counting blank lines. A submission that's left out is reported once, at its first bad row.
- A path that the tables list twice leads to several tests only if those differ.
- A table is faulty if it isn't valid CSV, its header doesn't start with the four columns, or a row has the wrong number of cells, no old input, no number, or a visibility other than `public` or `hidden`.
- A merged problem's test files are those that a merge would take for an input or an answer. They have to pair up, each input has to be named as 01.in is, and a problem with none is stopped. Other files, such as notes.txt, are ignored. Numbers are compared by value, and may have gaps.
- No link in the merged folder is followed. One that's directly in it is reported as a stopped problem, and a link or a pipe in a problem's folder stops that problem. __MACOSX is ignored.
- A problem's name is printed with its Hangul composed, as in a merge's report. A test's path is spelled as it is on the disk.
