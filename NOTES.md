# Notes

## Open questions about the spec
1. **Does "moves" mean that the authors' folders are emptied?** We copy, and never change a source, so a merge can be looked over and done again. Removing the sources is left to the operator.
2. **Are two authors' groups of the same name one group?** We say yes. It covers what it covered for any of them, and nothing more. So one author's "large includes small" doesn't pull another author's small tests into large.
3. **What if one author publishes an input that another hides?** We keep it hidden and say so, and the merge goes on. The site then has one example fewer.
4. **Is a missing line ending on the last line a difference in line endings?** We say yes, so `1 2` and `1 2\n` are one input. A test that's meant to try a missing final newline needs different data from the others.
5. **Which formats does the site use?** The spec gives none. The folder layout, groups.txt and renumbering.csv are our own.

## Rules that must always hold
1. Each scoring group covers exactly the same distinct inputs as before.
2. An input and its answer always move together.
3. Equal inputs with different answers stop that problem's merge, and only that problem's.
4. A hidden test never becomes a public example.
5. No test is lost, no input is there twice, and the table leads from every old test to the new one with its input.
6. A problem's merged folder appears whole or not at all, whatever fails.
7. The authors' folders and earlier merges are never changed.
