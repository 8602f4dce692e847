// The command line. The comments on `Options` are what --help prints.
import cli

// Merges the authors' tests for each problem into one numbered set.
// Each SOURCE is one author's folder, which has a folder for each problem.
// With --translate, the one SOURCE is a folder that --out saved.
pub data Options {
  sources: Folders,
  out: cli.File?,  // where to save a folder for each problem. Without it, they're only checked
  // leave out a problem's files that have such a name, where * stands for any characters
  ignore: List<cli.AnyText>,
  translate: cli.File?,  // print these results under the merged tests' numbers, and merge nothing
  scores: Bool,  // with --translate, print each submission's points and the tests to judge instead
}
  where translate is none or out is none, "--translate can't be used with --out",
    translate is none or sources.size == 1, "--translate takes one merged folder",
    translate is not none or not scores, "--scores needs --translate",
    translate is none or ignore.is_empty(), "--translate can't be used with --ignore",
    ignore.all(pattern => not pattern.text().is_empty()), "--ignore can't take an empty pattern",
    ignore.all(pattern => not pattern.text().has('/')), "--ignore takes a file's name, without a /"

type Folders = List<cli.File> where it.size > 0

Options is cli.Cli {
  sources as "SOURCE",
  out as "-o --out FOLDER",
  ignore as "--ignore PATTERN",
  translate as "--translate RESULTS"
}
