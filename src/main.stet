// merge-tests: merges several authors' folders of contest tests, one problem at a time.
import cli
import io
import printf
import ./layout
import ./output { Output }
import ./refusal { Refusal }
import ./merge { Merged }
import ./sources { Place, Source }

// Merges the authors' tests for each problem into one numbered set.
// Each SOURCE is one author's folder, which has a folder for each problem.
data Options {
  sources: Folders,
  out: cli.File?,  // where to save a folder for each problem. Without it, they're only checked
}

type Folders = List<cli.File> where it.size > 0

Options is cli.Cli { sources as "SOURCE", out as "-o --out FOLDER" }

// A reason why no problem can be merged.
data CannotStart { message: Text }

// The disk only changes through an Output, and one is only opened after the check for overlap.
claim never uses files except [files.read, Output.open, Output.save, Output.sync]
claim before Output.open(_) { refuse_overlap returned _ }

// So the claims of `merge_problem` cover all that's saved.
claim never uses Output.save except [merge_problem]

// Returns whether everything in the sources was merged.
fn run(options: Options) -> Bool {
  // The check for overlap is of the folder that's opened, and of every source.
  claim before Output.open(opened) {
    last refuse_overlap(checked, folders) returned _
      and identical(checked, opened)
      and identical(folders, options.sources)
  }

  // Each problem is merged from all the places that were found for it.
  claim before merge_problem(_, _, problem, places) {
    last sources.survey returned found and found.problems.get(problem) == places
  }

  if options.out is some(out) { refuse_overlap(out.path(), options.sources) }
  authors = options.sources.map(source => Source.open(source.path(), source.text()))
  survey = sources.survey(authors)
  for stray in survey.strays {
    print_error("{stray} is left out, since it's in no problem's folder")
  }

  if survey.problems.is_empty() {
    fail CannotStart { message: "no problems were found: a SOURCE needs a folder for each" }
  }

  out: Output? = if options.out is some(folder) { Output.open(folder.path()) } else { none }
  var is_complete = survey.strays.is_empty()
  for problem in survey.problems.keys().sorted() {
    merge_problem(out, authors, problem, survey.problems[problem]) catch e {
      reasons: List<Text> = match e {
        Refusal(refusal) => refusal.reasons
        io.Error(failure) => [failure.unquoted()]
      }

      print_error("{problem}: stopped")
      for reason in reasons { print_error("  {reason}") }
      is_complete = false
    }
  }

  is_complete
}

// Writing inside a source would change it, and the next run would take the output for a problem.
fn refuse_overlap(out: Path, folders: [cli.File]) {
  for source in folders {
    if io.is_within(out, source.path()) or io.is_within(source.path(), out) {
      fail CannotStart { message: "--out and {source.text()} can't be inside one another" }
    }
  }
}

fn merge_problem(out: Output?, authors: [Source], problem: Str, places: [Place]) {
  // Nothing is saved for a problem that couldn't be read in full, or whose merge was stopped.
  claim before Output.save(_, _, _, _) {
    sources.read_problem returned _ and merge.merge returned _
  }

  // Nor for one that an unread file is named after, which isn't reported as merged either.
  claim if succeeds or Output.save called {
    every place in places { not place.is_stray }
  }

  // What's saved is the layout of the merge of all that was read, under the problem's own name.
  claim before merge.merge(contributions) {
    last sources.read_problem(_, asked) returned found
      and asked == places
      and identical(found, contributions)
  }

  claim before layout.files_of(merged) {
    last merge.merge returned made and identical(made, merged)
  }

  claim before Output.save(_, name, files, _) {
    name == problem and last layout.files_of returned planned and identical(planned, files)
  }

  claim before Output.has(_, name, files) {
    name == problem and last layout.files_of returned planned and identical(planned, files)
  }

  // A problem only counts as merged if it was saved, or was found to be there already.
  claim if succeeds and out is not none { Output.save returned _ or Output.has returned true }

  claim never uses files except [files.read, Output.save, Output.sync]

  merged = merge.merge(sources.read_problem(authors, places))
  outcome = if out is some(folder) {
    deliver(folder, authors, problem, merged)
  } else {
    "can be merged"
  }

  print("{problem}: {outcome}, {summary(merged)}")
  for note in merged.notes { print("  {note}") }
}

// Returns what happened, for the report.
fn deliver(out: Output, authors: [Source], problem: Str, merged: Merged) -> Text {
  planned = layout.files_of(merged)
  if out.has(problem, planned) {
    out.sync()
    return "already merged"
  }

  out.save(problem, planned, authors)
  "merged"
}

fn summary(merged: Merged) -> Text {
  tests = merged.numbering.tests.size.with_noun("test", "tests")
  examples = merged.list.examples.size.with_noun("example", "examples")
  groups = merged.list.groups.size.with_noun("group", "groups")
  "{tests} from {merged.olds.size.with_commas()}, {examples}, {groups}"
}

// The authors choose the file names, so none may add a line or command the terminal.
fn print(line: Str) { Console.print(printf.replace_control_chars(line)) }
fn print_error(line: Str) { io.print_error(printf.replace_control_chars(line)) }

fn main() -> u8 {
  options = cli.read<Options>("merge-tests") catch e { return cli.report(e) }
  is_complete = run(options) catch e {
    message = match e {
      CannotStart(cause) => cause.message
      io.Error(cause) => cause.unquoted()
    }

    print_error("merge-tests: {message}")
    return 2
  }

  if is_complete { 0 } else { 1 }
}
