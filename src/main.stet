// merge-tests: merges several authors' folders of contest tests, one problem at a time.
import cli
import io
import printf
import ./layout
import ./output { Output }
import ./refusal { Refusal }
import ./merge { Merged }
import ./sources { Place, Source }

// Merges the authors' tests for each problem into one numbered set.
// Each SOURCE is one author's folder, which has a folder for each problem.
data Options {
  sources: Folders,
  out: cli.File,  // the folder that gets a folder for each merged problem
}

type Folders = List<cli.File> where it.size > 0

Options is cli.Cli { sources as "SOURCE", out as "-o --out FOLDER" }

// A reason why no problem can be merged.
data CannotStart { message: Text }

// Returns whether everything in the sources was merged.
fn run(options: Options) -> Bool {
  refuse_overlap(options)
  authors = options.sources.map(source => Source.open(source.path(), source.text()))
  survey = sources.survey(authors)
  for stray in survey.strays {
    print_error("{stray} is left out, since it's in no problem's folder")
  }

  if survey.problems.is_empty() {
    fail CannotStart { message: "no problems were found: a SOURCE needs a folder for each" }
  }

  out = Output.open(options.out.path())
  var is_complete = survey.strays.is_empty()
  for problem in survey.problems.keys().sorted() {
    merge_problem(out, authors, problem, survey.problems[problem]) catch e {
      reasons: List<Text> = match e {
        Refusal(refusal) => refusal.reasons
        io.Error(failure) => [failure.unquoted()]
      }

      print_error("{problem}: stopped")
      for reason in reasons { print_error("  {reason}") }
      is_complete = false
    }
  }

  is_complete
}

// Writing inside a source would change it, and the next run would take the output for a problem.
fn refuse_overlap(options: Options) {
  out = options.out.path()
  for source in options.sources {
    if io.is_within(out, source.path()) or io.is_within(source.path(), out) {
      fail CannotStart { message: "--out and {source.text()} can't be inside one another" }
    }
  }
}

fn merge_problem(out: Output, authors: [Source], problem: Str, places: [Place]) {
  merged = merge.merge(sources.read_problem(authors, places))
  files = layout.files_of(merged)
  outcome = if out.has(problem, files) {
    out.sync()
    "already merged"
  } else {
    out.save(problem, files, authors)
    "merged"
  }

  print("{problem}: {outcome}, {summary(merged)}")
  for note in merged.notes { print("  {note}") }
}

fn summary(merged: Merged) -> Text {
  tests = merged.numbering.tests.size.with_noun("test", "tests")
  examples = merged.list.examples.size.with_noun("example", "examples")
  groups = merged.list.groups.size.with_noun("group", "groups")
  "{tests} from {merged.olds.size.with_commas()}, {examples}, {groups}"
}

// The authors choose the file names, so none may add a line or command the terminal.
fn print(line: Str) { Console.print(printf.replace_control_chars(line)) }
fn print_error(line: Str) { io.print_error(printf.replace_control_chars(line)) }

fn main() -> u8 {
  options = cli.read<Options>("merge-tests") catch e { return cli.report(e) }
  is_complete = run(options) catch e {
    message = match e {
      CannotStart(cause) => cause.message
      io.Error(cause) => cause.unquoted()
    }

    print_error("merge-tests: {message}")
    return 2
  }

  if is_complete { 0 } else { 1 }
}
