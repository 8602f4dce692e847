// Tells the operator what became of each problem.
import io
import printf
import ./merge { Merged }

// `outcome` is what was done, such as "already merged".
pub fn print_merged(problem: Str, outcome: Str, merged: Merged) {
  print("{problem}: {outcome}, {summary(merged)}")
  for note in merged.notes { print("  {note}") }
}

fn summary(merged: Merged) -> Text {
  tests = merged.numbering.tests.size.with_noun("test", "tests")
  examples = merged.list.examples.size.with_noun("example", "examples")
  groups = merged.list.groups.size.with_noun("group", "groups")
  "{tests} from {merged.olds.size.with_commas()}, {examples}, {groups}"
}

pub fn print_strays(strays: [Text]) {
  for stray in strays {
    print_error("{stray} is left out, since it's in no problem's folder")
  }
}

pub fn print_stop(problem: Str, reasons: [Text]) {
  print_error("{problem}: stopped")
  for reason in reasons { print_error("  {reason}") }
}

// The authors choose the file names, so none may add a line or command the terminal.
fn print(line: Str) { Console.print(printf.replace_control_chars(line)) }
pub fn print_error(line: Str) { io.print_error(printf.replace_control_chars(line)) }
