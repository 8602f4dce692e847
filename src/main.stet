// merge-tests: merges several authors' folders of contest tests, one problem at a time, and
// translates old results to the merged tests.
import cli
import io
import ./merging
import ./options { Options }
import ./output { Output }
import ./refusal { CannotStart }
import ./report
import ./translating { OutputLost }

// The disk only changes through an Output, and one is only opened after the check for overlap.
claim never uses files except [files.read, Output.open, Output.save, Output.sync]
claim before Output.open(_) { merging.refuse_overlap returned _ }

// So the claims of `merge_problem` cover all that's saved.
claim never uses Output.save except [merging.merge_problem]

fn carry_out(options: Options) -> Bool {
  // Nothing is merged in a run that translates.
  claim if options.translate is not none { merging.merge_all never called }

  if options.translate is some(file) {
    translating.translate(file, options.sources[0], options.scores)
  } else {
    merging.merge_all(options)
  }
}

fn main() -> u8 {
  options = cli.read<Options>("merge-tests") catch e { return cli.report(e) }
  is_complete = carry_out(options) catch e {
    (code, message): (u8, Text) = match e {
      CannotStart(cause) => (2, cause.message)
      io.Error(cause) => (2, cause.unquoted())
      OutputLost(lost) => (101, lost.cause.unquoted())
    }

    report.print_error("merge-tests: {message}")
    return code
  }

  if is_complete { 0 } else { 1 }
}
