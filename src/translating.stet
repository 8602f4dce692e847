// Carries out --translate: reads the results and a merged folder, and prints the new results.
import cli
import io
import unicode
import ./group_list
import ./refusal { CannotStart, Refusal, reasons_of }
import ./renumbering
import ./report
import ./results { Results }
import ./saved
import ./scoring
import ./sheet
import ./sources { Source, entries_in, is_clutter, regular_files }
import ./translation { Translator }

pub data OutputLost { cause: io.Error }

// Returns whether every problem was read and every submission was translated.
pub fn translate(file: cli.File, folder: cli.File, as_scores: Bool) -> Bool {
  // Translating changes no file.
  claim never uses files except [files.read]

  // Whatever can stop the whole run comes first, so that its reason is all that's printed.
  old_results = results.parse(io.read(file.path())) catch Refusal(refusal) {
    fail CannotStart { message: "{file.text()}: {refusal.reasons.join(", ")}" }
  }

  merged = Source.open(folder.path(), folder.text())
  names = saved_names(merged)
  if names.is_empty() {
    fail CannotStart { message: "no problems were found in {folder.text()}" }
  }

  translator = Translator(read_or_report(merged, names))
  is_complete = print_translated(translator, old_results, file.text(), as_scores) catch cause {
    fail OutputLost { cause }
  }

  is_complete and translator.problems.size == names.size
}

// The problems of a folder that `--out` saved. A link may stand for one, so it's listed too.
fn saved_names(merged: Source) -> List<Text> {
  merged.folder.list()
    .filter(entry => entry.stat.kind is :folder | :link and not is_clutter(entry.name))
    .map(entry => entry.name)
}

// Returns the problems that aren't stopped.
fn read_or_report(merged: Source, names: [Text]) -> List<saved.Problem> {
  var problems = List<saved.Problem>()
  for name in names {
    problems.push(read_saved(merged, name)) catch e {
      report.print_stop(unicode.nfc(name), reasons_of(() => fail e))
    }
  }

  problems
}

// The tests' files are only listed, and not read.
fn read_saved(merged: Source, name: Str) -> saved.Problem {
  shown = merged.shown(name)
  folder = merged.folder.subfolder(name)
  listed = entries_in(folder)
  paths = regular_files(listed) catch refusal { fail refusal.about(shown) }
  table = folder.read(renumbering.file_name)
  list = folder.read(group_list.file_name)
  saved.parse(unicode.nfc(name), shown, paths, table, list)
}

// Returns whether no submission was left out.
fn print_translated(
  translator: Translator,
  old_results: Results,
  file: Str,
  as_scores: Bool,
) -> Bool {
  prizes =
    translator.problems.map(problem => if as_scores { scoring.prizes_of(problem) } else { [] })
  var is_complete = true
  io.with_stdout(add => {
    add(sheet.encode([if as_scores { scoring.columns } else { old_results.header }]))
    for submission, rows in old_results.by_submission {
      translated = translator.translate(rows) catch left_out {
        place = "{file}: line {left_out.row.line}"
        reason = "{left_out.row.input} {left_out.reason.message}"
        report.print_error("{place}: submission {submission} is left out, since {reason}")
        is_complete = false
        continue
      }

      problem = translator.problems[translated.problem]
      if as_scores {
        score = scoring.score(prizes[translated.problem], translated.kept)
        add(sheet.encode([score.row(submission, problem)]))
      } else {
        add(sheet.encode(translated.rows(submission, problem, old_results.header.size)))
      }
    }
  })

  is_complete
}
