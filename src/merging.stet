// Carries out a merge: reads, merges, saves and reports each problem of the sources.
import cli
import io
import ./layout
import ./merge { Merged }
import ./options { Options }
import ./output { Output }
import ./patterns { Patterns }
import ./reading { Reading, read_batch }
import ./refusal { CannotStart, reasons_of }
import ./report
import ./sources { Source }
import ./surveying { Survey }

// Returns whether everything in the sources was merged.
pub fn merge_all(options: Options) -> Bool {
  // The check for overlap is of the folder that's opened, and of every source.
  claim before Output.open(opened) {
    last refuse_overlap(checked, folders) returned _
      and identical(checked, opened)
      and identical(folders, options.sources)
  }

  if options.out is some(out) { refuse_overlap(out.path(), options.sources) }
  sources = open_all(options.sources)
  survey = surveying.survey(sources)
  report.print_strays(survey.strays)
  if survey.problems.is_empty() {
    fail CannotStart { message: "no problems were found: a SOURCE needs a folder for each" }
  }

  var out: Output? = if options.out is some(folder) { Output.open(folder.path()) } else { none }
  ignore = Patterns(options.ignore.map(pattern => pattern.text()))
  problems = survey.problems.keys().sorted()
  var is_complete = survey.strays.is_empty(), done = 0, latest = copy survey
  while done < problems.size {
    batch = read_batch(sources, survey, problems[done..], ignore)
    done += batch.size
    BatchOutcome { is_merged, new_survey } = merge_batch(edit out, options.sources, batch)
    if not is_merged { is_complete = false }
    if take new_survey is some(found) { latest = found }
  }

  has_arrivals = report_arrivals(sources, survey, latest)
  is_complete and not has_arrivals
}

// Returns whether a stray or a whole problem arrived during the run, and so was left out.
fn report_arrivals(sources: [Source], first: Survey, latest: Survey) -> Bool {
  strays = Set.of(latest.strays).difference(Set.of(first.strays)).keys()
  report.print_strays(strays)

  problems = latest.problems.keys().filter(problem => not first.problems.has(problem))
  for problem in problems {
    report.print_stop(problem, surveying.describe_changes(sources, latest.problems[problem]))
  }

  not strays.is_empty() or not problems.is_empty()
}

fn open_all(folders: [cli.File]) -> List<Source> {
  folders.map(folder => Source.open(folder.path(), folder.text()))
}

data BatchOutcome {
  is_merged: Bool,      // whether every one of its problems was
  new_survey: Survey?,  // none if the sources couldn't be listed again
}

fn merge_batch(edit out: Output?, folders: [cli.File], batch: [Reading]) -> BatchOutcome {
  // Each problem is merged from all the places that were found for it after it was read.
  claim before merge_problem(_, _, survey, _) {
    last surveying.survey returned found and identical(found, survey)
  }

  claim reading.read_problem never called

  // The earlier merges are looked for after the batch was read, too.
  claim before Output.has(_, _, _) { Output.look returned _ }

  (sources, latest) = survey_again(folders) catch failure {
    stop_all(batch, failure)
    return BatchOutcome { is_merged: false, new_survey: none }
  }

  if edit out is some(folder) {
    folder.look() catch failure {
      stop_all(batch, failure)
      return BatchOutcome { is_merged: false, new_survey: latest }
    }
  }

  var is_merged = true
  for reading in batch {
    merge_problem(out, sources, latest, reading) catch e {
      report.print_stop(reading.problem, reasons_of(() => fail e))
      is_merged = false
    }
  }

  BatchOutcome { is_merged, new_survey: latest }
}

// The sources are opened again, since a whole one may have been replaced.
fn survey_again(folders: [cli.File]) -> (List<Source>, Survey) {
  sources = open_all(folders)
  found = surveying.survey(sources)
  (sources, found)
}

fn stop_all(batch: [Reading], failure: io.Error) {
  for reading in batch {
    report.print_stop(reading.problem, reasons_of(() => fail failure))
  }
}

// Writing inside a source would change it, and the next run would take the output for a problem.
fn refuse_overlap(out: Path, folders: [cli.File]) {
  for source in folders {
    if io.is_within(out, source.path()) or io.is_within(source.path(), out) {
      fail CannotStart { message: "--out and {source.text()} can't be inside one another" }
    }
  }
}

fn merge_problem(out: Output?, sources: [Source], latest: Survey, reading: Reading) {
  // Nothing is saved for a problem that couldn't be read in full, has changed since, or whose merge
  // was stopped.
  claim before Output.save(_, _, _, _) { Reading.confirm returned _ and merge.merge returned _ }

  // Nor for one that an unread file is named after, which isn't reported as merged either.
  claim if succeeds or Output.save called {
    every place in latest.places_of(reading.problem) { not place.is_stray }
  }

  // What's saved is the layout of the merge of all that was read, under the problem's own name.
  claim before merge.merge(contributions) {
    last Reading.confirm(asked, _, survey) returned found
      and identical(asked, reading)
      and identical(survey, latest)
      and identical(found, contributions)
  }

  claim before layout.files_of(merged) {
    last merge.merge returned made and identical(made, merged)
  }

  claim before Output.save(_, name, files, _) {
    name == reading.problem and last layout.files_of returned planned and identical(planned, files)
  }

  claim before Output.has(_, name, files) {
    name == reading.problem and last layout.files_of returned planned and identical(planned, files)
  }

  // A problem only counts as merged if it was saved, or was found to be there already.
  claim if succeeds and out is not none { Output.save returned _ or Output.has returned true }

  claim never uses files except [files.read, Output.save, Output.sync]

  problem = reading.problem
  merged = merge.merge(reading.confirm(sources, latest))
  outcome = if out is some(folder) {
    deliver(folder, sources, problem, merged)
  } else {
    "can be merged"
  }

  report.print_merged(problem, outcome, merged)
}

// Returns what happened, for the report.
fn deliver(out: Output, sources: [Source], problem: Str, merged: Merged) -> Text {
  planned = layout.files_of(merged)
  if out.has(problem, planned) {
    out.sync()
    return "already merged"
  }

  out.save(problem, planned, sources)
  "merged"
}
