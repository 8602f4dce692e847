// Reads the authors' folders for a problem, and then confirms that none of them changed meanwhile.
import cores
import file_details
import io
import system { FileTime }
import ./group_list { GroupList }
import ./merge { Contribution, SourceFile, SourceTest }
import ./names
import ./numbering { OldTest }
import ./pairing
import ./patterns { Patterns }
import ./refusal { Refusal, reasons_of }
import ./selectors { Catalog }
import ./sources { Source, entries_in, regular_files }
import ./streaming { fingerprint_of }
import ./surveying { Place, Survey, describe_changes }

// An author's folder for a problem, as it was at one time. The group list names the tests, so an
// old one with newer files could make a hidden input an example. That's why its bytes are here too.
data Snapshot {
  entries: List<io.Entry>,
  change_times: List<FileTime?>,  // Unlike an entry's own time, `cp -p` can't put these back.
  list: (Text, List<u8>)?,
}

fn take_snapshot(source: Source, place: Place) -> Snapshot {
  claim if place.is_stray { fails }

  if place.is_stray {
    fail Refusal.of(
      "{source.shown(place.name)} may have tests for this problem: unpack it or move it away"
    )
  }

  folder = source.folder.subfolder(place.name)
  entries = entries_in(folder)
  list = entries.first_where(entry => {
    entry.stat.kind is :file and not entry.name.has('/') and names.is_group_list(entry.name)
  })

  Snapshot {
    entries,
    change_times: entries.map(entry => file_details.metadata_in(folder, entry.name)?.changed),
    list: list.map(entry => (Text(entry.name), folder.read(entry.name))),
  }
}

// What was read of a problem. Only `confirm` gives out its tests.
pub type Reading {
  pub readonly problem: Text,
  places: List<Place>,
  snapshots: List<(Place, Snapshot)>,  // Even a reading that failed is checked for changes.
  outcome: Outcome,
}
  claim @snapshots.size <= @places.size

  // Each place has its part and can be checked for changes, and no stray, such as an archive, is
  // passed over.
  claim if @outcome is :complete(contributions) {
    contributions.size == @places.size
      and @snapshots.size == @places.size
      and every at, place in @places { not place.is_stray and @snapshots[at].0 == place }
  }

type Outcome = complete(List<Contribution>) | failed(reasons: List<Text>)

// Reading this much of a file takes longer than looking at a name in a source.
const bytes_per_name = 64 * 1024

// Reads the first few of the problems. Confirming them takes a new survey, so they share one, and
// there are just enough to outweigh it. One for each would be slow with thousands of problems.
pub fn read_batch(
  sources: [Source],
  found: Survey,
  problems: [Text],
  ignore: Patterns,
) -> List<Reading> {
  var batch = List<Reading>(), cost = 0
  for problem in problems {
    reading = read_problem(sources, problem, found.problems[problem], ignore)
    for (_, snapshot) in reading.snapshots {
      cost += 1 + snapshot.entries.sum(entry => 1 + entry.stat.size / bytes_per_name)
    }

    batch.push(reading)
    if cost >= found.cost { break }
  }

  batch
}

fn read_problem(sources: [Source], problem: Str, places: [Place], ignore: Patterns) -> Reading {
  claim result.problem == problem and result.places == places

  // Each part of a complete reading is what was read from its own place, in that place's source.
  claim if result.outcome is :complete(contributions) {
    read_contribution never failed and every at, place in places {
      any read_contribution(_, asked, seen, _) returned found {
        asked == place and seen == result.snapshots[at].1 and identical(found, contributions[at])
      }
    }
  }

  claim before read_contribution(from, place, _, _) { from.name == sources[place.source].name }

  var snapshots = List<(Place, Snapshot)>()
  var contributions = List<Contribution>(), reasons = List<Text>(), has_failed = false
  for place in places {
    source = sources[place.source]
    {
      snapshot = take_snapshot(source, place)
      snapshots.push((place, snapshot))
      contributions.push(read_contribution(source, place, snapshot, ignore))
    } catch e {
      // What's missing was there when it was listed, so it has been moved or removed.
      is_gone = e is io.Error { reason: :missing, .. }
      reasons.append(
        if is_gone { describe_changes(sources, [place]) } else { reasons_of(() => fail e) }
      )
      has_failed = true
    }
  }

  outcome: Outcome = if has_failed { :failed(reasons) } else { :complete(contributions) }
  Reading { problem, places, snapshots, outcome }
}

// Returns every author's part of the problem, given a survey that was made after it was read. If a
// part couldn't be read, or has arrived, left or changed, the problem is refused, since that part
// might hide a test or contradict an answer.
pub fn Reading.confirm(self, sources: [Source], latest: Survey) -> List<Contribution> {
  // No author is left out.
  claim if succeeds {
    @outcome is :complete(contributions)
      and identical(result, contributions)
      and result.size == @places.size
  }

  // What was read is just what the survey has for the problem, and none of it is a stray.
  claim if succeeds {
    (every place in latest.places_of(@problem) { @places.has(place) and not place.is_stray })
      and every place in @places { latest.places_of(@problem).has(place) }
  }

  // Each folder was looked at again, and was as before its tests were read.
  claim if succeeds {
    every (place, earlier) in @snapshots {
      any take_snapshot(source, asked) returned now {
        source.name == sources.get(place.source)?.name and asked == place and now == earlier
      }
    }
  }

  (before, after) = (Set.of(@places), Set.of(latest.places_of(@problem)))
  var changed = after.difference(before).keys() + before.difference(after).keys()
  spec had_changes = not changed.is_empty()
  for at, (place, snapshot) in @snapshots {
    invariant if changed.is_empty() {
      not had_changes and every (done, earlier) in @snapshots[..at] {
        not after.has(done) or any take_snapshot(source, asked) returned now {
          source.name == sources.get(done.source)?.name and asked == done and now == earlier
        }
      }
    }

    if after.has(place) and take_snapshot(sources[place.source], place) != snapshot {
      changed.push(place)
    }
  }

  changes = Set.of(describe_changes(sources, changed))
  match @outcome {
    :complete(contributions) if changed.is_empty() => contributions
    :complete(_) => fail Refusal { reasons: changes.keys() }
    :failed(reasons) => fail Refusal {
      reasons: reasons + changes.difference(Set.of(reasons)).keys(),
    }
  }
}

fn read_contribution(
  source: Source,
  place: Place,
  snapshot: Snapshot,
  ignore: Patterns,
) -> Contribution {
  // All that pairing left out is passed on, to be named in the report.
  claim if succeeds {
    last pairing.pair_files returned found and found.left_out == result.left_out
  }

  // Whatever the patterns are, no group list is left out, or taken for a test's file.
  claim if succeeds {
    last pairing.pair_files returned found
      and (every path in found.left_out { not names.is_group_list(path) })
      and every pair in found.pairs {
        not names.is_group_list(pair.input) and not names.is_group_list(pair.answer)
      }
  }

  shown = source.shown(place.name)
  paths = regular_files(snapshot.entries) catch refusal { fail refusal.about(shown) }
  ignored = Set.of(paths.filter(path => ignore.fit(path)))
  list_name = snapshot.list.map(((name, _)) => Text(name))
  paired = pairing.pair_files(paths.filter(path => path != list_name), ignored) catch refusal {
    fail refusal.about(shown)
  }

  list = if snapshot.list is some((name, bytes)) {
    group_list.parse(bytes, Catalog.of_pairs(paired.pairs)) catch Refusal(refusal) {
      fail refusal.about("{shown}/{name}")
    }
  } else {
    GroupList {}
  }

  folder = source.folder.subfolder(place.name)
  fingerprints = cores.map(paired.pairs, pair => {
    (fingerprint_of(folder, pair.input), fingerprint_of(folder, pair.answer))
  })

  tests = List.filled_by(paired.pairs.size, at => {
    (input, answer) = fingerprints[at]
    SourceTest {
      input: source_file(source, place, paired.pairs[at].input),
      answer: source_file(source, place, paired.pairs[at].answer),
      contents: OldTest { input, answer, is_public: list.examples.has(at) },
    }
  })

  Contribution {
    folder: shown,
    tests,
    headings: list.headings,
    groups: list.groups,
    left_out: paired.left_out,
  }
}

fn source_file(source: Source, place: Place, name: Str) -> SourceFile {
  path = "{place.name}/{name}"
  SourceFile { source: place.source, path, shown: source.shown(path) }
}
