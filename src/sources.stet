// Reads the authors' folders and earlier merges. They come from other people, so no link in them is
// followed.
import cores
import io
import unicode
import ./fingerprint { Fingerprint, Fingerprinter }
import ./group_list { GroupList }
import ./merge { Contribution, SourceFile, SourceTest }
import ./names
import ./numbering { OldTest }
import ./pairing { Pair }
import ./patterns { Patterns }
import ./refusal { Refusal }
import ./saved
import ./selectors { Catalog }

// One author's folder, which has a folder for each problem. `name` is as the operator wrote it.
pub type Source { name: Text, folder: io.Folder }

pub fn Source.open(path: Path, name: Str) -> Source {
  Source { name: tidied(name), folder: io.Folder.open_to_read(path) }
}

// So that ./kim and kim/ give the same table as kim.
fn tidied(name: Str) -> Text {
  parts = name.split('/').filter(part => part != "" and part != ".").join("/")
  if name.starts_with("/") { "/{parts}" } else if parts.is_empty() { "." } else { parts }
}

test tidied {
  "./kim/"     => "kim"
  ".//a/./kim" => "a/kim"
  "../kim"     => "../kim"
  "/srv/kim"   => "/srv/kim"
  "./"         => "."
}

fn Source.shown(self, path: Str) -> Text { "{@name}/{path}" }

// What a source has for a problem: its folder, or a stray or a link that's named after it.
pub data Place { source: Size, name: Text, is_stray: Bool }

// `strays` are files that may hold tests, but aren't in any problem's folder.
pub data Survey { problems: Map<Text, List<Place>> = Map(), strays: List<Text> = [] }

pub fn survey(sources: [Source]) -> Survey {
  var found = Survey {}, unread_by_stem = Map<Text, List<Place>>()
  for at, source in sources {
    for entry in source.folder.list() {
      if is_clutter(entry.name) { continue }

      // A link may stand for a problem's folder or for an archive, so it's taken for both.
      is_stray = entry.stat.kind is not :folder | :link
      place = Place { source: at, name: entry.name, is_stray }
      if not is_stray {
        found.problems.get_or_insert(unicode.nfc(entry.name), []).push(place)
      }

      if entry.stat.kind is :folder or names.classify(entry.name) is :accessory { continue }

      if is_stray { found.strays.push(source.shown(entry.name)) }
      for stem in names.stems(entry.name) { unread_by_stem.get_or_insert(stem, []).push(place) }
    }
  }

  for problem, edit places in found.problems {
    unread = unread_by_stem.get(names.fold(problem)) else continue
    places.append(unread.filter(place => not places.has(place)))
  }

  found
}

// What editors, version control and a Mac's zip files leave around.
fn is_clutter(path: Str) -> Bool {
  path.split('/').any(name => name.starts_with(".") or name == "__MACOSX")
}

// Reads every author's part of a problem. If one part can't be read, the problem is refused, since
// that part might hide a test or contradict an answer.
pub fn read_problem(sources: [Source], places: [Place], ignore: Patterns) -> List<Contribution> {
  // No author is left out.
  claim if succeeds {
    result.size == places.size and Source.read_contribution never failed
  }

  // Nor is a stray, such as an archive, passed over.
  claim if succeeds {
    every place in places { not place.is_stray }
  }

  // Each part is what was read from its own place, in that place's source.
  claim if succeeds {
    every at, place in places {
      any Source.read_contribution(_, asked, _) returned found {
        asked == place and identical(found, result[at])
      }
    }
  }

  claim before Source.read_contribution(author, place, _) {
    author.name == sources[place.source].name
  }

  var contributions = List<Contribution>(), reasons = List<Text>()
  for place in places {
    contributions.push(sources[place.source].read_contribution(place, ignore)) catch e {
      match e {
        Refusal(refusal) => reasons.extend(refusal.reasons)
        io.Error(failure) => reasons.push(failure.unquoted())
      }
    }
  }

  if contributions.size < places.size { fail Refusal { reasons } }
  contributions
}

fn Source.read_contribution(self, place: Place, ignore: Patterns) -> Contribution {
  claim if place.is_stray { fails }

  // All that pairing left out is passed on, to be named in the report.
  claim if succeeds {
    last pairing.pair_files returned found and found.accessories == result.accessories
  }

  // Whatever the patterns are, no group list is left out, or taken for a test's file.
  claim if succeeds {
    last pairing.pair_files returned found
      and (every path in found.accessories { not names.is_group_list(path) })
      and every pair in found.pairs {
        not names.is_group_list(pair.input) and not names.is_group_list(pair.answer)
      }
  }

  shown = @shown(place.name)
  if place.is_stray {
    fail Refusal.of("{shown} may have tests for this problem: unpack it or move it away")
  }

  folder = @folder.subfolder(place.name)
  listed = entries_in(folder)
  paths = regular_files(listed) catch refusal { fail refusal.about(shown) }
  ignored = Set.of(paths.filter(path => ignore.fit(path)))
  list_name = paths.first_where(path => path.equals_no_case_ascii(group_list.file_name))
  paired = pairing.pair_files(paths.filter(path => path != list_name), ignored) catch refusal {
    fail refusal.about(shown)
  }

  list_bytes: List<u8> = if list_name is some(name) { folder.read(name) } else { [] }
  list = if list_name is some(name) {
    group_list.parse(list_bytes, Catalog.of_pairs(paired.pairs)) catch Refusal(refusal) {
      fail refusal.about("{shown}/{name}")
    }
  } else {
    GroupList {}
  }

  fingerprints = cores.map(paired.pairs, pair => {
    (fingerprint_of(folder, pair.input), fingerprint_of(folder, pair.answer))
  })

  // The list names the tests, so an old list with newer files could make a hidden input an example.
  // Its bytes are compared, since an edit may keep the size and the time.
  if list_name is some(name) and folder.read(name) != list_bytes {
    fail Refusal.of("{shown}/{name} changed during the merge")
  }

  // A test that moved meanwhile may have been missed, and it may hide another author's example.
  if entries_in(folder) != listed { fail Refusal.of("{shown} changed during the merge") }

  tests = List.filled_by(paired.pairs.size, at => {
    (input, answer) = fingerprints[at]
    SourceTest {
      input: @file(place, paired.pairs[at].input),
      answer: @file(place, paired.pairs[at].answer),
      contents: OldTest { input, answer, is_public: list.examples.has(at) },
    }
  })

  Contribution {
    folder: shown,
    tests,
    headings: list.headings,
    groups: list.groups,
    accessories: paired.accessories,
  }
}

// The problems of a source that `--out` saved. A link may stand for one, so it's listed too.
pub fn Source.saved_names(self) -> List<Text> {
  @folder.list()
    .filter(entry => entry.stat.kind is :folder | :link and not is_clutter(entry.name))
    .map(entry => entry.name)
}

// The tests' files are only listed, and not read.
pub fn Source.read_saved(self, name: Str) -> saved.Problem {
  shown = @shown(name)
  folder = @folder.subfolder(name)
  listed = entries_in(folder)
  paths = regular_files(listed) catch refusal { fail refusal.about(shown) }
  table = folder.read(saved.table_name)
  list = folder.read(group_list.file_name)
  saved.parse(unicode.nfc(name), shown, paths, table, list)
}

fn Source.file(self, place: Place, name: Str) -> SourceFile {
  path = "{place.name}/{name}"
  SourceFile { source: place.source, path, shown: @shown(path) }
}

// Everything but folders and clutter. An entry has its file's size, time and identity.
fn entries_in(folder: io.Folder) -> List<io.Entry> {
  folder.walk(enter: path => not is_clutter(path)).filter(entry => {
    entry.stat.kind is not :folder and not is_clutter(entry.name)
  })
}

fn regular_files(entries: [io.Entry]) -> List<Text> {
  odd = entries.filter(entry => entry.stat.kind is not :file)
  if not odd.is_empty() {
    fail Refusal {
      reasons: odd.map(entry => "{entry.name} is a {entry.stat.kind.name}, not a file"),
    }
  }

  entries.map(entry => entry.name)
}

pub fn fingerprint_of(folder: io.Folder, path: Str) -> Fingerprint {
  var fingerprinter = Fingerprinter()
  read_chunks(folder, path, chunk => fingerprinter.add(chunk))
  fingerprinter.finish()
}

fn read_chunks<E>(folder: io.Folder, path: Str, add: fn([u8]) fails E) {
  file = folder.open(path)
  size = file.size()
  file.read_with(add) catch io.Error(failure) {
    // A read that meets the file's end too soon only says that it's busy.
    if failure.reason is :busy and file.size() < size {
      fail Refusal.of("{folder.name_of(path)} changed during the merge")
    }

    fail failure
  }
}

// Passes a file on in chunks, and then fails unless it still holds what the merge was decided by.
// Otherwise an author's edit could part an input from its answer, or put a hidden one in an
// example.
pub fn read_again<E>(
  sources: [Source],
  file: SourceFile,
  expected: Fingerprint,
  add: fn([u8]) fails E,
) {
  var fingerprinter = Fingerprinter()
  read_chunks(sources[file.source].folder, file.path, chunk => {
    fingerprinter.add(chunk)
    add(chunk)
  })

  if fingerprinter.finish() != expected { fail Refusal.of("{file.shown} changed during the merge") }
}
