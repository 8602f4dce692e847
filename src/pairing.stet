// Pairs the files in one author's folder for a problem into tests.
import ./names { Kind, Outline }
import ./refusal { Refusal }

// The paths are relative to the folder.
pub data Pair { name: Text, input: Text, answer: Text }

// The pairs are in the order of their names. Each path is in one pair, or is left out as code, a
// document or an ignored file.
pub data Pairing { pairs: List<Pair>, left_out: List<Text> }

pub fn pair_files(paths: [Text], ignored: Set<Text> = Set()) -> Pairing {
  // No file is passed over.
  claim if succeeds {
    every path in paths {
      result.left_out.has(path)
        or any pair in result.pairs { pair.input == path or pair.answer == path }
    }
  }

  // Just code, documents and the ignored files are left out, once each and in their order.
  claim if succeeds {
    result.left_out == paths.filter(path => ignored.has(path) or names.classify(path) == :accessory)
  }

  // No ignored file is in a test.
  claim if succeeds {
    every pair in result.pairs { not ignored.has(pair.input) and not ignored.has(pair.answer) }
  }

  // Whatever is ignored, an input and an answer of one name leave a test of that name.
  claim if succeeds {
    every input in paths {
      every answer in paths {
        if names.classify(input) is :test_file(:input, name)
            and names.classify(answer) == :test_file(:answer, name) {
          any pair in result.pairs { pair.name == name }
        }
      }
    }
  }

  // No two files that are left out may be a test by their folders.
  claim if succeeds {
    every a in result.left_out {
      every b in result.left_out { not may_be_a_test(a, b) }
    }
  }

  // A pair's files were given, and are the input and the answer of one name.
  claim if succeeds {
    every pair in result.pairs {
      paths.has(pair.input)
        and names.classify(pair.input) == :test_file(:input, pair.name)
        and paths.has(pair.answer)
        and names.classify(pair.answer) == :test_file(:answer, pair.name)
    }
  }

  claim if succeeds { result.pairs.all_distinct(pair => pair.name) }

  SortedFiles { by_name, left_out, unknown } = sort_files(paths, ignored)
  (pairs, unpaired) = pair_by_name(by_name)

  ignored_by_kind = paths.filter(path => ignored.has(path)).group_by(path => names.classify(path))
  reasons = unknown.map(path => "can't tell whether {path} is an input or an answer")
    + unpaired.map(name => describe_unpaired(name, by_name[name], ignored_by_kind))
    + Set.of(describe_ignored_tests(ignored_by_kind) + describe_mirrored(left_out)).keys()
  if not reasons.is_empty() { fail Refusal { reasons } }

  Pairing { pairs, left_out }
}

// The files that have one test's name.
type Candidates { inputs: List<Text> = [], answers: List<Text> = [] }

type SortedFiles { by_name: Map<Text, Candidates>, left_out: List<Text>, unknown: List<Text> }

fn sort_files(paths: [Text], ignored: Set<Text>) -> SortedFiles {
  claim are_named_rightly(result.by_name, paths, ignored)
  claim if result.unknown.is_empty() { has_all(result.by_name, result.left_out, paths) }
  claim has_every_name(result.by_name, paths, ignored)
  claim result.left_out
    == paths.filter(path => ignored.has(path) or names.classify(path) == :accessory)

  var by_name = Map<Text, Candidates>(), left_out = List<Text>(), unknown = List<Text>()
  for at, path in paths {
    invariant are_named_rightly(by_name, paths, ignored)
    invariant if unknown.is_empty() { has_all(by_name, left_out, paths[..at]) }
    invariant left_out
      == paths[..at].filter(done => ignored.has(done) or names.classify(done) == :accessory)

    if ignored.has(path) {
      left_out.push(path)
      continue
    }

    match names.classify(path) {
      :test_file(:input, name) => by_name.get_or_insert(name, Candidates {}).inputs.push(path)
      :test_file(:answer, name) => by_name.get_or_insert(name, Candidates {}).answers.push(path)
      :accessory => left_out.push(path)
      :unknown => unknown.push(path)
    }
  }

  SortedFiles { by_name, left_out, unknown }
}

// Each candidate was given, isn't ignored, and is under its own name and role.
spec fn are_named_rightly(
  by_name: Map<Text, Candidates>,
  paths: [Text],
  ignored: Set<Text>,
) -> Bool {
  every name, found in by_name {
    (every input in found.inputs {
      paths.has(input)
        and not ignored.has(input)
        and names.classify(input) == :test_file(:input, name)
    })
      and every answer in found.answers {
        paths.has(answer)
          and not ignored.has(answer)
          and names.classify(answer) == :test_file(:answer, name)
      }
  }
}

// Each path is a candidate or is left out.
spec fn has_all(by_name: Map<Text, Candidates>, left_out: [Text], paths: [Text]) -> Bool {
  every path in paths {
    left_out.has(path)
      or any _, found in by_name { found.inputs.has(path) or found.answers.has(path) }
  }
}

spec fn has_every_name(by_name: Map<Text, Candidates>, paths: [Text], ignored: Set<Text>) -> Bool {
  every path in paths {
    if not ignored.has(path) and names.classify(path) is :test_file(_, name) { by_name.has(name) }
  }
}

// Returns the pairs, and the names that don't have just one input and one answer, both in order.
fn pair_by_name(by_name: Map<Text, Candidates>) -> (List<Pair>, List<Text>) {
  claim if result.1.is_empty() {
    result.0.all_distinct(pair => pair.name)
      and (every pair in result.0 { is_only_choice(pair, by_name) })
      and every name, _ in by_name {
        any pair in result.0 { pair.name == name }
      }
  }

  test_names = by_name.keys().sorted_by(key => names.sort_key(key))
  prove test_names.all_distinct(name => name)
  prove every name, _ in by_name { test_names.has(name) }

  var pairs = List<Pair>(), unpaired = List<Text>()
  for at, name in test_names {
    invariant if unpaired.is_empty() {
      pairs.size == at and every k in 0..at {
        pairs[k].name == test_names[k] and is_only_choice(pairs[k], by_name)
      }
    }

    found = by_name[name]
    match (found.inputs[..], found.answers[..]) {
      ([input], [answer]) => pairs.push(Pair { name, input, answer })
      else => unpaired.push(name)
    }
  }

  (pairs, unpaired)
}

spec fn is_only_choice(pair: Pair, by_name: Map<Text, Candidates>) -> Bool {
  by_name.get(pair.name) is some(found)
    and found.inputs == [pair.input]
    and found.answers == [pair.answer]
}

// The rest finds and words the reasons to refuse.

fn describe_unpaired(name: Str, found: Candidates, ignored: Map<Kind, List<Text>>) -> Text {
  match (found.inputs[..], found.answers[..]) {
    ([input], []) =>
      "the input {input} has no answer" + but_for(ignored.get(:test_file(:answer, name)))
    ([], [answer]) =>
      "the answer {answer} has no input" + but_for(ignored.get(:test_file(:input, name)))
    else =>
      "test {name} needs one input and one answer, but has the inputs [{found.inputs.join(", ")}]"
        + " and the answers [{found.answers.join(", ")}]"
  }
}

fn but_for(ignored: [Text]?) -> Text {
  if ignored is some(paths) { ", since --ignore leaves out {paths.join(", ")}" } else { "" }
}

// Ignoring both 2.in and 2.out would lose a test, which may hide an example or dispute an answer.
fn describe_ignored_tests(ignored: Map<Kind, List<Text>>) -> List<Text> {
  claim if result.is_empty() {
    every kind, _ in ignored {
      not (kind is :test_file(:input, name) and ignored.has(:test_file(:answer, name)))
    }
  }

  var reasons = List<Text>()
  for kind, inputs in ignored {
    if kind is :test_file(:input, name)
        and ignored.get(:test_file(:answer, name)) is some(answers) {
      reasons.push(describe_possible_test(inputs[0], answers[0]))
    }
  }

  reasons
}

fn describe_possible_test(path: Str, other: Str) -> Text {
  both = [path, other].sorted().join(" and ")
  if names.classify(path) is :accessory {
    "{both} may be a test, but are named as code or documents: rename them or move them away"
  } else {
    "{both} may be a test, so --ignore can't leave them out: narrow the pattern or move them away"
  }
}

spec fn may_be_a_test(a: Str, b: Str) -> Bool {
  names.outline(a) is some(first) and names.outline(b) is some(second) and first.mirrors(second)
}

data OutlinedFile { path: Text, outline: Outline }

// Leaving out both in/3.html and out/3.html would lose a test, with no file left over to show it.
fn describe_mirrored(paths: [Text]) -> List<Text> {
  claim result.is_empty() == every a in paths {
    every b in paths { not may_be_a_test(a, b) }
  }

  files = paths.filter_map(path => OutlinedFile { path, outline: try names.outline(path) })
  with_mirrors(files).map(((path, other)) => describe_possible_test(path, other))
}

// The path of each file that mirrors another, with that of the first such.
fn with_mirrors(files: [OutlinedFile]) -> List<(Text, Text)> {
  claim result.is_empty() == every a in files {
    every b in files { not a.outline.mirrors(b.outline) }
  }

  alike = files.group_by(file => file.outline.rest)
  files.filter_map(file => {
    other = try alike[file.outline.rest].first_where(peer => file.outline.mirrors(peer.outline))
    (file.path, other.path)
  })
}
