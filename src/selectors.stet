// Finds the tests that one word of a group list stands for.
import unicode
import ./names
import ./pairing { Pair }
import ./refusal { Refusal }

// One folder's tests. `positions` has each by its canonical name, and `meanings` has the tests that
// a canonical word may mean, by their own names or their files'. `files` has each file's test.
pub type Catalog {
  positions: Map<Text, Size>,
  meanings: Map<Text, List<Size>>,
  files: Map<Text, Size> = Map(),
}

// For tests that only go by their own names.
pub fn Catalog.new(test_names: [Text]) -> Catalog {
  var catalog = Catalog { positions: Map(), meanings: Map() }
  for at, name in test_names {
    catalog.positions[name] = at
    catalog.meanings[name] = [at]
  }

  catalog
}

pub fn Catalog.of_pairs(pairs: [Pair]) -> Catalog {
  var catalog = Catalog.new(pairs.map(pair => pair.name))
  for at, pair in pairs {
    for path in [pair.input[..], pair.answer[..]] {
      catalog.files[path] = at
      for spelling in names.file_spellings(path) {
        catalog.meanings.get_or_insert(spelling, []).push_unique(at)
      }
    }
  }

  catalog
}

// A word that finds nothing is refused, since a slip would otherwise shrink a group unnoticed.
pub fn Catalog.select(self, word: Str) -> List<Size> {
  // A name's canonical form would lose these marks, though the author meant something by them.
  if word.starts_with("-") or word.ends_with("-") {
    fail Refusal.of(
      "{word} can't start or end with -: a range is written 1..5, and no word leaves tests out"
    )
  }

  if word.ends_with("/") {
    fail Refusal.of("{word} can't end with /: a folder's tests are {word}*")
  }

  if word == "*" { return @positions.values() }
  if word.strip_suffix("*") is some(prefix) { return @starting_with(prefix) }
  if word.cut_text("..") is (first, some(last)) { return @numbered(first, last) }
  [@named(word)]
}

// A test goes by its own name, or by that of one of its files. If all.in is one test's file and
// all_in is another test, neither is chosen, since a wrong guess could publish a hidden one.
fn Catalog.named(self, word: Str) -> Size {
  found = @meanings.get(names.canonical(word)) else fail Refusal.of("there's no test {word}")
  if found[..] is [at] { return at }
  choices = @positions.filter_map((name, at) => if found.has(at) { Text(name) } else { none })
  fail Refusal.of("{word} could mean the test {choices.join(" or ")}, so use another of its names")
}

// Canonical names have no leading zeros, so 0* couldn't mean what it does in a shell. That's why
// the * has to follow a whole word.
fn Catalog.starting_with(self, prefix: Str) -> List<Size> {
  separator = match prefix.bytes.last() {
    some('/') => "/"
    some('_' | '-' | '.') => "-"
    else => fail Refusal.of("the * in {prefix}* has to follow /, _, - or .")
  }

  // Otherwise sample/_* would lose its slash, and match sample_1.
  if separator == "-" and names.canonical(prefix.split('/').last() else "").is_empty() {
    fail Refusal.of("the * in {prefix}* has to follow a word or a folder")
  }

  start = names.canonical(prefix) + separator
  found = if separator == "/" {
    @with_name_or_file_from(start)
  } else {
    @with_name_from(start, prefix)
  }

  if found.is_empty() { fail Refusal.of("no test matches {prefix}*") }
  found.keys().sorted()
}

// The tests that have a name or a file which starts so. The test big/input.txt is called big, but
// is still in big/.
fn Catalog.with_name_or_file_from(self, start: Str) -> Set<Size> {
  var found = Set<Size>()
  for word, tests in @meanings {
    if word.starts_with(start) { found.extend(tests) }
  }

  found
}

// The tests whose own names start so. But beside sample.in, sample.* is more likely to mean that
// test than sample_big, and a wrong guess could publish a hidden one.
fn Catalog.with_name_from(self, start: Str, prefix: Str) -> Set<Size> {
  found =
    Set.of(@positions.filter_map((name, at) => if name.starts_with(start) { at } else { none }))
  passed_over = @with_name_or_file_from(start).difference(found)
  for path, at in @files {
    if passed_over.has(at) and names.starts_with_words(path, prefix) {
      fail Refusal.of(
        "{prefix}* fits the file {path} but not its test's name, so name the tests in another way"
      )
    }
  }

  found
}

// As in 3..7 or big_3..7.
fn Catalog.numbered(self, first: Str, last: Str) -> List<Size> {
  (prefix, digits) = unicode.split_suffix_where(first, c => c.is_digit())
  if digits.to_u64() is some(low) and last.to_u64() is some(high) and low <= high {
    var found = List<Size>()
    for number in low..=high { found.push(@named("{prefix}{number}")) }
    return found
  }

  fail Refusal.of("{first}..{last} isn't a range such as 3..7 or big_3..7")
}
