// Finds the tests that one word of a group list stands for.
import unicode
import ./names
import ./refusal { Refusal }

// One folder's tests: the position of each, by its canonical name.
pub type Catalog { positions: Map<Text, Size> }

pub fn Catalog.new(test_names: [Text]) -> Catalog {
  var positions = Map<Text, Size>()
  for at, name in test_names { positions[name] = at }
  Catalog { positions }
}

// A word that finds nothing is refused, since a slip would otherwise shrink a group unnoticed.
pub fn Catalog.select(self, word: Str) -> List<Size> {
  if word == "*" { return @positions.values() }
  if word.strip_suffix("*") is some(prefix) { return @starting_with(prefix) }
  if word.cut_text("..") is (first, some(last)) { return @numbered(first, last) }
  [@named(word)]
}

// A test goes by its own name, or by that of one of its files.
fn Catalog.named(self, word: Str) -> Size {
  if @positions.get(names.canonical(word)) is some(at) { return at }
  if names.classify(word) is :test_file(_, name) and @positions.get(name) is some(at) { return at }
  fail Refusal.of("there's no test {word}")
}

// Canonical names have no leading zeros, so 0* couldn't mean what it does in a shell. That's why
// the * has to follow a whole word.
fn Catalog.starting_with(self, prefix: Str) -> List<Size> {
  separator = match prefix.bytes.last() {
    some('/') => "/"
    some('_' | '-' | '.') => "-"
    else => fail Refusal.of("the * in {prefix}* has to follow /, _, - or .")
  }

  start = names.canonical(prefix) + separator
  found = @positions.filter_map((name, at) => if name.starts_with(start) { at } else { none })
  if found.is_empty() { fail Refusal.of("no test matches {prefix}*") }
  found
}

// As in 3..7 or big_3..7.
fn Catalog.numbered(self, first: Str, last: Str) -> List<Size> {
  (prefix, digits) = unicode.split_suffix_where(first, c => c.is_digit())
  if digits.to_u64() is some(low) and last.to_u64() is some(high) and low <= high {
    var found = List<Size>()
    for number in low..=high { found.push(@named("{prefix}{number}")) }
    return found
  }

  fail Refusal.of("{first}..{last} isn't a range such as 3..7 or big_3..7")
}
