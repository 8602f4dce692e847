// Finds the files whose names fit the patterns of --ignore.
import glob
import unicode
import ./names

pub type Patterns { wildcards: List<Text> }

// Only * is special in what the operator writes, so glob's other marks are escaped.
pub fn Patterns.new(written: [Text]) -> Patterns {
  Patterns {
    wildcards: written.map(pattern => caseless(pattern).split('*').map(glob.escape).join("*")),
  }
}

// Whether any pattern fits the file's whole name, without its folders. None applies to a group
// list, whose groups have to cover the same inputs as before.
pub fn Patterns.fit(self, path: Str) -> Bool {
  if @wildcards.is_empty() or names.is_group_list(path) { return false }

  name = caseless(path.split('/').last() else panic("a split has at least one part"))
  @wildcards.any(wildcard => glob.matches_wildcard(wildcard, name))
}

// `names.fold` won't do, since it lowers a Σ in one way before a * and in another before a letter.
fn caseless(text: Str) -> Text { unicode.nfc(unicode.fold_simple(unicode.nfd(text))) }
