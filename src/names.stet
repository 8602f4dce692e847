// Reads a file's path, in any of the authors' naming habits, as a test's name and a role in it.
import unicode
import ./group_list
import ./renumbering

pub type Role = input | answer

pub type Kind =
  | test_file(role: Role, test_name: Text)
  | accessory  // a statement, a generator or the like
  | unknown    // It may be part of a test, so it's not safe to leave behind.

// What a word says about a file, as a folder's name or anywhere in the file's own.
table role_of_word(word: Str) -> Role? {
  "in" or "inp" or "input" or "inputs" or "입력" => :input
  "out" or "output" or "outputs" or "출력" => :answer
  "ans" or "answer" or "answers" or "expected" or "정답" => :answer
  else                                     => none
}

fn role_of_extension(extension: Str) -> Role? {
  if extension is "a" | "sol" { :answer } else { role_of_word(extension) }
}

const accessory_names: Set<Text> =
  Set.of(["readme", "license", "makefile", "problem.json", "problem.xml", renumbering.file_name])

// Archives and data formats such as CSV aren't here, since a test could be in one.
const accessory_extensions = Set.of(
  """
    c cc cpp cs cxx go h hpp java js kt py rb rs sh bat class exe o pyc
    doc docx html hwp hwpx md pdf tex jpeg jpg png svg db ini toml yaml yml
    """.words()
    .map(word => Text(word))
)

const archive_extensions: Set<Text> =
  Set.of(["zip", "7z", "rar", "tar", "gz", "tgz", "bz2", "xz", "zst", "alz", "egg"])

// `path` is relative to the problem's folder.
pub fn classify(path: Str) -> Kind {
  // A group list is no test's file, even in in/, and its groups would be lost if it were left out.
  if is_group_list(path) { return :unknown }

  folded = fold(path)
  (folders, file) = folders_and_file(folded)
  if is_backup(file) or is_archive(file) { return :unknown }

  plain = without_plain_extension(file)
  if accessory_names.has(plain) { return :accessory }

  (stem, some(extension)) = plain.cut_last('.') else return classify_by_words(folders, plain)
  if role_of_extension(extension) is some(role) {
    return :test_file(role, name_of(folders, without_role_prefix(words_of(stem))))
  }

  is_plain_text = plain != file
  if accessory_extensions.has(extension) {
    // gen.py.txt is code, but in/max.h.txt may be a test.
    may_be_a_test = is_plain_text and not roles_in(folders, words_of(plain)).is_empty()
    return if may_be_a_test { :unknown } else { :accessory }
  }

  // What follows the dot is part of the name in max.big_in.txt, sum.in.3 and sum.in.3b.
  if is_plain_text or starts_with_digit(extension) {
    classify_by_words(folders, plain)
  } else {
    :unknown
  }
}

// For a file whose extension doesn't say what it is.
fn classify_by_words(folders: [Str], file: Str) -> Kind {
  var words = words_of(file)
  var roles = roles_in(folders, words)
  if roles.is_empty() {
    words = words.flat_map(word => split_before_role(word))
    roles = roles_in(folders, words)
  }

  role = agreed_role(roles, words) else return :unknown
  :test_file(role, name_of(folders, words.filter(word => role_of_word(word) is none)))
}

fn roles_in(folders: [Str], words: [Text]) -> List<Role> {
  folders.filter_map(folder => role_of_word(folder)) + words.filter_map(word => role_of_word(word))
}

fn folders_and_file(path: Str) -> (List<Str>, Str) {
  var folders = path.split('/').list()
  file = folders.pop() else panic("a split has at least one part")
  (folders, file)
}

// At any depth.
pub fn is_group_list(path: Str) -> Bool {
  (path.cut_last('/').1 else path).equals_no_case_ascii(group_list.file_name)
}

fn is_backup(file: Str) -> Bool { file.ends_with("~") }

// A whole archive, or a volume such as input.tar.gz.00, whose number isn't a test's.
fn is_archive(file: Str) -> Bool {
  whole = if file.cut_last('.') is (start, some(volume)) and is_number(volume) {
    start
  } else {
    file
  }

  whole.cut_last('.') is (_, some(extension)) and archive_extensions.has(extension)
}

fn without_plain_extension(file: Str) -> Str {
  file.strip_suffix(".txt") else file.trim_suffix(".dat")
}

// Shorter words such as "in" and "out" aren't here, since main and timeout end in them.
const role_endings = ["input", "output", "입력", "출력", "정답"]

// Makes two words of testinput or 예제출력.
fn split_before_role(word: Str) -> List<Text> {
  for ending in role_endings {
    if word.strip_suffix(ending) is some(start) { return [start, ending] }
  }

  [word]
}

// A file that's only numbered, as Polygon's 01 is beside 01.a, is an input.
fn agreed_role(roles: [Role], words: [Text]) -> Role? {
  first = roles.first() else return if is_number(try words.last()) { :input } else { none }
  if roles.all(role => role == first) { first } else { none }
}

// Pairs input1.in with output1.out, but leaves out_of_range.in its name.
fn without_role_prefix(take words: List<Text>) -> List<Text> {
  if words is [prefix, number] and role_of_word(prefix) is not none and is_number(number) {
    return [number]
  }

  words
}

// A folded path, with the folders that mean input or answer taken out. `rest` keeps their slashes.
pub type Outline { pub readonly rest: Text, role_folders: List<(Text, Role)> }

// It's none for the files that Windows leaves in any folder, which are never a test's.
pub fn outline(path: Str) -> Outline? {
  folded = fold(path)
  (folders, file) = folders_and_file(folded)
  if file is "desktop.ini" | "thumbs.db" { return none }

  var found = Outline { rest: "", role_folders: [] }
  for folder in folders {
    match role_of_word(folder) {
      some(role) => found.role_folders.push((folder, role))
      none => found.rest.add(folder)
    }

    found.rest.add("/")
  }

  found.rest.add(file)
  found
}

// Whether the paths differ, but only where one has an input folder and the other an answer folder.
pub fn Outline.mirrors(self, other: Outline) -> Bool {
  claim if result { @rest == other.rest }

  if @rest != other.rest or @role_folders == other.role_folders { return false }
  for at, (folder, role) in @role_folders {
    (other_folder, other_role) = other.role_folders[at]
    if folder != other_folder and role == other_role { return false }
  }

  true
}

// Spells a test's name as `classify` does, so that Big_01, big.1 and big1 are all big-1.
pub fn canonical(written: Str) -> Text { join_parts(fold(written).split('/').map(words_of)) }

// The canonical ways to write a file's path: with or without a folder such as in/, and with or
// without .txt or .dat.
pub fn file_spellings(path: Str) -> List<Text> {
  var written = List<Text>()
  for whole in with_and_without_role_folders(path) {
    written.push_unique(whole)
    written.push_unique(without_plain_extension(whole))
  }

  written.map(spelling => canonical(spelling))
}

// Whether the path starts with the words of `prefix`, and then the very separator that ends it. So
// 01.in starts with "1.", but not with "1_".
pub fn starts_with_words(path: Str, prefix: Str) -> Bool {
  words = canonical(prefix)
  for whole in with_and_without_role_folders(path) {
    for at, byte in whole.bytes {
      if byte == prefix.bytes.last() and canonical(whole[..at]) == words { return true }
    }
  }

  false
}

fn with_and_without_role_folders(path: Str) -> List<Text> {
  folded = fold(path)
  (folders, file) = folders_and_file(folded)
  var parts = without_role_folders(folders)
  parts.push(file)
  short = parts.join("/")
  [folded, short]
}

fn without_role_folders(folders: [Str]) -> List<Str> {
  folders.filter(folder => role_of_word(folder) is none)
}

// A lone input.txt has nothing else in its path, so its test is called "test".
fn name_of(folders: [Str], words: [Text]) -> Text {
  var parts = without_role_folders(folders).map(words_of)
  parts.push(copy words)
  name = join_parts(parts)
  if name.is_empty() { "test" } else { name }
}

fn join_parts(parts: [List<Text>]) -> Text {
  parts.filter(words => not words.is_empty()).map(words => words.join("-")).join("/")
}

// A Mac stores Hangul in file names as separate letters, and other systems as whole syllables.
pub fn fold(text: Str) -> Text { unicode.nfc(unicode.lower(text)) }

const separators = ascii_set("._- ")

// The folded names that a file is named after: its own, and each start of it up to a separator.
pub fn stems(file: Str) -> List<Text> {
  var found = List<Text>()
  for at, byte in file.bytes {
    if separators.has(byte) { found.push(fold(file[..at])) }
  }

  found + [fold(file)]
}

// Splits at separators and where digits start or stop, and drops a number's leading zeros.
fn words_of(text: Str) -> List<Text> {
  var words = List<Text>()
  for part in text.split_in(separators) {
    var rest = part
    while not rest.is_empty() {
      is_digits = starts_with_digit(rest)
      (word, after) = unicode.split_prefix_where(rest, c => c.is_digit() == is_digits)
      words.push(if is_digits { without_leading_zeros(word) } else { word })
      rest = after
    }
  }

  words
}

fn without_leading_zeros(digits: Str) -> Str {
  (_, significant) = unicode.split_prefix_where(digits, c => c == '0')
  if significant.is_empty() { "0" } else { significant }
}

pub fn is_number(text: Str) -> Bool {
  not text.is_empty() and text.bytes.all(byte => byte.is_digit())
}

fn starts_with_digit(text: Str) -> Bool { text.get(0) is some(byte) and byte.is_digit() }

// Sorts canonical names as people do: numbers by their value, and before words.
pub fn sort_key(name: Str) -> List<(Bool, Int, Text)> {
  name.split_in(ascii_set("/-")).map(word => {
    if is_number(word) { (false, word.size, Text(word)) } else { (true, 0, Text(word)) }
  })
}
