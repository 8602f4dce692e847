import random

test "habits can be mixed in one folder" {
  expect pair_files(["10.in", "gen.py", "input2.txt", "out/10.txt", "02.ans"]) == Pairing {
    pairs: [
      Pair { name: "2", input: "input2.txt", answer: "02.ans" },
      Pair { name: "10", input: "10.in", answer: "out/10.txt" },
    ],
    left_out: ["gen.py"],
  }
}

test "every file that doesn't fit is reported" {
  expect pair_files([
    "1.in", "2.out", "3.in", "03.in", "3.out", "4.in", "4.out", "5.q",
  ]) fails Refusal {
    reasons: [
      "can't tell whether 5.q is an input or an answer",
      "the input 1.in has no answer",
      "the answer 2.out has no input",
      "test 3 needs one input and one answer, but has the inputs [3.in, 03.in] and the answers [3.out]",
    ],
  }
}

table Habit | before_input: Str | after_input: Str | before_answer: Str | after_answer: Str {
  extension | ""                | ".in"            | ""                 | ".out"
  prefix    | "input"           | ".txt"           | "output"           | ".txt"
  folders   | "in/0"            | ".txt"           | "out/"             | ".txt"
  polygon   | "00"              | ""               | "00"               | ".a"
  korean    | "입력 "           | ".txt"           | "정답_"            | ".txt"
}

test "each input gets its own answer, in any order of files" (habits: List<Habit>, seed: u64) {
  var paths = List<Text>(), pairs = List<Pair>()
  for number, habit in habits {
    input = "{habit.before_input}{number}{habit.after_input}"
    answer = "{habit.before_answer}{number}{habit.after_answer}"
    paths.extend([input, answer])
    pairs.push(Pair { name: "{number}", input, answer })
  }

  var rng = random.new(seed)
  rng.shuffle(edit paths)
  expect pair_files(paths).pairs == pairs

  if paths.pop() is not none { expect pair_files(paths) fails Refusal { .. } }
}

// `word` is the same for the spellings of one name, and `means` says what the folder holds.
table Folder | spelling: Str | word: Str                                   | means: Str {
  short      | "in"          | "in"                                        | "input"
  capitals   | "IN"          | "in"                                        | "input"
  korean     | "입력"        | "입력"                                      | "input"
  from_a_mac | "\u{110b}\u{1175}\u{11b8}\u{1105}\u{1167}\u{11a8}" | "입력" | "input"
  answers    | "out"         | "out"                                       | "answer"
  expected   | "정답"        | "정답"                                      | "answer"
  plain      | "sub1"        | "sub1"                                      | ""
  capital    | "Sub1"        | "sub1"                                      | ""
  padded     | "sub01"       | "sub01"                                     | ""
}

// Only those with a `word` can be part of a test.
table Document | spelling: Str | word: Str {
  page         | "3.html"      | "3.html"
  loud_page    | "3.HTML"      | "3.html"
  padded_page  | "03.html"     | "03.html"
  license      | "License.txt" | "license.txt"
  settings     | "Desktop.ini" | ""
  thumbnails   | "Thumbs.db"   | ""
}

type Folders = List<Folder> where it.size <= 3
data Located { folders: Folders, document: Document }

fn Located.path(self) -> Text {
  @folders.map(folder => "{folder.spelling}/").join("") + @document.spelling
}

fn Located.may_pair_with(self, other: Located) -> Bool {
  if @document.word == "" or @document.word != other.document.word { return false }
  if @folders.size != other.folders.size { return false }

  var differences = List<Text>()
  for at, folder in @folders {
    if folder.word != other.folders[at].word {
      differences.push("{folder.means} {other.folders[at].means}")
    }
  }

  not differences.is_empty() and differences.all(both => both is "input answer" | "answer input")
}

// Either all are left out, or the reasons name just those that may be one half of a test.
fn expect_no_test_left_out(files: [Located]) {
  paths = Set.of(files.map(file => file.path())).keys()
  halves = files.filter(a => files.any(b => a.may_pair_with(b))).map(file => file.path())
  paired = pair_files(paths) catch refusal {
    named = refusal.reasons.flat_map(reason => paths.filter(path => reason.words().has(path)))
    expect named.size == 2 * refusal.reasons.size and Set.of(named) == Set.of(halves)
    return
  }

  expect halves.is_empty() and paired.left_out == paths
}

fn short_paths() -> List<Folders> {
  var all: List<Folders> = [[]]
  for outer in Folder.all {
    all.push([outer])
    for inner in Folder.all { all.push([outer, inner]) }
  }

  all
}

test "no two folders' documents are left out if they may be a test" {
  all = short_paths()
  for first in all {
    for second in all {
      expect_no_test_left_out([
        Located { folders: first, document: :page },
        Located { folders: second, document: :loud_page },
      ])
    }
  }
}

test "among many documents, no two are left out if they may be a test" (
  folders: List<Folders>,
  documents: List<Document>,
) {
  var files = List<Located>()
  for path in folders.first_items(12) {
    for document in documents.first_items(3) { files.push(Located { folders: path, document }) }
  }

  expect_no_test_left_out(files)
}

test "two documents of one name aren't left out of any folders that mean input and answer" {
  input = each("in", "inp", "input", "inputs", "입력")
  answer = each("out", "output", "outputs", "출력", "ans", "answer", "answers", "expected", "정답")
  file = each("1.py", "a.ini", "my_thumbs.db", "readme", "problem.json", "input.tex")
  expect pair_files(["{input}/{file}", "{answer}/{file}"]) fails Refusal { .. }
}

// The paths that start with ! are ignored.
fn pair_words(words: Str) -> Pairing {
  pair_files(
    words.words().map(word => Text(word.trim_prefix("!"))),
    Set.of(words.words().filter_map(word => Text(try word.strip_prefix("!")))),
  )
}

test "ignored files are left out among the code and documents, whatever they look like" {
  expect pair_words("1.ans !1.desc 1.in !1.out !7 !a.out gen.py !input1.bak !sol.py") == Pairing {
    pairs: [Pair { name: "1", input: "1.in", answer: "1.ans" }],
    left_out: ["1.desc", "1.out", "7", "a.out", "gen.py", "input1.bak", "sol.py"],
  }
}

test "a file whose only partner is ignored is reported with it" {
  expect pair_words("!1.in 1.out a.in !a.out 2.in") fails Refusal {
    reasons: [
      "the answer 1.out has no input, since --ignore leaves out 1.in",
      "the input 2.in has no answer",
      "the input a.in has no answer, since --ignore leaves out a.out",
    ],
  }
}

test "two files that may be a test can't both be ignored, and are reported once" {
  (first, second) = each(
    ("2.in", "2.out"),
    ("01", "01.a"),  // The test 1 that's left may have another input.
    ("in/2.txt", "out/2.txt"),
    ("in/2.csv", "out/2.csv"),
  )
  reason = "may be a test, so --ignore can't leave them out: narrow the pattern or move them away"
  expect pair_words("1.in 1.out !{first} !{second}") fails Refusal {
    reasons: ["{first} and {second} {reason}"],
  }
}

test "ignoring two documents that may be a test doesn't let them pass" {
  reason = "may be a test, but are named as code or documents: rename them or move them away"
  expect pair_words("1.in 1.out !in/3.html !out/3.html") fails Refusal {
    reasons: ["in/3.html and out/3.html {reason}"],
  }
}
