const habits = [
  ("1.in", "1.out", "1"),
  ("007.IN", "7.ans", "7"),
  ("max.inp", "max.sol", "max"),
  ("1.in.txt", "1.out.txt", "1"),
  ("01", "01.a", "1"),
  ("01.dat", "01.ans", "1"),
  ("input3.txt", "output3.txt", "3"),
  ("input3.in", "output3.out", "3"),
  ("big_2_in.txt", "Big 2 expected.txt", "big-2"),
  ("sum.in.3b", "sum.out.3b", "sum-3-b"),
  ("in/max.txt", "out/max.txt", "max"),
  ("input/input00.txt", "output/output00.txt", "0"),
  ("inputs/5.txt", "outputs/5.txt", "5"),
  ("inp5.dat", "answers/5.dat", "5"),
  ("5.input", "5.answer", "5"),
  ("secret/4/input.txt", "secret/4/output.txt", "secret/4"),
  ("input.txt", "output.txt", "test"),
  ("no_answer.in", "no_answer.out", "no-answer"),
  ("out_of_range.in", "out_of_range.out", "out-of-range"),
  ("입력1.txt", "출력1.txt", "1"),
  ("예제/입력 1.txt", "예제/정답 1.txt", "예제/1"),
]

// Unlike in the others, a name such as testinput.c.txt is code.
const joined_habits = [
  ("예제입력1.txt", "예제정답1.txt", "예제-1"),
  ("TestInput.txt", "testoutput.dat", "test"),
]

test "each naming habit gives an input and its answer one name" {
  for (input, answer, name) in habits[..] + joined_habits {
    expect classify(input) == :test_file(:input, name)
    expect classify(answer) == :test_file(:answer, name)
  }
}

test "a name from a Mac is the same name" {
  expect classify(unicode.nfd("예제/입력1.txt")) == :test_file(:input, "예제/1")
}

const joinable_words = ["input", "OUTPUT", "입력", "출력", "정답"]

test "where nothing else says input or answer, a word's ending does as if it stood alone" {
  start = each("test", "예제", "a_b", "1.x", "big/t", "myinput/t", "in", "정답", "ans")
  end = each("", "1", "01.txt", ".dat", "_big.txt", ".3", " 2b", ".csv", "1.txt~", ".zip.1")
  for word in joinable_words {
    apart = classify("{start}_{word}{end}")
    expect classify("{start}{word}{end}") == apart
    expect classify(unicode.nfd("{start}{word}{end}")) == apart
  }
}

test "whatever its word starts with, an answer is never called an input" (start: Text) {
  letters = start.replace("/", "")
  for word in ["output", "출력", "정답"] {
    // Only a word of its own, such as the `in` of in_xoutput1.txt, can make it one.
    expect classify("{letters}x{word}1.txt") is not :test_file(:input, _)
      or words_of(fold(letters)).any(other => role_of_word(other) == :input)
  }
}

test "where something else says input or answer, a word's ending is only part of the test's name" {
  word = "no{each(joinable_words)}"
  for (input, answer) in [
    ("{word}1.in", "{word}1.out"),
    ("{word}1_in.txt", "{word}1_out.txt"),
    ("in/{word}1.txt", "out/{word}1.txt"),
    ("input_{word}1", "{word}1.a"),
  ] {
    expect classify(input) == :test_file(:input, canonical("{word}1"))
    expect classify(answer) == :test_file(:answer, canonical("{word}1"))
  }
}

test "endings that disagree aren't guessed at, and no other ending counts" {
  expect classify("myinput_myoutput1.txt") == :unknown
  word = each("main", "timeout", "means", "myanswer", "myinputs", "outputx")
  expect classify("{word}1") == :test_file(:input, "{word}-1")
}

test "code and documents stay so, whatever their words end in" {
  expect classify("gen{each(joinable_words)}1.{each("py", "py.txt", "md.dat")}") == :accessory
}

test "code and documents aren't tests" {
  path =
    each("gen.py", "gen.py.txt", "input_gen.cpp", "in/gen.py", "README", "readme.txt", "문제.hwp")
  expect classify(path) == :accessory
}

test "a data file is never passed over, unless it's a known one" {
  expect classify(each("in/2.csv", "output2.json", "2.xml")) == :unknown
  expect classify(each("renumbering.csv", "problem.xml")) == :accessory
}

test "an archive or plain text is never passed over" {
  extension = each(
    "zip",
    "7z",
    "rar",
    "tar",
    "tar.gz",
    "tgz",
    "bz2",
    "xz",
    "zst",
    "alz",
    "egg",
    "txt",
    "dat",
    "tsv",
    "bin",
    "bak",
  )
  expect classify("tests.{extension}") == :unknown
  expect classify("1.in.{extension}") is not :accessory
}

const archives: List<Text> = [
  "zip", "7z", "rar", "tar", "gz", "tgz", "bz2", "xz", "zst", "alz", "egg",
]

// What an editor, an archiver or split adds to the name of a file that it makes from another.
fn endings_of_copies() -> List<Text> {
  var endings: List<Text> = ["~", ".~1~"]
  for archive in archives + archives.map(name => name.upper_ascii()) {
    for volume in ["", ".0", ".001", ".99999999999999999999", ".1~"] {
      endings.push(".{archive}{volume}")
    }
  }

  endings
}

test "in no habit is a backup or an archive of a test's file taken for one, or passed over" {
  for (input, answer, _) in habits {
    for ending in endings_of_copies() {
      expect classify(input + ending) == :unknown and classify(answer + ending) == :unknown
    }
  }
}

test "a backup or an archive of any file is neither taken for a test's nor passed over" (
  name: Text,
) {
  for start in ["", "in/", "output", "1.in", "gen.py"] {
    for ending in endings_of_copies() { expect classify("{start}{name}{ending}") == :unknown }
  }
}

test "a test's name may still have an archive's extension or a ~ in it" {
  word = each(archives + ["~"])
  path = each(
    "{word}.in.1",
    "2.{word}.in",
    "in/{word}.1",
    "in/a_{word}.1",
    "in/a.{word}.1b",
    "in/a.{word}.1.txt",
    "a.{word}.1/input1",
    "{word}/input1",
  )
  expect classify(path) is :test_file(:input, _)
}

test "a name that says neither input nor answer, or both, isn't guessed at" {
  path = each("group.txt", "1.q", "tests.zip", "input.7z", "output_in_range.txt", "in/out1.txt")
  expect classify(path) == :unknown
}

test "an extension outweighs the rest of the name" {
  expect classify("input/1.out") == :test_file(:answer, "1")
  expect classify("output1.in") == :test_file(:input, "1")
}

test canonical {
  "Big_01"   => "big-1"
  "big.1"    => "big-1"
  "sub1/000" => "sub-1/0"
  "1_2"      => "1-2"
  "12"       => "12"
  "a+b"      => "a+b"
}

test "names sort as people count" {
  sorted = ["2", "10", "99999999999999999999", "big-2", "big-10", "sample/1", "secret/1"]
  expect sorted.reversed().sorted_by(name => sort_key(name)) == sorted
}

test "a test's name can be written in a group list as it's shown" (path: Text) {
  if classify("{path}.in") is :test_file(_, name) { expect canonical(name) == name }
}

test "a test whose name ends as code does isn't left out" {
  expect classify(each("in/max.h.txt", "out/max.h.txt")) == :unknown
}

// If only one of its files is left out, the other has no partner, and that stops the problem.
test "in no habit does a word in a test's name get both of its files left out" {
  word = each(accessory_extensions.keys())
  separator = each(".", "_", "-", " ")
  for (input, answer, _) in habits {
    expect not [input, answer].all(path => {
      (stem, some(extension)) = path.cut_last('.') else return false
      classify("{stem}{separator}{word}.{extension}") is :accessory
    })
  }
}
