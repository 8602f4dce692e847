fn select(word: Str) -> List<Size> {
  test_names: List<Text> = ["1", "2", "10", "big", "big-1", "big-2", "bigger-1", "big/1", "예제/1"]
  var pairs = test_names.map(name => Pair { name, input: "{name}.in", answer: "{name}.out" })
  pairs[1] = Pair { name: "2", input: "input2.txt", answer: "output2.txt" }
  Catalog.of_pairs(pairs).select(word)
}

// Returns the input files of the tests that the word stands for.
fn select_among(paths: Str, word: Str) -> List<Text> {
  pairs = pairing.pair_files(paths.words().map(path => Text(path))).pairs
  Catalog.of_pairs(pairs).select(word).map(at => pairs[at].input)
}

test select {
  "02"         => [1]
  "input2.txt" => [1]
  "BIG"        => [3]
  "01..02"     => [0, 1]
  "big_1..2"   => [4, 5]
  "big_*"      => [4, 5]
  "big/*"      => [7]
  "예제/*"     => [8]
  "*"          => [0, 1, 2, 3, 4, 5, 6, 7, 8]
}

test "a word that finds nothing, or has a gap, is refused" {
  expect select("3") fails Refusal.of("there's no test 3")
  expect select("1..10") fails Refusal.of("there's no test 3")
  expect select("1..18446744073709551615") fails Refusal.of("there's no test 3")
  expect select("small/*") fails Refusal.of("no test matches small/*")
  expect select("0*") fails Refusal.of("the * in 0* has to follow /, _, - or .")
  expect select(each("2..1", "..2", "1..", "1..x", "1..99999999999999999999")) fails Refusal { .. }
}

test "only a lone * means every test" {
  expect select(each("_*", "/*", "./*", ".*", "**")) fails Refusal { .. }
}

test "a * in a folder never matches a test outside it" {
  word = each("big/_*", "big/.*", "big/-_*")
  expect select(word) fails Refusal.of("the * in {word} has to follow a word or a folder")
}

test "a test goes by either of its files, however that's spelled" {
  word = each("input/input01.txt", "input01.txt", "OUTPUT_1.txt", "output1", "input1..1")
  expect select_among("input/input01.txt output/output01.txt 2.in 2.out", word)
    == ["input/input01.txt"]
  expect select_among("in/max.txt out/max.txt", each("max.txt", "out/max.txt")) == ["in/max.txt"]
}

test "a name that only looks like a test's file doesn't choose that test" {
  word = each("big_input", "big.ans", "out/big.txt", "input", "1.txt")
  expect select_among("big.in big.out test.in test.out 1.in 1.out", word) fails Refusal.of(
    "there's no test {word}"
  )
}

test "a word that could mean two tests chooses neither" {
  paths = "all.in all.out all_in.in all_in.out"
  word = each("all.in", "all_in")
  expect select_among(paths, word) fails Refusal.of(
    "{word} could mean the test all or all-in, so use another of its names"
  )
  expect select_among(paths, "all") == ["all.in"]
  expect select_among(paths, "all_in.in") == ["all_in.in"]
}

test "a folder's * has the test that's named after the folder" {
  paths = "sub1/input.txt sub1/output.txt sub1/input2.txt sub1/output2.txt"
  expect select_among(paths, "sub1/*") == ["sub1/input.txt", "sub1/input2.txt"]
}

test "a * that stands for one test's extensions doesn't choose another test" {
  paths = "sample.in sample.out sample_big.in sample_big.out"
  expect select_among(paths, "sample.*") fails Refusal.of(
    "sample.* fits the file sample.in but not its test's name, so name the tests in another way"
  )
}

test "a * that fits a test's file in another spelling doesn't choose another test" {
  paths = "in/01.txt out/01.txt in/01_big.txt out/01_big.txt"
  expect select_among(paths, each("1.*", "./01.*", "IN/01.*")) fails Refusal { .. }
  expect select_among(paths, "1_*") == ["in/01_big.txt"]
}

// Tests whose names start alike, and what's around a name in the paths of its files.
const stems: List<Text> = ["n", "n1", "n_b", "n.d", "nb", "n/1", "n/b/2", "n/b", "3", "3_x"]

table Habit  | before_input: Str | after_input: Str | before_answer: Str | after_answer: Str {
  extension  | ""                | ".in"            | ""                 | ".out"
  suffix     | ""                | "_in.txt"        | ""                 | "_out.txt"
  prefix     | "input_"          | ".txt"           | "output_"          | ".txt"
  folders    | "in/"             | ".dat"           | "out/"             | ".dat"
  own_folder | ""                | "/input.txt"     | ""                 | "/output.txt"
}

test "a * takes every test whose file it fits, and a folder's takes no other" (
  habits: [Habit?; 10],
) {
  var paths = List<Text>()
  for at, stem in stems {
    habit = habits[at] else continue
    if habit is :prefix and stem.has('/') { continue }  // input_n/ isn't a folder of inputs.
    paths.push("{habit.before_input}{stem}{habit.after_input}")
    paths.push("{habit.before_answer}{stem}{habit.after_answer}")
  }

  pairs = pairing.pair_files(paths).pairs
  catalog = Catalog.of_pairs(pairs)
  for path in paths {
    for end in 1..path.size {
      prefix = path[..end]
      fitting =
        pairs.filter(pair => pair.input.starts_with(prefix) or pair.answer.starts_with(prefix))
      chosen = catalog.select("{prefix}*").map(at => pairs[at]) catch _ {
        expect not prefix.ends_with("/")
        continue
      }

      expect fitting.all(pair => chosen.has(pair))
      if prefix.ends_with("/") {
        expect chosen.all(pair => fitting.has(pair) or pair.input.starts_with("in/{prefix}"))
      }
    }
  }
}

test "a word that's meant to leave a test out doesn't choose it" {
  expect select("-2") fails Refusal.of(
    "-2 can't start or end with -: a range is written 1..5, and no word leaves tests out"
  )
}

test "a folder's name and a slash don't choose the test of that name" {
  expect select("big/") fails Refusal.of("big/ can't end with /: a folder's tests are big/*")
}

// A . or a _ there only separates words, and a / in front is the problem's folder.
test "no mark at either end of a word is passed over, if it could mean something" {
  mark = "{Char(u8(each(33..127)))}"
  word = each("2", "big", "input2.txt", "big/1", "1..2", "big_*")
  if mark.bytes.any(byte => byte.is_letter() or byte.is_digit()) or mark is "." | "_" { return }
  if mark != "/" { expect select("{mark}{word}") fails Refusal { .. } }
  expect select("{word}{mark}") fails Refusal { .. }
}
