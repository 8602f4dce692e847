import random

test "habits can be mixed in one folder" {
  expect pair_files(["10.in", "gen.py", "input2.txt", "out/10.txt", "02.ans"]) == Pairing {
    pairs: [
      Pair { name: "2", input: "input2.txt", answer: "02.ans" },
      Pair { name: "10", input: "10.in", answer: "out/10.txt" },
    ],
    accessories: ["gen.py"],
  }
}

test "every file that doesn't fit is reported" {
  expect pair_files([
    "1.in", "2.out", "3.in", "03.in", "3.out", "4.in", "4.out", "5.q",
  ]) fails Refusal {
    reasons: [
      "can't tell whether 5.q is an input or an answer",
      "the input 1.in has no answer",
      "the answer 2.out has no input",
      "test 3 needs one input and one answer, but has the inputs [3.in, 03.in] and the answers [3.out]",
    ],
  }
}

table Habit | before_input: Str | after_input: Str | before_answer: Str | after_answer: Str {
  extension | ""                | ".in"            | ""                 | ".out"
  prefix    | "input"           | ".txt"           | "output"           | ".txt"
  folders   | "in/0"            | ".txt"           | "out/"             | ".txt"
  polygon   | "00"              | ""               | "00"               | ".a"
  korean    | "입력 "           | ".txt"           | "정답_"            | ".txt"
}

test "each input gets its own answer, in any order of files" (habits: List<Habit>, seed: u64) {
  var paths = List<Text>(), pairs = List<Pair>()
  for number, habit in habits {
    input = "{habit.before_input}{number}{habit.after_input}"
    answer = "{habit.before_answer}{number}{habit.after_answer}"
    paths.extend([input, answer])
    pairs.push(Pair { name: "{number}", input, answer })
  }

  var rng = random.new(seed)
  rng.shuffle(edit paths)
  expect pair_files(paths).pairs == pairs

  if paths.pop() is not none { expect pair_files(paths) fails Refusal { .. } }
}
