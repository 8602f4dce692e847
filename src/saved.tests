const header = "old_input,old_answer,new_test,visibility\n"
const two_rows = "a.in,a.out,01,public\nb.in,b.out,02,hidden\n"
const two_tests = "01.in 01.out 02.in 02.out"

fn parsed(files: Str = two_tests, rows: Str = two_rows, list: Str = "") -> Problem {
  parse("sum", "m/sum", files.words().map(file => Text(file)), "{header}{rows}", list)
}

test "a folder has its tests, their origins and its groups" {
  rows = two_rows + unicode.nfd("\"합,1.in\",c.out,01,public\n")
  expect parsed(rows: rows, list: "examples: 01\ngroup all 5: 01..02\n") == Problem {
    name: "sum",
    tests: [
      Test { number: "01", input: "m/sum/01.in" },
      Test { number: "02", input: "m/sum/02.in" },
    ],
    origins: [
      Origin { input: "a.in", position: 0 },
      Origin { input: "b.in", position: 1 },
      Origin { input: "합,1.in", position: 0 },
    ],
    headings: [Heading { name: "all", points: 5 }],
    groups: [Group { tests: Set.of([0, 1]) }],
  }
}

test "files that are no test's are ignored" {
  expect parsed("{two_tests} groups.txt renumbering.csv notes.txt gen.py 01.in.bak") == parsed()
}

test "numbers go by their value, and may have gaps" {
  problem = parsed("100.in 100.out 09.in 09.out", "a.in,a.out,100,hidden\nb.in,b.out,9,hidden\n")
  expect problem.tests.map(test => test.number) == ["09", "100"]
  expect problem.origins.map(origin => origin.position) == [1, 0]
}

test "the files have to be the table's tests" {
  (files, reason) = each(
    ("01.in 01.out", "m/sum/renumbering.csv: line 3: the test 02 has no files"),
    ("01.in 01.out 03.in 03.out", "m/sum/renumbering.csv: line 3: the test 02 has no files"),
    ("{two_tests} 03.in 03.out"[..], "m/sum/renumbering.csv: no row leads to 03.in"),
    ("01.in 01.out 02.in", "m/sum: the input 02.in has no answer"),
    ("{two_tests} 03.out"[..], "m/sum: the answer 03.out has no input"),
    ("{two_tests} big.in big.out"[..], "m/sum: big.in isn't named as a merged test is"),
    ("01.in 01.out 02 02.a", "m/sum: 02 isn't named as a merged test is"),
    ("", "m/sum: there are no tests"),
  )
  expect parsed(files) fails Refusal.of(reason)
}

test "a faulty row of the table is refused" {
  row = each(",c.out,01,hidden", "c.in,c.out,,hidden", "c.in,c.out,-1,hidden", "c.in,c.out,01,hid")
  expect parsed(rows: two_rows + row) fails Refusal.of(
    "m/sum/renumbering.csv: line 4: expected an input, an answer, a number, and public or hidden"
  )
  expect parsed(rows: two_rows + "c.in,c.out,01") fails Refusal.of(
    "m/sum/renumbering.csv: line 4: expected 4 cells, but found 3"
  )
}

test "a table without its header is refused" {
  expect parse("sum", "m/sum", ["01.in", "01.out"], each("", two_rows), "") fails Refusal.of(
    "m/sum/renumbering.csv: line 1: the header has to start with {header.trim()}"
  )
}

test "a faulty group list is refused" {
  expect parsed(list: "group all 100: 01..03") fails Refusal.of(
    "m/sum/groups.txt: line 1: there's no test 3"
  )
}
