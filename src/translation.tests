import ./saved { Origin, Test }

// A problem of two tests.
fn problem(name: Str, origins: [(Str, Int)]) -> Problem {
  Problem {
    name,
    tests: [Test { number: "01", input: "01.in" }, Test { number: "02", input: "02.in" }],
    origins: origins.map(((input, position)) => Origin { input, position }),
  }
}

fn rows_of(cells: [(Str, Str)]) -> List<Row> {
  List.filled_by(cells.size, at => Row { line: at, input: cells[at].0, verdict: cells[at].1 })
}

fn translated(rows: [Row]) -> Translated {
  Translator([
    problem("max", [("m", 0), ("shared", 1)]),
    problem("sum", [
      ("a", 0),
      ("b", 1),
      ("c", 1),
      ("b", 1),
      ("shared", 1),
      ("both", 0),
      ("both", 1),
    ]),
  ]).translate(rows)
}

test "each row moves to its new test, and the other tests have none" {
  rows = rows_of([("b", "WA"), ("a", "AC")])
  expect translated(rows) == Translated { problem: 1, kept: [rows[1], rows[0]] }
  expect translated(rows[..1]) == Translated { problem: 1, kept: [none, rows[0]] }
  expect translated(rows_of([("m", "")])) == Translated { problem: 0, kept: [none, none] }
}

test "of the rows that agree, the first with a verdict is kept" {
  rows = rows_of([("b", ""), ("c", "AC"), ("b", "AC"), ("c", "")])
  expect translated(rows).kept == [none, rows[1]]
}

test "verdicts that differ leave none, whatever comes after" {
  rows =
    rows_of([("b", "AC"), (each("b", "c"), each("WA", "ac", "AC ")), ("b", each("AC", "WA", ""))])
  expect translated(rows).kept == [none, none]
}

test "the first bad row leaves the submission out, even if it has no verdict" {
  (input, reason) = each(
    ("A", Reason.no_test),
    ("", Reason.no_test),
    ("both", Reason.several_tests),
    ("shared", Reason.several_tests),
    ("m", Reason.other_problem),
  )
  rows = rows_of([("a", "AC"), (input, each("AC", "")), ("gone", "AC")])
  left_out = LeftOut { row: rows[1], reason }
  expect translated(rows) fails left_out
}
