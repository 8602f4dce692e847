import system
import ./refusal { Refusal }

const sample = """
  submission,test,verdict,note,note
  20,a.in,AC,"two
  lines",

  "kim, 1",b.in,,,
  20,c.in,WA,"a ""b"" c", d
  """

test "rows are gathered by submission, from any system" {
  ending = each("\n", "\r\n")
  text = each("", "\u{feff}") + sample.replace("\n", ending) + each("", ending)
  read = parse(text)
  expect read.header == ["submission", "test", "verdict", "note", "note"]
  expect read.by_submission.keys() == ["20", "kim, 1"]
  expect read.by_submission["20"] == [
    Row { line: 2, input: "a.in", verdict: "AC", further: ["two{ending}lines", ""] },
    Row { line: 6, input: "c.in", verdict: "WA", further: [`a "b" c`, " d"] },
  ]

  expect read.by_submission["kim, 1"]
    == [Row { line: 5, input: "b.in", verdict: "", further: ["", ""] }]
}

test "only a path's Hangul is composed" {
  apart = unicode.nfd("합")
  expect parse("submission,test,verdict\n{apart},{apart},{apart}").by_submission[apart]
    == [Row { line: 2, input: "합", verdict: apart }]
}

test "a path that isn't UTF-8 keeps its bytes" {
  cp949: List<u8> = [0xbf, 0xb9, 0xc1, 0xa6]
  read = parse(concat(["submission,test,verdict\n1,", cp949, ",AC\n"]))
  expect system.raw_name_bytes(read.by_submission["1"][0].input) == cp949
}

test "a wrong header is refused" {
  header = each("", "submission,test", "submission,test,verdicts", "Submission,test,verdict")
  expect parse(header) fails Refusal.of(
    "line 1: the header has to start with submission,test,verdict"
  )
}

test "a bad row is refused with its line" {
  (row, reason) = each(
    (",a.in,AC", "the row has no submission"),
    (",,", "the row has no submission"),
    ("1,a.in", "expected 3 cells, but found 2"),
    ("1,a.in,AC,", "expected 3 cells, but found 4"),
    ("1,\"a.in,AC", "a quote isn't closed"),
  )
  expect parse("submission,test,verdict\n\n1,a.in,AC\n{row}\n2,a.in,AC\n") fails Refusal.of(
    "line 4: {reason}"
  )
}
