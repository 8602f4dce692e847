fn parsed(contents: [u8]) -> GroupList { parse(contents, ["1", "2", "3", "big-1"]) }

const sample = """
  # Kim's tests
  examples: 1
  examples: 2

  group 전체 70: @Small big_*  # the rest
  group small 30 : 1..3
  group spare:
  """

test "a list with every part, from any system" {
  contents = each("", "\u{feff}") + sample.replace("\n", each("\n", "\r\n", "\r"))
  expect parsed(contents) == GroupList {
    examples: Set.of([0, 1]),
    headings: [
      Heading { name: "전체", points: 70 },
      Heading { name: "small", points: 30 },
      Heading { name: "spare", points: none },
    ],
    groups: [
      Group { tests: Set.of([3]), includes: [1] },
      Group { tests: Set.of([0, 1, 2]) },
      Group {},
    ],
  }
}

test "an empty list hides every test" { expect parsed("") == GroupList {} }

test "every wrong name is reported with its line" {
  expect parsed("group a: 4 @b\n\ngroup A: 1\nexamples: @a") fails Refusal {
    reasons: [
      "line 3: the group A is already defined",
      "line 1: there's no test 4",
      "line 1: there's no group b in this list",
      "line 4: there's no test @a",
    ],
  }
}

test "a line that isn't understood is refused" {
  line = each("example: 1", "group a 1", "group: 1", "group a -5: 1", "group a 2.5: 1", "1 2")
  expect parsed(line) fails Refusal.of(
    "line 1: expected `examples: TESTS` or `group NAME POINTS: TESTS`, with whole points"
  )
  expect parsed([0xb0, 0xa1]) fails Refusal.of("it has to be saved as UTF-8")
}
