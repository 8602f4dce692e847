fn parsed(contents: [u8]) -> GroupList { parse(contents, Catalog(["1", "2", "3", "big-1"])) }

const sample = """
  # Kim's tests
  examples: 1
  examples: 2

  group 전체 70: @Small big_*  # the rest
  group small 30 : 1..3
  group spare:
  """

test "a list with every part, from any system" {
  contents = each("", "\u{feff}") + sample.replace("\n", each("\n", "\r\n", "\r"))
  expect parsed(contents) == GroupList {
    examples: Set.of([0, 1]),
    headings: [
      Heading { name: "전체", points: 70 },
      Heading { name: "small", points: 30 },
      Heading { name: "spare", points: none },
    ],
    groups: [
      Group { tests: Set.of([3]), includes: [1] },
      Group { tests: Set.of([0, 1, 2]) },
      Group {},
    ],
  }
}

test "an empty list hides every test" { expect parsed("") == GroupList {} }

test "every wrong name is reported with its line" {
  expect parsed("group a: 4 @b\n\ngroup A: 1\nexamples: @a") fails Refusal {
    reasons: [
      "line 3: the group A is already defined",
      "line 1: there's no test 4",
      "line 1: there's no group b in this list",
      "line 4: there's no test @a",
    ],
  }
}

test "a line that isn't understood is refused" {
  line = each("example: 1", "group a 1", "group: 1", "group a -5: 1", "group a 2.5: 1", "1 2")
  expect parsed(line) fails Refusal.of(
    "line 1: expected `examples: TESTS` or `group NAME POINTS: TESTS`, with whole points"
  )
  expect parsed([0xb0, 0xa1]) fails Refusal.of("it has to be saved as UTF-8")
}

test "a list is written with ranges" {
  list = GroupList {
    examples: Set.of([1, 0]),
    headings: [Heading { name: "작은", points: 30 }, Heading { name: "Rest", points: none }],
    groups: [Group { tests: Set.of([9, 0, 1, 2, 4]) }, Group { includes: [0] }],
  }

  expect render(list, 10) == "examples: 01..02\ngroup 작은 30: 01..03 05 10\ngroup Rest: @작은\n"
}

test "the numbers grow wider at the hundredth test" {
  expect numbered_names(99)[0] == "01" and numbered_names(100)[0] == "001"
}

// `render` reads its own text back, so these fail by its panic.
test "any choice of tests can be written" (examples: List<u8>, members: List<u8>, points: u64?) {
  list = GroupList {
    examples: Set.of(examples.map(at => Size(at))),
    headings: [Heading { name: "a", points }],
    groups: [Group { tests: Set.of(members.map(at => Size(at))) }],
  }

  expect render(list, 256).lines().size == 2
}

test "any name that an author may give a group can be written" (name: Text) {
  list = parse("group {name} 1: @{name}", Catalog([])) catch _ { return }
  expect parse(render(list, 0), Catalog([])) == list
}
