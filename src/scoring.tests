import ./group_list
import ./saved { Test }
import ./selectors { Catalog }

// Scores a problem of three tests. Each of `verdicts` is a word, and - is none.
fn scored(groups: Str, verdicts: Str) -> Text {
  list = group_list.parse(groups, Catalog(["1", "2", "3"]))
  problem = Problem {
    name: "sum",
    tests: group_list.numbered_names(3).map(number => Test { number, input: "" }),
    origins: [],
    headings: list.headings,
    groups: list.groups,
  }

  kept = verdicts.words().map(verdict => {
    if verdict == "-" { none } else { Row { line: 1, input: "", verdict } }
  })

  score(prizes_of(problem), kept).row("7", problem)[2..].join(",")
}

test "a group scores when all its tests are passed, and is possible until one is failed" {
  (verdicts, expected) = each(
    ("AC AC AC", "100,100,"),
    ("AC - -", "30,100,02 03"),
    ("AC - WA", "30,30,"),
    ("- TLE -", "0,30,01"),
    ("ac AC AC", "0,0,"),
  )
  expect scored("group small 30: 1\ngroup all 70: @small 2 3", verdicts) == expected
}

test "a group that's worth nothing only counts as part of another" {
  groups = "group a 0: 1\ngroup b: 2\ngroup c 0: 3\ngroup d 10: @a @b\ngroup empty 5:"
  expect scored(groups, "- - -") == "0,10,01 02"
  expect scored(groups, "AC AC WA") == "10,10,"
  expect scored(groups, "WA - -") == "0,0,"
}

test "a problem with no group that counts is one group worth 100" {
  groups = each("", "group a 0: 1", "group a: 1", "group a 5: @b\ngroup b 5: @a")
  expect scored(groups, "AC AC AC") == "100,100,"
  expect scored(groups, "AC AC -") == "0,100,03"
  expect scored(groups, "AC - WA") == "0,0,"
}

test "totals are exact past 64 bits" {
  groups = "group a 18446744073709551615: 1\ngroup b 18446744073709551615: 1\ngroup c 1: 2"
  expect scored(groups, "AC - -") == "36893488147419103230,36893488147419103231,02"
}
