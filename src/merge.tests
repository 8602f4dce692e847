import unicode
import ./fingerprint
import ./selectors { Catalog }

// The tests are named 1, 2 and so on, and each is written as INPUT=ANSWER.
fn author(folder: Str, cases: Str, groups_text: Str) -> Contribution {
  words = cases.words().list()
  list = group_list.parse(groups_text, Catalog(List.filled_by(words.size, at => "{at + 1}")))
  tests = List.filled_by(words.size, at => {
    (input, answer) = words[at].cut('=')
    SourceTest {
      input: SourceFile { source: 0, path: "", shown: "{folder}/{at + 1}.in" },
      answer: SourceFile { source: 0, path: "", shown: "{folder}/{at + 1}.out" },
      contents: OldTest {
        input: fingerprint.of(input),
        answer: fingerprint.of(answer else ""),
        is_public: list.examples.has(at),
      },
    }
  })

  Contribution { folder, tests, headings: list.headings, groups: list.groups }
}

fn Merged.list_text(self) -> Text { group_list.render(@list, @numbering.tests.size) }

test "groups of one name are joined, whatever their order and case" {
  merged = merge([
    author("kim", "a=1 b=2 c=3", "examples: 1\ngroup Small: 1 2\ngroup large 70: @small 3"),
    author("lee", "d=4 b=2 e=5", "group large 70: @small 1\ngroup small 30: 2 3"),
  ])
  expect merged.numbering.new_positions == [0, 1, 2, 3, 1, 4]
  expect merged.list_text()
    == "examples: 01\ngroup Small 30: 01..02 05\ngroup large 70: @Small 03..04\n"
  expect merged.notes.is_empty()
}

test "what an author might not expect is noted" {
  merged = merge([
    author("kim", "a=1 b=2", "examples: 1\ngroup small: 1\ngroup large: @small 2"),
    author("lee", "c=3 a=1 d=4", "group small: 1"),
  ])
  expect merged.list_text() == "examples:\ngroup small: 01 03\ngroup large: 01..02\n"
  expect merged.notes == [
    "kim/1.in is no longer an example, since lee/2.in is the same and is hidden",
    "large now lists the tests that it had from small, since @small would add others",
    "lee/3.in is hidden and in no group",
  ]
}

test "an example needs no group" {
  expect merge([author("kim", "a=1 b=2", "examples: 1\ngroup all: 2")]).notes.is_empty()
}

test "a Korean group name from a Mac is the same group" {
  merged = merge([
    author("kim", "a=1", "group 작은: 1"),
    author("lee", "b=2", "group {unicode.nfd("작은")}: 1"),
  ])
  expect merged.list_text() == "examples:\ngroup 작은: 01..02\n"
}

test "a contradiction names every file in it" {
  expect merge([author("kim", "a=1 a=1", ""), author("lee", "b=1 a=2", "")]) fails Refusal.of(
    "the input kim/1.in = kim/2.in = lee/2.in has different answers: kim/1.out = kim/2.out against lee/2.out"
  )
}

test "authors have to agree on a group's points" {
  expect merge([
    author("kim", "a=1", "group small: 1"),
    author("lee", "b=1", "group small 30: 1"),
    author("park", "c=1", "group small 40: 1"),
  ]) fails Refusal.of("the group small is worth 30 in lee, but 40 in park")
}

test "a total that nobody chose is exact, however large" {
  most = "18446744073709551615"
  merged = merge([
    author("kim", "a=1", "group a {most}: 1\ngroup b {most}: 1"),
    author("lee", "b=1", "group c 1: 1"),
  ])
  expect merged.notes
    == ["the groups are worth 36893488147419103231 points in all, and no author has them all"]
}

test "a total isn't noted if one author has each group that's worth anything" {
  (kim, lee) = each(
    ("group a: 1", "group b 0: 1"),
    ("group a 100: 1", "group b: 1\ngroup c 0: 1"),
    ("group a 30: 1\ngroup 큰 70: 1", "group A: 1"),
    ("group 큰 70: 1", "group a 30: 1\ngroup {unicode.nfd("큰")}:"),
  )
  expect merge([author("kim", "a=1", kim), author("lee", "a=1", lee)]).notes.is_empty()
}

test "a problem needs a test" {
  expect merge([author("kim", "", "")]) fails Refusal.of("there are no tests")
}
