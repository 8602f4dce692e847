// Makes sense of a problem's folder as a merge saved it. It reads and writes nothing.
import unicode
import ./coverage { Group }
import ./group_list { Heading }
import ./names
import ./pairing { Pair }
import ./refusal { Refusal }
import ./renumbering
import ./selectors { Catalog }
import ./sheet

// As in 01 and merged/sum/01.in.
pub data Test { number: Text, input: Text }

// A row of the table: an old input's path, with its Hangul composed, and the test that it became.
pub data Origin { input: Text, position: Size }

// The tests are in the order of their numbers. The origins and the groups refer to them by
// position.
pub data Problem {
  name: Text,
  tests: List<Test>,
  origins: List<Origin>,
  headings: List<Heading> = [],
  groups: List<Group> = [],
}
  where headings.size == groups.size,
    every origin in origins { origin.position < tests.size },
    every group in groups {
      every included in group.includes { included < groups.size }
    },
    every group in groups {
      every position in group.tests { position < tests.size }
    }

// `folder` is spelled as a later merge's table would spell it, and `paths` are its files.
pub fn parse(name: Str, folder: Str, paths: [Text], table: [u8], list: [u8]) -> Problem {
  test_files = paths.filter(path => names.classify(path) is :test_file(_, _))
  pairs = pairing.pair_files(test_files).pairs catch refusal { fail refusal.about(folder) }
  tests = numbered_tests(folder, pairs) catch refusal { fail refusal.about(folder) }
  origins = parse_table(table, pairs) catch refusal {
    fail refusal.about("{folder}/{renumbering.file_name}")
  }

  parsed = group_list.parse(list, Catalog.of_pairs(pairs)) catch Refusal(refusal) {
    fail refusal.about("{folder}/{group_list.file_name}")
  }

  Problem { name, tests, origins, headings: parsed.headings, groups: parsed.groups }
}

fn numbered_tests(folder: Str, pairs: [Pair]) -> List<Test> {
  if pairs.is_empty() { fail Refusal.of("there are no tests") }
  pairs.map(pair => {
    number = pair.input.trim_suffix(".in")
    if not names.is_number(number) or number == pair.input {
      fail Refusal.of("{pair.input} isn't named as a merged test is")
    }

    Test { number, input: "{folder}/{pair.input}" }
  })
}

// If the table and the files have different numbers, one was changed without the other, and a row
// may lead to the wrong test.
fn parse_table(contents: [u8], pairs: [Pair]) -> List<Origin> {
  positions = Map.of_pairs(List.filled_by(pairs.size, at => (pairs[at].name, Size(at))))
  var origins = List<Origin>()
  _ = sheet.each_row(contents, renumbering.columns, (line, cells) => {
    (input, number, visibility) = (cells[0], cells[2], cells[3])
    if input.is_empty() or not names.is_number(number) or visibility is not "public" | "hidden" {
      fail sheet.fault(line, "expected an input, an answer, a number, and public or hidden")
    }

    position = positions.get(names.canonical(number))
      else fail sheet.fault(line, "the test {number} has no files")
    origins.push(Origin { input: unicode.nfc(input), position })
  })

  listed = Set.of(origins.map(origin => origin.position))
  for at, pair in pairs {
    if not listed.has(at) { fail Refusal.of("no row leads to {pair.input}") }
  }

  origins
}
