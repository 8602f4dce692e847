// Lists the files of a problem's merged folder.
import csv
import system
import ./fingerprint { Fingerprint }
import ./group_list
import ./merge { Merged, SourceFile, SourceTest }
import ./renumbering

// A copy carries the fingerprint by which the merge was decided.
pub type Contents = copied(SourceFile, Fingerprint) | written(List<u8>)

pub data OutputFile { name: Text, contents: Contents }

pub fn files_of(merged: Merged) -> List<OutputFile> {
  spec count = merged.numbering.tests.size
  spec numbers = group_list.numbered_names(count)
  claim result.size == 2 * count + 2 and result.all_distinct(file => file.name)

  // NN.in and NN.out are copies of one old test's input and answer.
  claim every at, new_test in merged.numbering.tests {
    are_files_of(result[2 * at], result[2 * at + 1], numbers[at], merged.olds[new_test.origin])
  }

  claim result[2 * count].name == "groups.txt"
    and result[2 * count].contents is :written(list)
    and list == group_list.render(merged.list, count).bytes

  // The table is `table_rows`, as CSV.
  claim result[2 * count + 1].name == "renumbering.csv"
    and result[2 * count + 1].contents is :written(bytes)
    and bytes == system.raw_name_bytes(as_csv(table_rows(merged, numbers)))

  test_names = group_list.numbered_names(merged.numbering.tests.size)
  list = group_list.render(merged.list, test_names.size)

  // The paths keep their exact bytes, even if they aren't UTF-8.
  table_bytes = system.raw_name_bytes(as_csv(table_rows(merged, test_names)))
  files = test_files(merged, test_names) + [
    OutputFile { name: group_list.file_name, contents: :written(list.into_bytes()) },
    OutputFile { name: renumbering.file_name, contents: :written(table_bytes) },
  ]

  proof names_differ(files, test_names)
  files
}

spec fn are_files_of(
  input: OutputFile,
  answer: OutputFile,
  number: Str,
  source: SourceTest,
) -> Bool {
  input.name == number + ".in"
    and input.contents == :copied(source.input, source.contents.input)
    and answer.name == number + ".out"
    and answer.contents == :copied(source.answer, source.contents.answer)
}

fn test_files(merged: Merged, test_names: [Text]) -> List<OutputFile> {
  proved require test_names.size == merged.numbering.tests.size
  claim result.size == 2 * test_names.size
  claim every at, new_test in merged.numbering.tests {
    are_files_of(result[2 * at], result[2 * at + 1], test_names[at], merged.olds[new_test.origin])
  }

  var files = List<OutputFile>()
  for at, new_test in merged.numbering.tests {
    invariant files.size == 2 * at
    invariant every k in 0..at {
      are_files_of(
        files[2 * k],
        files[2 * k + 1],
        test_names[k],
        merged.olds[merged.numbering.tests[k].origin],
      )
    }

    origin = merged.olds[new_test.origin]
    name = test_names[at]
    files.push(OutputFile {
      name: "{name}.in",
      contents: :copied(origin.input, origin.contents.input),
    })

    files.push(OutputFile {
      name: "{name}.out",
      contents: :copied(origin.answer, origin.contents.answer),
    })
  }

  files
}

// Each path starts with the operator's name for its source, so an author can't make a cell start as
// a formula does.
fn table_rows(merged: Merged, test_names: [Text]) -> List<List<Text>> {
  proved require test_names.size == merged.numbering.tests.size

  // Each old test has a row, with the number of the new test that has its input and its answer.
  claim result.size == merged.olds.size
  claim every at, old_test in merged.olds {
    position = merged.numbering.new_positions[at]
    result[at] is [input, answer, number, visibility]
      and input == old_test.input.shown
      and answer == old_test.answer.shown
      and number == test_names[position]
      and visibility == if merged.list.examples.has(position) { "public" } else { "hidden" }
  }

  List.filled_by(merged.olds.size, at => {
    old_test = merged.olds[at]
    position = merged.numbering.new_positions[at]
    visibility = if merged.list.examples.has(position) { "public" } else { "hidden" }
    row: List<Text> = [
      old_test.input.shown,
      old_test.answer.shown,
      test_names[position],
      visibility,
    ]
    row
  })
}

const header = renumbering.columns.join(",") + "\n"

fn as_csv(rows: [List<Text>]) -> Text {
  claim result
    == "old_input,old_answer,new_test,visibility\n"
      + rows.flat_map(row => csv.format_row(row, row.size, ',') + "\n")

  var text = header
  for row in rows { csv.add_exact_row(edit text, row, ',', :lf) }
  text
}

// No file of the folder takes the place of another.
proof fn names_differ(files: [OutputFile], numbers: [Text]) {
  require files.size == 2 * numbers.size + 2
  require every at, number in numbers { parsed_int(number) == at + 1 }
  require every at, number in numbers {
    files[2 * at].name == number + ".in" and files[2 * at + 1].name == number + ".out"
  }

  require files[2 * numbers.size].name == "groups.txt"
  require files[2 * numbers.size + 1].name == "renumbering.csv"
  claim files.all_distinct(file => file.name)
}
