// Lists the files of a problem's merged folder.
import csv
import system
import ./fingerprint { Fingerprint }
import ./group_list
import ./merge { Merged, SourceFile }

// A copy carries the fingerprint by which the merge was decided.
pub type Contents = copied(SourceFile, Fingerprint) | written(List<u8>)

pub data OutputFile { name: Text, contents: Contents }

pub fn files_of(merged: Merged) -> List<OutputFile> {
  test_names = group_list.numbered_names(merged.numbering.tests.size)
  list = group_list.render(merged.list, test_names.size)
  test_files(merged, test_names) + [
    OutputFile { name: group_list.file_name, contents: :written(list.into_bytes()) },
    OutputFile {
      name: "renumbering.csv",
      contents: :written(renumbering_table(merged, test_names)),
    },
  ]
}

fn test_files(merged: Merged, test_names: [Text]) -> List<OutputFile> {
  var files = List<OutputFile>()
  for at, new_test in merged.numbering.tests {
    origin = merged.olds[new_test.origin]
    name = test_names[at]
    files.push(OutputFile {
      name: "{name}.in",
      contents: :copied(origin.input, origin.contents.input),
    })

    files.push(OutputFile {
      name: "{name}.out",
      contents: :copied(origin.answer, origin.contents.answer),
    })
  }

  files
}

// The paths keep their exact bytes, even if they aren't UTF-8. Each starts with the operator's name
// for its source, so an author can't make a cell start as a formula does.
fn renumbering_table(merged: Merged, test_names: [Text]) -> List<u8> {
  var text = "old_input,old_answer,new_test,visibility\n"
  for at, old_test in merged.olds {
    position = merged.numbering.new_positions[at]
    visibility = if merged.list.examples.has(position) { "public" } else { "hidden" }
    row: List<Text> = [
      old_test.input.shown,
      old_test.answer.shown,
      test_names[position],
      visibility,
    ]
    csv.add_exact_row(edit text, row, ',', :lf)
  }

  system.raw_name_bytes(text)
}
