// Saves merged problems. Nothing else in the program changes the disk.
import error
import file_trees
import io
import system
import ./layout { OutputFile }
import ./refusal { Refusal }
import ./sources { Source }

// Saves the problem's folder whole or not at all, and never over anything. Only its owner may read
// it, since it has hidden tests.
pub fn save(out: io.Folder, problem: Str, files: [OutputFile], authors: [Source]) {
  options = system.TreeOptions {
    max_total_bytes: Size.largest(),
    max_entries: Size.largest(),
    mode: 0o600,
  }

  file_trees.save_tree_in_with(out, problem, options, tree => {
    for file in files {
      tree.add_file(file.name, add => match file.contents {
        :copied(from, expected) => sources.read_again(authors, from, expected, add)
        :written(bytes) => add(bytes)
      })
    }
  }) catch e {
    fail match e {
      Refusal(refusal) => refusal
      io.Error(failure) => Refusal.of(failure.unquoted())
      error.Error(failure) => Refusal.of("can't save {out.name_of(problem)}: {failure}")
    }
  }
}
