// Saves merged problems. Nothing else in the program changes the disk.
import cores
import error
import file_trees
import io
import system
import unicode
import ./layout { OutputFile }
import ./refusal { Refusal }
import ./sources { Source }
import ./streaming

// The folder of merged problems. Other runs wait until this is dropped.
pub type Output {
  folder: io.Folder,
  lock: io.Lock,
  spellings: Map<Text, List<Text>> = Map(),  // each problem's names there, as of the last `look`
}

pub fn Output.open(path: Path) -> Output {
  folder = io.Folder.open_or_create(path)
  lock = folder.lock()

  // A run that was killed may have left part of a problem under a hidden name.
  _ = file_trees.remove_stale_trees_in(folder)
  Output { folder, lock }
}

// Finds the earlier merges, whose Hangul may have been taken apart on a Mac. Several problems can
// share one look, since no other run saves anything meanwhile.
pub fn Output.look(edit self) {
  @spellings = @folder.list_names().group_by(name => unicode.nfc(name))
}

// Whether an earlier run has saved just these files. Anything else under the problem's name is
// refused, since results may already have been translated by its numbers.
//
// Call `look` first, or a folder whose Hangul is spelled in another way isn't found.
pub fn Output.has(self, problem: Str, files: [OutputFile]) -> Bool {
  // The lock only keeps other runs out, so someone may have copied the problem in since the look.
  // `exists` finds that folder if it has the composed name, and it's then compared like any other.
  if not @spellings.has(problem) and not @folder.exists(problem) { return false }

  names = @spellings.get(problem) else [problem]
  [name] = names else fail Refusal.of(
    "{@folder.name_of(problem)} is there in several spellings of its Hangul: move all but one away, or choose another --out"
  )

  saved = @folder.subfolder(name)
  is_same = saved.list_names() == files.map(file => file.name).sorted()
    and not cores.map(files, file => is_saved_in(saved, file)).has(false)
  if not is_same {
    fail Refusal.of(
      "{@folder.name_of(name)} already holds something else: move it away, or choose another --out"
    )
  }

  true
}

fn is_saved_in(folder: io.Folder, file: OutputFile) -> Bool {
  // The group list and the table have to be the same, byte for byte.
  claim if succeeds and file.contents is :written(bytes) {
    any io.Folder.read(_, name, _) returned found {
      name == file.name and result == (found == bytes)
    }
  }

  // A test's file has to have the same lines.
  claim if succeeds and file.contents is :copied(_, expected) {
    any streaming.fingerprint_of(_, name) returned found {
      name == file.name and result == (found == expected)
    }
  }

  match file.contents {
    :copied(_, expected) => streaming.fingerprint_of(folder, file.name) == expected
    :written(bytes) => folder.read(file.name) == bytes
  }
}

// An earlier run may have been killed after it named a problem's folder, but before that was
// durable.
pub fn Output.sync(self) { @folder.sync() }

// Saves the problem's folder whole or not at all, and never over anything. Only its owner may read
// it, since it has hidden tests.
pub fn Output.save(self, problem: Str, files: [OutputFile], sources: [Source]) {
  options = system.TreeOptions {
    max_total_bytes: Size.largest(),
    max_entries: Size.largest(),
    mode: 0o600,
  }

  file_trees.save_tree_in_with(@folder, problem, options, tree => {
    for file in files {
      tree.add_file(file.name, add => match file.contents {
        :copied(from, expected) => streaming.read_again(sources, from, expected, add)
        :written(bytes) => add(bytes)
      })
    }
  }) catch error.Error(failure) {
    fail Refusal.of("can't save {@folder.name_of(problem)}: {failure}")
  }
}
