// Reads a test's file a chunk at a time, since it may be too large to hold.
import io
import ./fingerprint { Fingerprint, Fingerprinter }
import ./merge { SourceFile }
import ./refusal { Refusal }
import ./sources { Source, describe_change }

pub fn fingerprint_of(folder: io.Folder, path: Str) -> Fingerprint {
  var fingerprinter = Fingerprinter()
  read_chunks(folder, path, chunk => fingerprinter.add(chunk))
  fingerprinter.finish()
}

fn read_chunks<E>(folder: io.Folder, path: Str, add: fn([u8]) fails E) {
  file = folder.open(path)
  size = file.size()
  file.read_with(add) catch io.Error(failure) {
    // A read that meets the file's end too soon only says that it's busy.
    if failure.reason is :busy and file.size() < size {
      fail Refusal.of(describe_change(folder.name_of(path)))
    }

    fail failure
  }
}

// Passes a file on in chunks, and then fails unless it still holds what the merge was decided by.
// Otherwise an author's edit could part an input from its answer, or put a hidden one in an
// example.
pub fn read_again<E>(
  sources: [Source],
  file: SourceFile,
  expected: Fingerprint,
  add: fn([u8]) fails E,
) {
  var fingerprinter = Fingerprinter()
  read_chunks(sources[file.source].folder, file.path, chunk => {
    fingerprinter.add(chunk)
    add(chunk)
  })

  if fingerprinter.finish() != expected { fail Refusal.of(describe_change(file.shown)) }
}
