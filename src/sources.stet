// The folders that the operator names: the authors', or an earlier merge. They come from other
// people, so no link in them is followed.
import io
import ./refusal { Refusal }

// One author's folder, which has a folder for each problem. `name` is as the operator wrote it.
pub type Source { pub readonly name: Text, pub readonly folder: io.Folder }

pub fn Source.open(path: Path, name: Str) -> Source {
  Source { name: tidied(name), folder: io.Folder.open_to_read(path) }
}

// So that ./kim and kim/ give the same table as kim.
fn tidied(name: Str) -> Text {
  parts = name.split('/').filter(part => part != "" and part != ".").join("/")
  if name.starts_with("/") { "/{parts}" } else if parts.is_empty() { "." } else { parts }
}

test tidied {
  "./kim/"     => "kim"
  ".//a/./kim" => "a/kim"
  "../kim"     => "../kim"
  "/srv/kim"   => "/srv/kim"
  "./"         => "."
}

pub fn Source.shown(self, path: Str) -> Text { "{@name}/{path}" }

pub fn describe_change(shown: Str) -> Text { "{shown} changed during the merge" }

// What editors, version control and a Mac's zip files leave around.
pub fn is_clutter(path: Str) -> Bool {
  path.split('/').any(name => name.starts_with(".") or name == "__MACOSX")
}

// Everything but folders and clutter. An entry has its file's size, time and identity.
pub fn entries_in(folder: io.Folder) -> List<io.Entry> {
  folder.walk(enter: path => not is_clutter(path)).filter(entry => {
    entry.stat.kind is not :folder and not is_clutter(entry.name)
  })
}

pub fn regular_files(entries: [io.Entry]) -> List<Text> {
  odd = entries.filter(entry => entry.stat.kind is not :file)
  if not odd.is_empty() {
    fail Refusal {
      reasons: odd.map(entry => "{entry.name} is a {entry.stat.kind.name}, not a file"),
    }
  }

  entries.map(entry => entry.name)
}
