// Finds which problems the sources have, and where. It only looks at the names directly in each.
import unicode
import ./names
import ./sources { Source, describe_change, is_clutter }

// What a source has for a problem: its folder, or a stray or a link that's named after it.
pub data Place { source: Size, name: Text, is_stray: Bool }

pub data Survey {
  problems: Map<Text, List<Place>> = Map(),
  strays: List<Text> = [],  // files that may hold tests, but aren't in any problem's folder
  cost: Int = 0,            // how many names were looked at
}

pub fn Survey.places_of(self, problem: Str) -> List<Place> { @problems.get(problem) else [] }

pub fn survey(sources: [Source]) -> Survey {
  var found = Survey {}, unread_by_stem = Map<Text, List<Place>>()
  for at, source in sources {
    for entry in source.folder.list() {
      found.cost += 1
      if is_clutter(entry.name) { continue }

      // A link may stand for a problem's folder or for an archive, so it's taken for both.
      is_stray = entry.stat.kind is not :folder | :link
      place = Place { source: at, name: entry.name, is_stray }
      if not is_stray {
        found.problems.get_or_insert(unicode.nfc(entry.name), []).push(place)
      }

      if entry.stat.kind is :folder or names.classify(entry.name) is :accessory { continue }

      if is_stray { found.strays.push(source.shown(entry.name)) }
      for stem in names.stems(entry.name) { unread_by_stem.get_or_insert(stem, []).push(place) }
    }
  }

  for problem, edit places in found.problems {
    unread = unread_by_stem.get(names.fold(problem)) else continue
    places.append(unread.filter(place => not places.has(place)))
  }

  found
}

pub fn describe_changes(sources: [Source], places: [Place]) -> List<Text> {
  places.map(place => describe_change(sources[place.source].shown(place.name)))
}
