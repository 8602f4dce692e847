fn fits(pattern: Str, path: Str) -> Bool { Patterns([Text(pattern)]).fit(path) }

test "a pattern has to fit the whole name, without its folders" {
  expect fits(each("notes.txt", "NOTES*", "n*s.txt", "*", "*notes**.txt*"), "old/Notes.TXT")
  expect not fits(each("notes", "otes.txt", "old", "old*", "notes*s.txt"), "old/notes.txt")
}

test "any one of the patterns is enough" {
  expect Patterns(["*.bak", "*~", "core"]).fit("1.in~")
  expect not Patterns(["*.bak", "*~", "core"]).fit("1.in")
  expect not Patterns([]).fit("1.in")
}

test "every character but * stands for itself" {
  marks = List.filled_by(127, at => "{Char(u8(1 + at))}").filter(mark => mark is not "/" | "*")
  for mark in marks {
    for other in marks {
      expect fits("a{mark}*{mark}", "a{other}b{other}") == mark.equals_no_case_ascii(other)
    }
  }

  expect not fits(each("[ab]", "\{a,b}", `\a`, "!b"), "a")
}

test "Hangul fits however it's composed, but only by whole syllables" {
  pattern = each("메모*", unicode.nfd("메모*"))
  expect fits(pattern, each("메모.txt", unicode.nfd("메모.txt")))
  expect not fits(pattern, each("메몽.txt", unicode.nfd("메몽.txt")))
}

test "a letter's case doesn't depend on what's beside it" {
  expect fits("ΟΔΟΣ*", "ΟΔΟΣΑ") and fits("*Σ", "ΟΔΟΣ") and fits("οδος", "ΟΔΟΣ")
}

// `letter` is the same for the spellings of one character.
table Piece  | spelling: Str              | letter: Char {
  star       | "*"                        | '*'
  small      | "a"                        | 'a'
  capital    | "A"                        | 'a'
  question   | "?"                        | '?'
  backslash  | `\`                        | '\\'
  open       | "세"                       | '세'
  closed     | "셈"                       | '셈'
  from_a_mac | "\u{1109}\u{1166}\u{11b7}" | '셈'
}

fn fits_plainly(pattern: [Piece], name: [Piece]) -> Bool {
  first = pattern.first() else return name.is_empty()
  if first is :star and fits_plainly(pattern[1..], name) { return true }
  if name.is_empty() { return false }
  if first is :star { return fits_plainly(pattern, name[1..]) }
  first.letter == name[0].letter and fits_plainly(pattern[1..], name[1..])
}

fn spelled(pieces: [Piece]) -> Text { pieces.map(piece => piece.spelling).join("") }

fn words_up_to(size: Int) -> List<List<Piece>> {
  if size == 0 { return [[]] }
  var words: List<List<Piece>> = [[]]
  for shorter in words_up_to(size - 1) {
    for piece in Piece.all { words.push(shorter + [piece]) }
  }

  words
}

test "every short pattern fits the same names as in a plain matcher" {
  set_time_limit(120s)
  names = words_up_to(3)
  for pattern in words_up_to(3) {
    patterns = Patterns([spelled(pattern)])
    for name in names {
      expect patterns.fit(spelled(name)) == fits_plainly(pattern, name)
    }
  }
}

test "a name fits a pattern that has stars for any of its parts" (parts: List<(Piece, Bool)>) {
  pattern = parts.map(((piece, is_kept)) => if is_kept { piece } else { Piece.star })
  expect fits(spelled(pattern), spelled(parts.map(part => part.0)))
}

test "many stars don't make a long name slow" {
  expect not fits("*a".repeat(100) + "*b*", "a".repeat(255))
}
