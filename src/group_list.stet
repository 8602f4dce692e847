// Reads and writes groups.txt, which says which tests are public and how they're scored:
//
//     examples: 1 2
//     group small 30: 1..5
//     group large 70: @small big_*  # @ includes another group
import unicode
import ./coverage { Group }
import ./names
import ./refusal { Refusal }
import ./selectors { Catalog }

pub const file_name = "groups.txt"

pub data Heading { name: Text, points: u64? }

// There's a heading for each group. A test that isn't among the examples is hidden.
pub data GroupList {
  examples: Set<Size> = Set(),
  headings: List<Heading> = [],
  groups: List<Group> = [],
}

pub fn Heading.worth(self) -> u64 { @points else 0 }

// Two headings with the same key are about the same group.
pub fn Heading.key(self) -> Text {
  claim result == @name_key()

  names.fold(@name)
}

// The name in lowercase, with its Hangul composed.
pub spec fn Heading.name_key(self) -> [u8] {
  opaque

  unicode.nfc_spec(unicode.lowered(@name))
}

// A line of the examples has no heading.
type Line { number: Int, heading: Heading?, members: List<Text> }

// The result refers to each test by its position in the catalog.
pub fn parse(contents: [u8], catalog: Catalog) -> GroupList {
  lines = parse_lines(contents)

  var list = GroupList {}, by_key = Map<Text, Size>(), reasons = List<Text>()
  for line in lines {
    heading = line.heading else continue
    if by_key.has(heading.key()) {
      reasons.push("line {line.number}: the group {heading.name} is already defined")
    }

    by_key[heading.key()] = list.headings.size
    list.headings.push(heading)
  }

  for line in lines {
    var group = Group {}
    for member in line.members {
      if line.heading is not none and member.strip_prefix("@") is some(name) {
        match by_key.get(names.fold(name)) {
          some(included) => group.includes.push_unique(included)
          none => reasons.push("line {line.number}: there's no group {name} in this list")
        }
      } else {
        group.tests.extend(catalog.select(member)) catch refusal {
          reasons.append(refusal.about("line {line.number}").reasons)
        }
      }
    }

    if line.heading is none { list.examples.add_all(group.tests) } else { list.groups.push(group) }
  }

  if not reasons.is_empty() { fail Refusal { reasons } }
  list
}

fn parse_lines(contents: [u8]) -> List<Line> {
  decoded = contents.utf8() else fail Refusal.of("it has to be saved as UTF-8")
  text = decoded.trim_prefix("\u{feff}").replace("\r\n", "\n").replace("\r", "\n")

  var lines = List<Line>(), reasons = List<Text>()
  for at, written in text.lines() {
    number = at + 1
    words = unicode.words(written)
    content = words[..words.find_where(word => word.starts_with("#")) else words.size].join(" ")
    if content.is_empty() { continue }
    match parse_line(number, content) {
      some(line) => lines.push(line)
      none => reasons.push(
        "line {number}: expected `examples: TESTS` or `group NAME POINTS: TESTS`, with whole points"
      )
    }
  }

  if not reasons.is_empty() { fail Refusal { reasons } }
  lines
}

fn parse_line(number: Int, content: Str) -> Line? {
  (head, body) = content.cut(':')
  members = unicode.words(try body).map(word => Text(word))
  heading: Heading? = match unicode.words(head)[..] {
    ["examples"] => none
    ["group", name] => Heading { name, points: none }
    ["group", name, points] => Heading { name, points: try points.to_u64() }
    else => return none
  }

  Line { number, heading, members }
}

// Names the tests of a merged set: 01, 02 and so on, padded so that they sort as text.
pub fn numbered_names(count: Size) -> List<Text> {
  claim result.size == count
  claim every at, name in result { parsed_int(name) == at + 1 }

  width = max(2, "{count}".size)
  List.filled_by(count, at => (at + 1).zero_pad(width))
}

// Writes the list of a merged set that has `count` tests.
pub fn render(list: GroupList, count: Size) -> Text {
  // This holds because it's checked below, on every call.
  claim parse(result.bytes, Catalog(numbered_names(count).map(names.canonical))) == list

  test_names = numbered_names(count)
  var text = "examples:{runs_of(list.examples, test_names)}\n"
  for at, group in list.groups {
    heading = list.headings[at]
    points = heading.points.map(amount => " {amount}") else ""
    includes = group.includes.map(included => " @{list.headings[included].name}").join("")
    text.add("group {heading.name}{points}:{includes}{runs_of(group.tests, test_names)}\n")
  }

  // The site goes by this text, so a slip in it would undo all that's proved about the list.
  read_back = parse(text.bytes, Catalog(test_names.map(names.canonical))) catch _ {
    panic("the new group list can't be read")
  }

  if read_back != list { panic("the new group list doesn't say what was meant") }
  text
}

// As in " 01..04 07".
fn runs_of(tests: Set<Size>, test_names: [Text]) -> Text {
  var text = ""
  for at in tests.keys().sorted() {
    follows = at > 0 and tests.has(at - 1)
    if not follows {
      text.add(" {test_names[at]}")
    } else if not tests.has(at + 1) {
      text.add("..{test_names[at]}")
    }
  }

  text
}
