// Reads and writes CSV. A path in it may not be UTF-8, so cells are coded as file names are.
import csv
import system
import ./refusal { Refusal }

// Passes on each row after the header, with the line that it starts on, and returns the header.
// That has to start with `columns`, and every row has to be as long as it is.
pub fn each_row(
  contents: [u8],
  columns: [Text],
  add: fn(Size, [Text]) fails Refusal,
) -> List<Text> {
  text = system.decode_file_name(contents)
  var reader = csv.reader(text, ',')
  if not advance(edit reader) or reader.row.first_items(columns.size) != columns {
    fail fault(reader.line, "the header has to start with {columns.join(",")}")
  }

  header = copy reader.row
  while advance(edit reader) {
    if reader.row.size != header.size {
      fail fault(reader.line, "expected {header.size} cells, but found {reader.row.size}")
    }

    add(reader.line, reader.row)
  }

  header
}

fn advance(edit reader: csv.Reader) -> Bool {
  reader.next() catch e { fail fault(e.line, "{e.kind.message()}") }
}

pub fn fault(line: Size, reason: Str) -> Refusal { Refusal.of("line {line}: {reason}") }

pub fn encode(rows: [List<Text>]) -> List<u8> {
  var text = ""
  for row in rows { csv.add_exact_row(edit text, row, ',', :lf) }
  system.raw_name_bytes(text)
}
