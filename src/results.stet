// Reads the site's results, which have a row for each time that a submission met a test.
import unicode
import ./sheet

// `input` is an old input's path, with its Hangul composed. An empty verdict means not judged.
pub data Row { line: Size, input: Text, verdict: Text, further: List<Text> = [] }

// The submissions are in order of first appearance, and each one's rows are in the file's order.
pub data Results { header: List<Text>, by_submission: Map<Text, List<Row>> }

pub const columns: List<Text> = ["submission", "test", "verdict"]

pub fn parse(contents: [u8]) -> Results {
  var by_submission = Map<Text, List<Row>>()
  header = sheet.each_row(contents, columns, (line, cells) => {
    if cells[0].is_empty() { fail sheet.fault(line, "the row has no submission") }
    by_submission.get_or_insert(cells[0], []).push(Row {
      line,
      input: unicode.nfc(cells[1]),
      verdict: cells[2],
      further: copy cells[columns.size..],
    })
  })

  Results { header, by_submission }
}
