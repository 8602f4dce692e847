// Moves a submission's results from the old tests to the merged ones. It reads and writes nothing.
import ./results { Row }
import ./saved { Problem }

// A merged test, by its problem's position and its own.
pub data Target { problem: Size, position: Size }

type Lead = one(Target) | several

// `leads` has every old input of every table.
pub type Translator { pub readonly problems: List<Problem>, leads: Map<Text, Lead> }

pub fn Translator.new(take problems: List<Problem>) -> Translator {
  var leads = Map<Text, Lead>()
  for at, problem in problems {
    for origin in problem.origins {
      lead = Lead.one(Target { problem: at, position: origin.position })
      is_alone = (leads.get(origin.input) else lead) == lead
      leads[origin.input] = if is_alone { lead } else { :several }
    }
  }

  Translator { problems, leads }
}

pub table Reason | message: Str {
  no_test        | "leads to no test"
  several_tests  | "leads to several tests"
  other_problem  | "leads to another problem than the submission's first row"
}

// A submission can't be translated, because of this row.
pub data LeftOut { row: Row, reason: Reason }

// For each of the problem's tests, the row whose cells are kept, or none if it has to be judged.
pub data Translated { problem: Size, kept: List<Row?> }

// `rows` are all of one submission's.
pub fn Translator.translate(self, rows: [Row]) -> Translated {
  require rows.size > 0

  problem = @target_of(rows[0]).problem
  var positions = List<Size>()
  for row in rows {
    target = @target_of(row)
    if target.problem != problem { fail LeftOut { row, reason: :other_problem } }
    positions.push(target.position)
  }

  Translated { problem, kept: settle(rows, positions, @problems[problem].tests.size) }
}

fn Translator.target_of(self, row: Row) -> Target {
  match @leads.get(row.input) {
    some(:one(target)) => target
    some(:several) => fail LeftOut { row, reason: :several_tests }
    none => fail LeftOut { row, reason: :no_test }
  }
}

// What a submission's rows say of one new test. `first` is the position of a row.
type Finding = unjudged | agreed(first: Size) | disputed

// `positions` has the new test of each row, in a problem of `count` tests.
fn settle(rows: [Row], positions: [Size], count: Size) -> List<Row?> {
  var findings = List.filled(count, Finding.unjudged)
  for at, row in rows {
    if row.verdict.is_empty() { continue }
    findings[positions[at]] = match findings[positions[at]] {
      :unjudged => :agreed(at)
      :agreed(first) if rows[first].verdict == row.verdict => :agreed(first)
      :agreed(_) | :disputed => :disputed
    }
  }

  findings.map(finding => if finding is :agreed(first) { copy rows[first] } else { none })
}

// The rows to print for a submission, which have `width` cells each.
pub fn Translated.rows(self, submission: Str, problem: Problem, width: Size) -> List<List<Text>> {
  require @kept.size == problem.tests.size and width >= 2

  List.filled_by(@kept.size, at => {
    var cells: List<Text> = [submission, problem.tests[at].input]
    if @kept[at] is some(row) {
      cells.push(row.verdict)
      cells.extend(row.further)
    } else {
      cells.grow_to(width, "")
    }

    cells
  })
}
