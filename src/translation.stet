// Moves a submission's results from the old tests to the merged ones. It reads and writes nothing.
import ./results { Row }
import ./saved { Problem }

// A merged test, by its problem's position and its own.
pub data Target { problem: Size, position: Size }

type Lead = one(Target) | several

// `leads` has every old input of every table.
pub type Translator { pub readonly problems: List<Problem>, leads: Map<Text, Lead> }
  claim every input: Text {
    every target: Target {
      if became(@problems, input, target) { is_covered(@leads, input, target) }
    }
  }

  claim every input, lead in @leads { is_true(@problems, input, lead) }

// Whether a row of a table leads from the old input to the target.
spec fn became(problems: [Problem], input: Str, target: Target) -> Bool {
  problems.get(target.problem) is some(problem) and any origin in problem.origins {
    origin.input == input and origin.position == target.position
  }
}

// Whether the old input leads to the target, and to no other test.
spec fn became_only(problems: [Problem], input: Str, target: Target) -> Bool {
  became(problems, input, target) and every other: Target {
    if became(problems, input, other) { other == target }
  }
}

spec fn is_covered(leads: Map<Text, Lead>, input: Str, target: Target) -> Bool {
  leads.get(input) is some(lead) and (lead is :several or lead == :one(target))
}

spec fn is_true(problems: [Problem], input: Str, lead: Lead) -> Bool {
  match lead {
    :one(target) => became(problems, input, target)
    :several => any a: Target {
      any b: Target {
        a != b and became(problems, input, a) and became(problems, input, b)
      }
    }
  }
}

pub fn Translator.new(take problems: List<Problem>) -> Translator {
  claim identical(result.problems, old problems)

  var leads = Map<Text, Lead>()
  for at, problem in problems {
    invariant every input, lead in leads { is_true(problems, input, lead) }

    for k, origin in problem.origins {
      invariant every input: Text {
        every target: Target {
          if target.problem < at and became(problems, input, target) {
            is_covered(leads, input, target)
          }
        }
      }

      invariant every done in problem.origins[..k] {
        is_covered(leads, done.input, Target { problem: at, position: done.position })
      }

      lead = Lead.one(Target { problem: at, position: origin.position })
      is_alone = (leads.get(origin.input) else lead) == lead
      leads[origin.input] = if is_alone { lead } else { :several }
    }
  }

  Translator { problems, leads }
}

pub table Reason | message: Str {
  no_test        | "leads to no test"
  several_tests  | "leads to several tests"
  other_problem  | "leads to another problem than the submission's first row"
}

// A submission can't be translated, because of this row.
pub data LeftOut { row: Row, reason: Reason }

// For each of the problem's tests, the row whose cells are kept, or none if it has to be judged.
pub data Translated { problem: Size, kept: List<Row?> }

// `rows` are all of one submission's.
pub fn Translator.translate(self, rows: [Row]) -> Translated {
  require rows.size > 0

  // It's left out exactly if its rows don't each lead to one test, all of one problem.
  claim succeeds == every row in rows {
    any first: Target {
      any target: Target {
        became_only(@problems, rows[0].input, first)
          and became_only(@problems, row.input, target)
          and target.problem == first.problem
      }
    }
  }

  claim if succeeds {
    result.problem < @problems.size and result.kept.size == @problems[result.problem].tests.size
  }

  claim if succeeds {
    every row in rows {
      any target: Target {
        became(@problems, row.input, target) and target.problem == result.problem
      }
    }
  }

  // A new test has a verdict exactly if the old tests that became it got that one, and no other.
  claim if succeeds {
    every position, kept in result.kept {
      every verdict: Text {
        (kept is some(row) and row.verdict == verdict)
          == got_only(@problems, rows, Target { problem: result.problem, position }, verdict)
      }
    }
  }

  // The row that's kept is the first that has a verdict for that test.
  claim if succeeds {
    every position, kept in result.kept {
      if kept is some(row) {
        any first in 0..rows.size {
          target = Target { problem: result.problem, position }
          rows[first] == row
            and judges(@problems, row, target)
            and every k in 0..first { not judges(@problems, rows[k], target) }
        }
      }
    }
  }

  problem = @target_of(rows[0]).problem
  var positions = List<Size>()
  for at, row in rows {
    invariant positions.size == at
    invariant every k in 0..at {
      became_only(@problems, rows[k].input, Target { problem, position: positions[k] })
    }

    target = @target_of(row)
    if target.problem != problem { fail LeftOut { row, reason: :other_problem } }
    positions.push(target.position)
  }

  Translated { problem, kept: settle(rows, positions, @problems[problem].tests.size) }
}

// Whether the row has a verdict on an old test that became the target.
spec fn judges(problems: [Problem], row: Row, target: Target) -> Bool {
  row.verdict != "" and became(problems, row.input, target)
}

spec fn got_only(problems: [Problem], rows: [Row], target: Target, verdict: Str) -> Bool {
  (any row in rows { judges(problems, row, target) }) and every row in rows {
    if judges(problems, row, target) { row.verdict == verdict }
  }
}

fn Translator.target_of(self, row: Row) -> Target {
  claim if succeeds { became_only(@problems, row.input, result) }
  claim if fails {
    every target: Target { not became_only(@problems, row.input, target) }
  }

  match @leads.get(row.input) {
    some(:one(target)) => target
    some(:several) => fail LeftOut { row, reason: :several_tests }
    none => fail LeftOut { row, reason: :no_test }
  }
}

// What a submission's rows say of one new test. `first` is the position of a row.
type Finding = unjudged | agreed(first: Size) | disputed

// `positions` has the new test of each row, in a problem of `count` tests.
fn settle(rows: [Row], positions: [Size], count: Size) -> List<Row?> {
  proved require positions.size == rows.size and every position in positions { position < count }
  claim result.size == count
  claim every position, kept in result {
    any finding: Finding {
      sums_up(finding, rows, positions, position, rows.size)
        and if finding is :agreed(first) { kept == rows[first] } else { kept is none }
    }
  }

  var findings = List.filled(count, Finding.unjudged)
  for at, row in rows {
    invariant every position, finding in findings {
      sums_up(finding, rows, positions, position, at)
    }

    if row.verdict.is_empty() { continue }
    findings[positions[at]] = match findings[positions[at]] {
      :unjudged => :agreed(at)
      :agreed(first) if rows[first].verdict == row.verdict => :agreed(first)
      :agreed(_) | :disputed => :disputed
    }
  }

  findings.map(finding => if finding is :agreed(first) { copy rows[first] } else { none })
}

// Whether the finding is what the rows before `end` say of the test at `position`.
spec fn sums_up(finding: Finding, rows: [Row], positions: [Size], position: Int, end: Int) -> Bool {
  0 <= end <= rows.size and rows.size == positions.size and match finding {
    :unjudged => every k in 0..end { positions[k] != position or rows[k].verdict == "" }
    :agreed(first) => first < end
      and positions[first] == position
      and rows[first].verdict != ""
      and every k in 0..end {
        positions[k] != position
          or rows[k].verdict == ""
          or (k >= first and rows[k].verdict == rows[first].verdict)
      }
    :disputed => any j in 0..end {
      any k in 0..end {
        positions[j] == position
          and positions[k] == position
          and rows[j].verdict != ""
          and rows[k].verdict != ""
          and rows[j].verdict != rows[k].verdict
      }
    }
  }
}

// The rows to print for a submission, which have `width` cells each.
pub fn Translated.rows(self, submission: Str, problem: Problem, width: Size) -> List<List<Text>> {
  require @kept.size == problem.tests.size and width >= 2

  // Each test has a row, with the cells that were kept for it or else with empty ones.
  claim result.size == @kept.size
  claim every at, cells in result {
    cells.size >= 2
      and cells[0] == submission
      and cells[1] == problem.tests[at].input
      and if @kept[at] is some(row) {
        cells[2..] == [row.verdict] + row.further
      } else {
        cells.size == width and every cell in cells[2..] { cell == "" }
      }
  }

  List.filled_by(@kept.size, at => {
    var cells: List<Text> = [submission, problem.tests[at].input]
    if @kept[at] is some(row) {
      cells.push(row.verdict)
      cells.extend(row.further)
    } else {
      cells.grow_to(width, "")
    }

    cells
  })
}
