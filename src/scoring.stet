// Scores a submission by its translated verdicts. It reads and writes nothing.
import ./coverage
import ./results { Row }
import ./saved { Problem }

const pass = "AC"

// The points for passing all of `tests`, which are positions and include those of inclusions.
pub data Prize { worth: u64, tests: Set<Size> }

// The groups that count for a score.
pub fn prizes_of(problem: Problem) -> List<Prize> {
  counted = every_group(problem).filter(prize => prize.worth > 0 and not prize.tests.is_empty())
  if counted.is_empty() { [whole(problem.tests.size)] } else { counted }
}

fn every_group(problem: Problem) -> List<Prize> {
  List.filled_by(problem.groups.size, at => Prize {
    worth: problem.headings[at].worth(),
    tests: coverage.covered_tests(problem.groups, at),
  })
}

fn whole(count: Size) -> Prize {
  Prize { worth: 100, tests: Set.of(List.filled_by(count, at => Size(at))) }
}

// `to_judge` has positions, in order.
pub data Score { points: i128, possible: i128, to_judge: List<Size> }

// `kept` has the row with each test's verdict, or none if it has no verdict.
pub fn score(prizes: [Prize], kept: [Row?]) -> Score {
  var points: i128 = 0, possible: i128 = 0, is_needed = List.filled(kept.size, false)
  for prize in prizes {
    if prize.tests.any(at => kept[at] is some(row) and row.verdict != pass) { continue }
    possible += i128(prize.worth)
    if prize.tests.all(at => kept[at] is not none) { points += i128(prize.worth) }
    for at in prize.tests { is_needed[at] = true }
  }

  var to_judge = List<Size>()
  for at, row in kept {
    if row is none and is_needed[at] { to_judge.push(at) }
  }

  Score { points, possible, to_judge }
}

pub const columns: List<Text> = ["submission", "problem", "points", "possible", "to_judge"]

// The row to print for a submission.
pub fn Score.row(self, submission: Str, problem: Problem) -> List<Text> {
  to_judge = @to_judge.map(at => problem.tests[at].number).join(" ")
  [submission, problem.name, "{@points}", "{@possible}", to_judge]
}
