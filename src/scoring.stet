// Scores a submission by its translated verdicts. It reads and writes nothing.
import ./coverage
import ./results { Row }
import ./saved { Problem }

const pass = "AC"

// The points for passing all of `tests`, which are positions and include those of inclusions.
pub data Prize { worth: u64, tests: Set<Size> }

// The groups that count for a score.
pub fn prizes_of(problem: Problem) -> List<Prize> {
  // They're the groups that have tests and are worth something, each once, or else the whole.
  claim if any at in 0..problem.groups.size { counts(problem, at) } {
    result == every_group(problem).filter(prize => prize.worth > 0 and not prize.tests.is_empty())
  } else {
    result is [prize]
      and prize.worth == 100
      and every position: Size { prize.tests.has(position) == (position < problem.tests.size) }
  }

  // Nobody gets points for doing nothing.
  claim if problem.tests.size > 0 {
    every prize in result { not prize.tests.is_empty() }
  }

  counted = every_group(problem).filter(prize => prize.worth > 0 and not prize.tests.is_empty())
  if counted.is_empty() { [whole(problem.tests.size)] } else { counted }
}

spec fn counts(problem: Problem, at: Int) -> Bool {
  problem.headings.get(at) is some(heading)
    and heading.points is some(points)
    and points > 0
    and any position: Size { coverage.covers(problem.groups, at, position) }
}

fn every_group(problem: Problem) -> List<Prize> {
  claim result.size == problem.groups.size
  claim every at, prize in result {
    prize.worth == (problem.headings[at].points else 0) and every position: Size {
      prize.tests.has(position) == coverage.covers(problem.groups, at, position)
    }
  }

  List.filled_by(problem.groups.size, at => Prize {
    worth: problem.headings[at].worth(),
    tests: coverage.covered_tests(problem.groups, at),
  })
}

fn whole(count: Size) -> Prize {
  Prize { worth: 100, tests: Set.of(List.filled_by(count, at => Size(at))) }
}

// `to_judge` has positions, in order.
pub data Score { points: i128, possible: i128, to_judge: List<Size> }

// `kept` has the row with each test's verdict, or none if it has no verdict.
pub fn score(prizes: [Prize], kept: [Row?]) -> Score {
  // It gets points only for groups whose every test it passed, and for all of those.
  claim result.points == prizes.sum(prize => if is_passed(prize, kept) { prize.worth } else { 0 })
  claim result.possible == prizes.sum(prize => if is_failed(prize, kept) { 0 } else { prize.worth })
  claim result.to_judge.is_sorted() and result.to_judge.all_distinct(at => at)
  claim every at: Size {
    result.to_judge.has(at)
      == (at < kept.size
        and kept[at] is none
        and any prize in prizes { prize.tests.has(at) and not is_failed(prize, kept) })
  }

  // A score is never left open with nothing to judge, and judging can't take points away.
  claim result.points <= result.possible
  claim if result.to_judge.is_empty() { result.points == result.possible }

  var points: i128 = 0, possible: i128 = 0, is_needed = List.filled(kept.size, false)
  for done, prize in prizes {
    invariant points
      == prizes[..done].sum(each => if is_passed(each, kept) { each.worth } else { 0 })
    invariant possible
      == prizes[..done].sum(each => if is_failed(each, kept) { 0 } else { each.worth })
    invariant every at in 0..kept.size {
      is_needed[at]
        == any each in prizes[..done] { each.tests.has(at) and not is_failed(each, kept) }
    }

    invariant points == possible
      or (points < possible and any at in 0..kept.size { is_needed[at] and kept[at] is none })

    if prize.tests.any(at => kept[at] is some(row) and row.verdict != pass) { continue }
    possible += i128(prize.worth)
    if prize.tests.all(at => kept[at] is not none) { points += i128(prize.worth) }
    mark(edit is_needed, prize.tests)
  }

  var to_judge = List<Size>()
  for at, row in kept {
    invariant every k in to_judge { k < at }
    invariant every k in 0..at { to_judge.has(k) == (kept[k] is none and is_needed[k]) }

    if row is none and is_needed[at] { to_judge.push(at) }
  }

  Score { points, possible, to_judge }
}

fn mark(edit marks: List<Bool>, positions: Set<Size>) {
  claim marks.size == old marks.size
  claim every at in 0..marks.size { marks[at] == ((old marks)[at] or positions.has(at)) }

  for at in positions { marks[at] = true }
}

spec fn is_passed(prize: Prize, kept: [Row?]) -> Bool {
  every at in prize.tests {
    at < kept.size and kept[at] is some(row) and row.verdict == "AC"
  }
}

spec fn is_failed(prize: Prize, kept: [Row?]) -> Bool {
  any at in prize.tests {
    at < kept.size and kept[at] is some(row) and row.verdict != "AC"
  }
}

pub const columns: List<Text> = ["submission", "problem", "points", "possible", "to_judge"]

// The row to print for a submission.
pub fn Score.row(self, submission: Str, problem: Problem) -> List<Text> {
  to_judge = @to_judge.map(at => problem.tests[at].number).join(" ")
  [submission, problem.name, "{@points}", "{@possible}", to_judge]
}
