// Scenes of the files and links that are directly in a source, and so in no problem's folder.
import unicode
import server/scenarios { CommandResult, run_command, write_file }
import ./helpers {
  make_link, move, names_in, one_test, sum_and_max, sum_summary, with_authors, with_files,
  write_test,
}

test "an archive stops its problem until it's unpacked" with scenarios {
  with_files(sum_and_max, () => {
    write_file("lee/sum.zip", "PK")
    expect run_command("--out merged kim lee") == CommandResult {
      exit_code: 1,
      stdout: "max: merged, {one_test}",
      stderr: """
        lee/sum.zip is left out, since it's in no problem's folder
        sum: stopped
          lee/sum.zip may have tests for this problem: unpack it or move it away

        """,
    }

    expect names_in("merged") == ["max"]

    write_file("unpacked/sum/1.in", "1 2\n")
    write_file("unpacked/sum/1.out", "3\n")
    expect run_command("--out merged kim unpacked") == CommandResult {
      stdout: """
        max: already merged, 1 test from 1, 0 examples, 0 groups
        sum: merged, 1 test from 2, 0 examples, 0 groups
          kim/sum/1.in is no longer an example, since unpacked/sum/1.in is the same and is hidden

        """,
    }
  })
}

test "an archive stops its problem beside a folder too, and without --out" with scenarios {
  with_files(sum_and_max, () => {
    write_file("lee/sum/1.in", "5 5\n")
    write_file("lee/sum/1.out", "10\n")
    for name in ["SUM_tests.tar.gz", "maximum.zip", "tests.zip", "max.pdf"] {
      write_file("lee/{name}", "x")
    }

    expect run_command("kim lee") == CommandResult {
      exit_code: 1,
      stdout: "max: can be merged, {one_test}",
      stderr: """
        lee/SUM_tests.tar.gz is left out, since it's in no problem's folder
        lee/maximum.zip is left out, since it's in no problem's folder
        lee/tests.zip is left out, since it's in no problem's folder
        sum: stopped
          lee/SUM_tests.tar.gz may have tests for this problem: unpack it or move it away

        """,
    }
  })
}

// The rule in README.md. This mustn't call the program's own test.
fn is_named_after(file: Str, problem: Str) -> Bool {
  (whole, start) = (unicode.nfd(unicode.upper(file)), unicode.nfd(unicode.upper(problem)))
  whole == start or [".", "_", "-", " "].any(mark => whole.starts_with(start + mark))
}

// Kim has a good folder for each problem, and Lee only has files that may hold tests.
fn expect_stops_by_name(problems: [Text], files: [Text]) {
  for problem in problems { write_test("kim/{problem}/1") }

  for file in files { write_file("lee/{file}", "PK") }
  result = run_command("-o out {each("kim lee", "lee kim")}")

  var merged = List<Text>()
  var stderr = files.sorted()
    .map(file => {
      "lee/{file} is left out, since it's in no problem's folder\n"
    })
    .join("")
  for problem in problems.map(name => unicode.nfc(name)).sorted() {
    unread = files.sorted().filter(file => is_named_after(file, problem))
    if unread.is_empty() { merged.push(problem) } else { stderr.add("{problem}: stopped\n") }
    for file in unread {
      stderr.add("  lee/{file} may have tests for this problem: unpack it or move it away\n")
    }
  }

  stdout = merged.map(problem => "{problem}: merged, {one_test}").join("")
  expect result == CommandResult { exit_code: 1, stdout, stderr }
  expect names_in("out") == merged
}

type Spelling = lower | upper | from_a_mac

fn Spelling.of(self, name: Str) -> Text {
  match self {
    :lower => unicode.lower(name)
    :upper => unicode.upper(name)
    :from_a_mac => unicode.nfd(name)
  }
}

// Some of these are the starts of others.
fn similar_problems() -> List<Text> {
  ["su", "sum", "SUM", "sum2", "sum_big", "sum.2", "a b", "세", "셈", unicode.nfd("합"), "ΟΔΟΣ"]
}

type Similar = Int where 0 <= it < 11

table Tail  | text: Str {
  nothing   | ""
  archive   | ".zip"
  input     | ".in"
  number    | "2.7z"
  word      | "_big.tar.gz"
  dash      | "-"
  duplicate | " (1).zip"
}

test "unread files stop just the problems that they're named after" (
  first: (Similar, Spelling, Tail),
  others: List<(Similar, Spelling, Tail)>,
) with scenarios {
  set_time_limit(120s)
  problems = similar_problems()
  var files = Set<Text>()
  for (at, spelling, tail) in [first] + others { files.add(spelling.of(problems[at]) + tail.text) }
  with_files([], () => expect_stops_by_name(problems, files.keys()))
}

test "only four marks can follow a problem's name in the name of a file that stops it"
    with scenarios {
  set_time_limit(120s)
  codes = List.filled_by(95, at => u8(32 + at)).filter(code => code != '/')
  with_files([], () => {
    expect_stops_by_name(
      codes.map(code => "p{code}x"),
      codes.map(code => "p{code}x{Char(code)}y.zip"),
    )
  })
}

test "a link stops every problem that it's named after, unless it's named as a document"
    with scenarios {
  set_time_limit(120s)
  link = each("sum", "SUM.zip", "sum_big.zip", "summary.zip", "sum.pdf", unicode.nfd("셈.7z"))
  problems = similar_problems().map(name => unicode.nfc(name)).sorted()
  with_files([], () => {
    for problem in problems { write_test("kim/{problem}/1") }

    write_file("lee/.download", "PK")
    make_link(".download", "lee/{link}")

    result = run_command("-o out kim lee")
    stopped = problems.filter(problem => link != "sum.pdf" and is_named_after(link, problem))
    expect result.exit_code == 1
    expect names_in("out") == problems.filter(problem => not stopped.has(problem))
    for problem in stopped {
      expect result.stderr.contains("{problem}: stopped\n  lee/{link}: it's a symbolic link")
    }
  })
}

test "code and documents outside any problem's folder don't matter" with scenarios {
  with_authors(() => {
    for name in ["README.md", "gen.py"] { write_file("kim/{name}", "") }
    expect run_command("kim lee") == CommandResult { stdout: "sum: can be merged, {sum_summary}" }
  })
}
