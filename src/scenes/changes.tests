// Scenes in which the authors change their folders during a run.
import file_details
import io
import unicode
import server/scenarios {
  CommandResult, main_host, read_file, remove_file, run_command, write_file,
}
import ./helpers {
  last_pause, make_link, make_unreadable, move, names_in, one_sum, one_test, result_of,
  run_with_each_pause, run_with_pause, stall, start_and_wait, sum_and_max, with_authors, with_files,
  write_test,
}

test "an edit during the merge never parts an input from its answer" with scenarios {
  set_time_limit(120s)
  with_authors(() => {
    result = run_with_each_pause("-o out kim", _ => {
      write_file("kim/sum/2.in", "6 6\n")
      write_file("kim/sum/2.out", "12\n")
    })

    if result.exit_code == 0 {
      pair = (read_file("out/sum/02.in"), read_file("out/sum/02.out"))
      expect pair == (some("5 5\n"), some("10\n")) or pair == (some("6 6\n"), some("12\n"))
    } else {
      expect result.exit_code == 1 and result.stderr.ends_with("changed during the merge\n")
      expect names_in("out").is_empty()
    }
  })
}

test "an edit during the merge never publishes a hidden input" with scenarios {
  set_time_limit(120s)
  with_authors(() => {
    result = run_with_each_pause("-o out kim", _ => {
      // The example and the hidden test trade names.
      write_file("kim/sum/1.in", "5 5\n")
      write_file("kim/sum/1.out", "10\n")
      write_file("kim/sum/2.in", "1 2\n")
      write_file("kim/sum/2.out", "3\n")
      write_file("kim/sum/groups.txt", "examples: 2\n")
    })

    if result.exit_code == 0 {
      example = (read_file("out/sum/groups.txt") else "").lines()[0].trim_prefix("examples: ")
      expect read_file("out/sum/{example}.in") == "1 2\n"
    } else {
      expect result.exit_code == 1 and result.stderr.ends_with("changed during the merge\n")
      expect names_in("out").is_empty()
    }
  })
}

// Unlike `write_file`, this gives each file the same time, as `cp -p` may.
fn put_with_example(example: Int) {
  main_host().edit_disk(disk => {
    for number in 1..=2 {
      disk.files["kim/p/{number}.in"] =
        concat([if number == example { "public" } else { "hidden" }])
      disk.files["kim/p/{number}.out"] = concat(["yes"])
    }

    disk.files["kim/p/groups.txt"] = concat(["examples: {example}"])
  })
}

test "an edit that keeps each file's size and time never publishes a hidden input" with scenarios {
  set_time_limit(120s)
  with_files([], () => {
    put_with_example(1)
    result = run_with_each_pause("-o out kim", _ => put_with_example(2))

    if result.exit_code == 0 {
      example = (read_file("out/p/groups.txt") else "").lines()[0].trim_prefix("examples: ")
      expect read_file("out/p/{example}.in") == "public"
    } else {
      expect result.exit_code == 1 and result.stderr.ends_with("changed during the merge\n")
    }
  })
}

test "a test that's moved while its folder is listed isn't lost" with scenarios {
  set_time_limit(120s)
  with_authors(() => {
    // Lee hides Kim's example, and moves it from one folder to another.
    hidden = [("1.in", "1 2\n"), ("1.out", "3\n")]
    for (name, text) in hidden { write_file("lee/sum/a/{name}", text) }
    write_file("lee/sum/b/.keep", "")

    result = run_with_each_pause(
      "kim lee",
      _ => for (name, text) in hidden {
        write_file("lee/sum/b/{name}", text)
        remove_file("lee/sum/a/{name}")
      },
    )

    expect result.stdout.starts_with("sum: can be merged, 3 tests from 5, 0 examples")
      or (result.exit_code == 1 and result.stdout.is_empty())
  })
}

// Lee's files before and after an edit. Each word is PATH=INPUT, for both files of a test, or is
// the tests of groups.txt. In all of them Lee hides Kim's example, whose input is 1.
table Edit  | before: Str                           | after: Str {
  move_up   | "a/1=7 b/2=1"                         | "a/1=7 a/2=1"
  move_down | "a/2=1 b/1=7"                         | "b/1=7 b/2=1"
  trade     | "a/1=2 a/2=2 a/3=2 a/4=2 a/5=2 b/1=1" | "a/1=1 a/2=2 a/3=2 a/4=2 a/5=2 b/1=2"
  add_test  | "a/1=1 a/1"                           | "a/1=1 a/2=7 *"
  add_list  | "a/1=1 b/1=7"                         | "a/1=1 b/1=8 *"
  drop_list | "a/1=1 b/1=7 *"                       | "a/1=1 b/1=8"
}

// These folders have more tests than `last_pause` allows for.
const last_pause_of_edits = 400

fn files_in_state(state: Str) -> Map<Text, Text> {
  var files = Map<Text, Text>()
  for word in state.words() {
    if word.cut('=') is (stem, some(input)) {
      files["lee/p/{stem}.in"] = input
      files["lee/p/{stem}.out"] = "yes"
    } else {
      files["lee/p/groups.txt"] = "group all: {word}"
    }
  }

  files
}

fn saved_in(out: Str) -> List<(Text, Text?)> {
  folder: Path = "./{out}/p"
  names_in(folder).map(name => (Text(name), read_file("{out}/p/{name}")))
}

test "whatever an author edits, what's saved is the folder as it was or as it became"
    with scenarios {
  set_time_limit(120s)
  change = each(Edit.all)
  (before, after) = (files_in_state(change.before), files_in_state(change.after))
  files = [
    ("kim/p/1.in", "1"),
    ("kim/p/1.out", "yes"),
    ("kim/p/2.in", "2"),
    ("kim/p/2.out", "yes"),
    ("kim/p/groups.txt", "examples: 1"),
    ("lee/p/a/.keep", ""),
    ("lee/p/b/.keep", ""),
  ]
  with_files(files, () => {
    for path, text in before { write_file(path, text) }
    expect run_command("-o before kim lee").exit_code == 0

    result = run_with_each_pause("-o out kim lee", _ => {
      for path, _ in before {
        if not after.has(path) { remove_file(path) }
      }

      for path, text in after {
        if before.get(path) != text { write_file(path, text) }
      }
    }, last: last_pause_of_edits)

    expect run_command("-o after kim lee").exit_code == 0
    if result.exit_code == 0 {
      expect saved_in("out") == saved_in("before") or saved_in("out") == saved_in("after")
    } else {
      expect result.exit_code == 1 and names_in("out").is_empty()
    }
  })
}

const hiding_test = [("h.in", "1 2\n"), ("h.out", "3\n")]

test "a folder that arrives while a run waits for its turn stops its problem" with scenarios {
  with_files(sum_and_max, () => {
    for path in ["lee/.keep", "park/min/1.in", "park/min/1.out"] { write_file(path, "1") }
    stall("park/min/1.in")
    first = start_and_wait("--out merged park")
    second = start_and_wait("--out merged kim lee")
    for (name, text) in hiding_test { write_file("lee/sum/{name}", text) }
    stall(none)

    expect result_of(first) == CommandResult { stdout: "min: merged, {one_test}" }
    expect result_of(second) == CommandResult {
      exit_code: 1,
      stdout: "max: merged, {one_test}",
      stderr: "sum: stopped\n  lee/sum changed during the merge\n",
    }

    expect names_in("merged") == ["max", "min"]
  })
}

test "a test that moves between authors while a third one's is read stops its problem"
    with scenarios {
  with_files(sum_and_max, () => {
    for path in ["park/sum/1.in", "park/sum/1.out"] { write_file(path, "1") }
    for (name, text) in hiding_test { write_file("lee/sum/{name}", text) }
    stall("park/sum/1.in")
    process = start_and_wait("--out merged kim park lee")
    for (name, _) in hiding_test { move("lee/sum/{name}", "kim/sum/{name}") }
    stall(none)

    expect result_of(process) == CommandResult {
      exit_code: 1,
      stdout: "max: merged, {one_test}",
      stderr: "sum: stopped\n  kim/sum changed during the merge\n",
    }

    expect names_in("merged") == ["max"]
  })
}

// Park hides Kim's example, and has the last test that's read. What's in spare/ is in no source.
const unsettled = [
  ("kim/max/1.in", "1"),
  ("kim/max/1.out", "yes"),
  ("kim/합/1.in", "1"),
  ("kim/합/1.out", "yes"),
  ("kim/합/2.in", "2"),
  ("kim/합/2.out", "yes"),
  ("kim/합/groups.txt", "examples: 1"),
  ("lee/.keep", ""),
  ("park/합/more/h.in", "1"),
  ("park/합/more/h.out", "yes"),
  ("spare/합/h.in", "3"),
  ("spare/합/h.out", "yes"),
]

type Upset =
  | folder_arrives
  | folder_arrives_from_a_mac
  | folder_moves
  | folder_leaves
  | folder_is_replaced
  | source_is_replaced
  | archive_arrives
  | link_arrives
  | test_arrives
  | test_moves_back
  | test_moves_on
  | test_is_rewritten
  | list_is_rewritten
  | list_leaves

fn Upset.happen(self) {
  match self {
    :folder_arrives => move("spare/합", "lee/합")
    :folder_arrives_from_a_mac => move("spare/합", unicode.nfd("kim/합"))
    :folder_moves => move("park/합", "lee/합")
    :folder_leaves => move("kim/합", "gone")
    :folder_is_replaced => for (from, to) in [("kim/합", "gone"), ("spare/합", "kim/합")] {
      move(from, to)
    }
    :source_is_replaced => for (from, to) in [("lee", "gone"), ("spare", "lee")] { move(from, to) }
    :archive_arrives => write_file("lee/합_tests.zip", "PK")
    :link_arrives => make_link(".keep", "lee/합")
    :test_arrives => move("spare/합", "kim/합/more")
    :test_moves_back => move("park/합/more", "kim/합/more")
    :test_moves_on => for name in ["2.in", "2.out"] { move("kim/합/{name}", "park/합/{name}") }
    :test_is_rewritten => rewrite("kim/합/2.in", "1")
    :list_is_rewritten => rewrite("kim/합/groups.txt", "examples: 2")
    :list_leaves => remove_file("kim/합/groups.txt")
  }
}

// Writes over a file and puts its time back, as `cp -p` may.
fn rewrite(path: Str, text: Str) {
  main_host().run_function(() => {
    here = io.Folder.open_to_edit(".")
    file = here.open_to_write(path)
    modified = file.stat().modified
    file.write_at(0, text)
    file_details.set_metadata(here, path, modified: modified)
  })
}

// Whether the run has yet to read the last test, so that it would find another answer there.
fn is_still_reading(arguments: Str, operation: Int) -> Bool {
  var result = CommandResult {}
  with_files(unsettled, () => {
    (result, _) = run_with_pause(arguments, operation, _ => {
      main_host().edit_disk(disk => disk.files["park/합/more/h.out"] = concat(["no!"]))
    })
  })

  result.stderr.contains("has different answers")
}

test "whatever changes before a problem's last test is read, that's merged or stops just it"
    with scenarios {
  set_time_limit(120s)
  arguments = "kim lee park{each("", " -o out")}"
  operation = each(1..=last_pause)
  if not is_still_reading(arguments, operation) {
    expect operation > 1
    return
  }

  expect operation < last_pause  // So no operation was left out.
  for upset in Upset.all {
    with_files(unsettled, () => {
      (result, _) = run_with_pause(arguments, operation, _ => upset.happen())
      if result == run_command(arguments.replace("out", "after")) { return }

      expect result.exit_code == 1 and result.stderr.contains("합: stopped\n")
      expect result.stderr.contains("changed during the merge\n")
      expect result.stdout.lines() is [line] and line.starts_with("max: ")
      expect read_file("out/합/groups.txt") is none
    })
  }
}

test "a stray or a problem that arrives during a run is reported, and stops no other"
    with scenarios {
  (path, stderr) = each(
    ("kim/tests.zip", "kim/tests.zip is left out, since it's in no problem's folder\n"),
    ("kim/min/1.in", "min: stopped\n  kim/min changed during the merge\n"),
    ("kim/sum.pdf", ""),
    ("kim/sum/.1.in.swp", ""),
  )
  with_files(one_sum, () => {
    stall("kim/sum/1.in")
    process = start_and_wait("--out merged kim")
    write_file(path, "")
    stall(none)
    expect result_of(process) == CommandResult {
      exit_code: if stderr.is_empty() { 0 } else { 1 },
      stdout: "sum: merged, {one_test}",
      stderr,
    }
  })
}

test "if the output can't be listed, the waiting problem is stopped, and an arrival is reported"
    with scenarios {
  with_files(one_sum, () => {
    stall("kim/sum/1.in")
    process = start_and_wait("--out merged kim")
    write_file("kim/tests.zip", "")
    make_unreadable("merged")
    stall(none)
    expect result_of(process) == CommandResult {
      exit_code: 1,
      stderr: """
        sum: stopped
          merged: access is denied
        kim/tests.zip is left out, since it's in no problem's folder

        """,
    }
  })
}

test "if a source can't be listed again, the waiting problem is stopped" with scenarios {
  with_files(one_sum[..] + [("lee/.keep", "")], () => {
    stall("kim/sum/1.in")
    process = start_and_wait("--out merged kim lee")
    move("lee", "gone")
    stall(none)
    expect result_of(process)
      == CommandResult { exit_code: 1, stderr: "sum: stopped\n  lee: no such file or folder\n" }
  })
}

// The problems are called p10, p11 and so on.
fn write_problems(count: Int) -> List<Text> {
  problems = List.filled_by(count, at => "p{10 + at}")
  for problem in problems { write_test("kim/{problem}/1") }

  problems
}

test "problems that share a survey are stopped one by one" with scenarios {
  set_time_limit(120s)
  with_files([("lee/.keep", "")], () => {
    problems = write_problems(12)
    changed = each(problems)
    stall("kim/{changed}/1.in")
    process = start_and_wait("--out merged kim lee")
    for (name, text) in hiding_test { write_file("lee/{changed}/{name}", text) }
    stall(none)

    others = problems.filter(problem => problem != changed)
    expect result_of(process) == CommandResult {
      exit_code: 1,
      stdout: others.map(problem => "{problem}: merged, {one_test}").join(""),
      stderr: "{changed}: stopped\n  lee/{changed} changed during the merge\n",
    }

    expect names_in("merged") == others
  })
}

test "a problem takes no more file operations for being one of many" with scenarios {
  set_time_limit(120s)
  count = each(5, 200)
  with_files([], () => {
    _ = write_problems(count)
    (result, was_paused) = run_with_pause("kim", 50 * count, _ => {})
    expect result.exit_code == 0 and not was_paused
  })
}
