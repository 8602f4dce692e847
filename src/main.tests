// Scenes of a whole merge and its options. Those of each other subject are in scenes/.
import unicode
import server/scenarios { CommandResult, main_host, read_file, run_command, write_file }
import ./model
import ./scenes/helpers {
  files_outside_output, kim_and_lee, names_in, one_max, one_sum, one_test, sum_summary,
  with_authors, with_files,
}

test "two authors' tests become one numbered set" with scenarios {
  with_authors(() => {
    expect run_command("-o out kim lee") == CommandResult { stdout: "sum: merged, {sum_summary}" }
    expect names_in("out/sum")
      == ["01.in", "01.out", "02.in", "02.out", "03.in", "03.out", "groups.txt", "renumbering.csv"]
    expect read_file("out/sum/02.in") == "5 5\n" and read_file("out/sum/02.out") == "10\n"
    expect read_file("out/sum/03.in") == "900 100\r\n" and read_file("out/sum/03.out") == "1000\r\n"
    expect read_file("out/sum/groups.txt")
      == "examples: 01\ngroup small 30: 01..02\ngroup all 70: @small 02..03\n"
    expect read_file("out/sum/renumbering.csv") == """
      old_input,old_answer,new_test,visibility
      kim/sum/1.in,kim/sum/1.out,01,public
      kim/sum/2.in,kim/sum/2.out,02,hidden
      lee/sum/input1.txt,lee/sum/output1.txt,03,hidden
      lee/sum/input2.txt,lee/sum/output2.txt,02,hidden

      """
  })
}

test "a contradiction stops that problem alone" with scenarios {
  files = [
    ("kim/max/1.in", "1"),
    ("kim/max/1.out", "1"),
    ("lee/max/7", "1\r\n"),
    ("lee/max/7.a", "2"),
  ]
  with_files(kim_and_lee[..] + files, () => {
    expect run_command("-o out kim lee") == CommandResult {
      exit_code: 1,
      stdout: "sum: merged, {sum_summary}",
      stderr: "max: stopped\n  the input kim/max/1.in = lee/max/7 has different answers: kim/max/1.out against lee/max/7.a\n",
    }

    expect names_in("out") == ["sum"]
  })
}

test "the last note gives a total of points that no author chose" with scenarios {
  files = [
    ("kim/sum/1.in", "1 2\n"),
    ("kim/sum/1.out", "3\n"),
    ("kim/sum/groups.txt", "group subtask1 100: 1\n"),
    ("lee/sum/1.in", "5 5\n"),
    ("lee/sum/1.out", "10\n"),
    ("lee/sum/groups.txt", "group subtask01 100: 1\n"),
    ("lee/sum/gen.py", "x"),
  ]
  with_files(files, () => {
    for outcome in ["merged", "already merged"] {
      expect run_command("--out merged kim lee") == CommandResult {
        stdout: """
          sum: {outcome}, 2 tests from 2, 0 examples, 2 groups
            lee/sum: left out, as no part of a test: gen.py
            the groups are worth 200 points in all, and no author has them all

          """,
      }
    }

    expect read_file("merged/sum/groups.txt")
      == "examples:\ngroup subtask1 100: 01\ngroup subtask01 100: 02\n"
  })
}

test "an author has a group even without giving its points" with scenarios {
  files = [
    ("kim/sum/1.in", "1 2\n"),
    ("kim/sum/1.out", "3\n"),
    ("kim/sum/groups.txt", "group small 30: 1\ngroup samples 0: 1\n"),
    ("lee/sum/1.in", "5 5\n"),
    ("lee/sum/1.out", "10\n"),
    ("lee/sum/groups.txt", "group SMALL: 1\ngroup all 70: 1\n"),
    ("kim/max/1.in", "4 9\n"),
    ("kim/max/1.out", "9\n"),
    ("kim/max/groups.txt", "group small 300: 1\ngroup large: 1\n"),
    ("lee/max/1.in", "7 1\n"),
    ("lee/max/1.out", "7\n"),
    ("lee/max/groups.txt", "group large 700: 1\ngroup huge 500: 1\n"),
  ]
  with_files(files, () => {
    expect run_command("kim lee") == CommandResult {
      stdout: """
        max: can be merged, 2 tests from 2, 0 examples, 3 groups
          the groups are worth 1500 points in all, and no author has them all
        sum: can be merged, 2 tests from 2, 0 examples, 3 groups

        """,
    }
  })
}

test "only an examples line makes a test public" with scenarios {
  with_authors(() => {
    name = each("sample/1", "samples/1", "examples/1", "public/1", "예제/1", "sample1", "example")
    write_file("park/p/{name}.in", "1")
    write_file("park/p/{name}.out", "1")
    list = each("", "group examples: *", "group sample 0: *", "#examples: *", "examples: #x *")
    if list != "" { write_file("park/p/groups.txt", list) }
    expect run_command("-o out park").exit_code == 0
    expect (read_file("out/p/groups.txt") else "").starts_with("examples:\n")
    expect (read_file("out/p/renumbering.csv") else "").ends_with(",01,hidden\n")
  })
}

test "problems whose names differ in any other way stay apart" with scenarios {
  with_authors(() => {
    for problem in ["a/A1", "b/a1", "b/a01", "b/a_1", "b/a1\n"] {
      write_file("{problem}/1.in", "1")
      write_file("{problem}/1.out", problem)
    }

    lines = ["A1", "a01", "a1", "a1\u{fffd}", "a_1"].map(
      name => "{name}: can be merged, 1 test from 1, 0 examples, 0 groups\n"
    )
    expect run_command("a b") == CommandResult { stdout: lines.join("") }
  })
}

test "a Korean name from a Mac is the same problem" with scenarios {
  with_authors(() => {
    for folder in ["a/덧셈", unicode.nfd("b/덧셈")] {
      write_file("{folder}/1.in", "1")
      write_file("{folder}/1.out", "1")
    }

    expect run_command("-o out b a").stdout == "덧셈: merged, 1 test from 2, 0 examples, 0 groups\n"
  })
}

test "answers that differ by a trailing space contradict, and by a line ending don't"
    with scenarios {
  files = [
    ("lee/sum/input1.txt", "1 2\r\n"),
    ("lee/sum/output1.txt", "3 \r\n"),
    ("lee/max/01", "4 9"),
    ("lee/max/01.a", "9\r"),
  ]
  with_files(one_sum[..] + one_max + files, () => {
    expect run_command("--out merged kim lee") == CommandResult {
      exit_code: 1,
      stdout: "max: merged, 1 test from 2, 0 examples, 0 groups\n",
      stderr: """
        sum: stopped
          the input kim/sum/1.in = lee/sum/input1.txt has different answers: kim/sum/1.out against lee/sum/output1.txt

        """,
    }
  })
}

test "disputed points, or a range that misses a test, stop just that problem" with scenarios {
  files = [
    ("kim/sum/groups.txt", "group small 30: 1\n"),
    ("lee/sum/1.in", "5 5\n"),
    ("lee/sum/1.out", "10\n"),
    ("lee/sum/groups.txt", "group Small 40: 1\n"),
    ("kim/min/1.in", "4 9\n"),
    ("kim/min/1.out", "4\n"),
    ("kim/min/3.in", "7 1\n"),
    ("kim/min/3.out", "1\n"),
    ("kim/min/groups.txt", "group all 100: 1..3\n"),
  ]
  with_files(one_sum[..] + one_max + files, () => {
    expect run_command("kim lee") == CommandResult {
      exit_code: 1,
      stdout: "max: can be merged, {one_test}",
      stderr: """
        min: stopped
          kim/min/groups.txt: line 1: there's no test 2
        sum: stopped
          the group small is worth 30 in kim/sum, but 40 in lee/sum

        """,
    }
  })
}

test "a source that can't be read stops everything" with scenarios {
  with_authors(() => {
    expect run_command("-o out kim park")
      == CommandResult { exit_code: 2, stderr: "merge-tests: park: no such file or folder\n" }
    expect run_command("-o out kim/sum").exit_code == 2
    expect run_command("").exit_code == 2
  })
}

test "the output and a source can't be inside one another" with scenarios {
  with_authors(() => {
    expect run_command("-o {each("kim", "kim/merged", "lee/../kim/sum", ".")} kim")
      == CommandResult {
        exit_code: 2,
        stderr: "merge-tests: --out and kim can't be inside one another\n",
      }
  })
}

test "the output can't be inside a later source either" with scenarios {
  with_authors(() => {
    expect run_command("{each("-o", "--out")} lee/merged kim lee") == CommandResult {
      exit_code: 2,
      stderr: "merge-tests: --out and lee can't be inside one another\n",
    }

    expect names_in("lee") == ["sum"]
  })
}

test "a merged folder can be a source of the next merge" with scenarios {
  with_authors(() => {
    expect run_command("-o first kim").exit_code == 0
    expect run_command("-o second first lee").exit_code == 0
    expect run_command("-o direct kim lee").exit_code == 0
    for name in names_in("direct/sum").filter(name => name != "renumbering.csv") {
      expect read_file("second/sum/{name}") == read_file("direct/sum/{name}")
    }
  })
}

test "without --out, it reports and writes nothing" with scenarios {
  with_authors(() => {
    changes = main_host().edit_disk(disk => disk.changes_tried)
    expect run_command("kim lee") == CommandResult { stdout: "sum: can be merged, {sum_summary}" }
    expect main_host().edit_disk(disk => disk.changes_tried) == changes
  })
}

test "a merge agrees with a plain model" (first: model.Problem, second: model.Problem)
    with scenarios {
  set_time_limit(120s)
  problems = [("p", first), ("q", second)]
  with_files([], () => {
    for (name, problem) in problems { problem.write(name) }
    sources_before = files_outside_output()
    result = run_command("-o out kim lee park")

    var merged = List<Text>()
    for (name, problem) in problems {
      if problem.expect_outcome(name, result) { merged.push(name) }
    }

    expect names_in("out") == merged
    expect result.exit_code == if merged.size == problems.size { 0 } else { 1 }
    expect result.stderr.is_empty() == (result.exit_code == 0)
    expect files_outside_output() == sources_before
  })
}
