// These tests run the real main on a simulated machine.
import csv
import file_details
import io
import unicode
import server/scenarios {
  CommandResult, main_host, read_file, remove_file, run_command, write_file,
}
import ./model
import ./scenes/helpers {
  files_outside_output, last_call, move, names_in, one_test, sum_summary, with_authors, with_files,
}

test "two authors' tests become one numbered set" with scenarios {
  with_authors(() => {
    expect run_command("-o out kim lee") == CommandResult { stdout: "sum: merged, {sum_summary}" }
    expect names_in("out/sum")
      == ["01.in", "01.out", "02.in", "02.out", "03.in", "03.out", "groups.txt", "renumbering.csv"]
    expect read_file("out/sum/02.in") == "5 5\n" and read_file("out/sum/02.out") == "10\n"
    expect read_file("out/sum/03.in") == "900 100\r\n" and read_file("out/sum/03.out") == "1000\r\n"
    expect read_file("out/sum/groups.txt")
      == "examples: 01\ngroup small 30: 01..02\ngroup all 70: @small 02..03\n"
    expect read_file("out/sum/renumbering.csv") == """
      old_input,old_answer,new_test,visibility
      kim/sum/1.in,kim/sum/1.out,01,public
      kim/sum/2.in,kim/sum/2.out,02,hidden
      lee/sum/input1.txt,lee/sum/output1.txt,03,hidden
      lee/sum/input2.txt,lee/sum/output2.txt,02,hidden

      """
  })
}

test "a word that ends in input or output says which a file is" with scenarios {
  files = [
    ("kim/sum/예제입력1.txt", "1 2\n"),
    ("kim/sum/예제출력1.txt", "3\n"),
    ("kim/sum/예제입력2.txt", "5 5\n"),
    ("kim/sum/예제정답2.txt", "10\n"),
    ("kim/sum/groups.txt", "examples: 예제1 예제2\ngroup all 100: *\n"),
    ("lee/sum/testinput1.txt", "1 2\r\n"),
    ("lee/sum/TestOutput01.txt", "3\r\n"),
    ("lee/sum/noinput_in.txt", "\n"),
    ("lee/sum/noinput_out.txt", "0\n"),
    ("lee/sum/groups.txt", "group all: test1 noinput\n"),
  ]
  with_files(files, () => {
    expect run_command("--out merged kim lee") == CommandResult {
      stdout: """
        sum: merged, 3 tests from 4, 1 example, 1 group
          kim/sum/예제입력1.txt is no longer an example, since lee/sum/testinput1.txt is the same and is hidden

        """,
    }
  })
}

test "a contradiction stops that problem alone" with scenarios {
  with_authors(() => {
    for (path, text) in [
      ("kim/max/1.in", "1"),
      ("kim/max/1.out", "1"),
      ("lee/max/7", "1\r\n"),
      ("lee/max/7.a", "2"),
    ] {
      write_file(path, text)
    }

    expect run_command("-o out kim lee") == CommandResult {
      exit_code: 1,
      stdout: "sum: merged, {sum_summary}",
      stderr: "max: stopped\n  the input kim/max/1.in = lee/max/7 has different answers: kim/max/1.out against lee/max/7.a\n",
    }

    expect names_in("out") == ["sum"]
  })
}

test "every author's mistakes are reported at once" with scenarios {
  with_authors(() => {
    write_file("kim/sum/3\u{1b}[2J.in", "")
    write_file("lee/sum/groups.txt", "group all: 1..3")
    expect run_command("-o out kim lee") == CommandResult {
      exit_code: 1,
      stderr: """
        sum: stopped
          kim/sum: the input 3\u{fffd}[2J.in has no answer
          lee/sum/groups.txt: line 1: there's no test 3

        """,
    }
  })
}

test "clutter is passed over, and other files are named" with scenarios {
  with_authors(() => {
    for path in ["sum/.DS_Store", "sum/.git/1.in", "__MACOSX/sum/1.in", "sum/gen.py", "max.zip"] {
      write_file("kim/{path}", "")
    }

    expect run_command("-o out kim lee") == CommandResult {
      exit_code: 1,
      stdout: "sum: merged, {sum_summary}  kim/sum: left out, as no part of a test: gen.py\n",
      stderr: "kim/max.zip is left out, since it's in no problem's folder\n",
    }
  })
}

test "the volumes of split archives stop their problem" with scenarios {
  files = [
    ("kim/sum/1.in", "1 2\n"),
    ("kim/sum/1.out", "3\n"),
    ("kim/sum/groups.txt", "examples: 1\n"),
    ("lee/sum/input.tar.gz.00", "packed inputs"),
    ("lee/sum/output.tar.gz.00", "packed answers"),
    ("lee/sum/groups.txt", "group all 100: *\n"),
    ("lee/max/in/data.7Z.001", "packed inputs"),
    ("lee/max/out/data.7Z.001", "packed answers"),
    ("lee/zip/zip.in.1", "aab\n"),
    ("lee/zip/zip.out.1", "a2b1\n"),
    ("lee/zip/2.zip.in", "c\n"),
    ("lee/zip/2.zip.out", "c1\n"),
  ]
  with_files(files, () => {
    expect run_command("--out merged kim lee") == CommandResult {
      exit_code: 1,
      stdout: "zip: merged, 2 tests from 2, 0 examples, 0 groups\n",
      stderr: """
        max: stopped
          lee/max: can't tell whether in/data.7Z.001 is an input or an answer
          lee/max: can't tell whether out/data.7Z.001 is an input or an answer
        sum: stopped
          lee/sum: can't tell whether input.tar.gz.00 is an input or an answer
          lee/sum: can't tell whether output.tar.gz.00 is an input or an answer

        """,
    }

    expect names_in("merged") == ["zip"]
  })
}

test "an editor's backups stop their problem until they're ignored" with scenarios {
  files = [
    ("kim/sum/sum.in.1", "1 2\n"),
    ("kim/sum/sum.out.1", "3\n"),
    ("kim/sum/sum.in.1~", "1 1\n"),
    ("kim/sum/sum.out.1~", "9\n"),
    ("kim/sum/groups.txt", "group all 100: *\n"),
    ("lee/max/input1", "4 9\n"),
    ("lee/max/output1", "9\n"),
    ("lee/max/input1~", "4 8\n"),
    ("lee/max/output1~", "4\n"),
  ]
  with_files(files, () => {
    expect run_command("--out merged kim lee") == CommandResult {
      exit_code: 1,
      stderr: """
        max: stopped
          lee/max: can't tell whether input1~ is an input or an answer
          lee/max: can't tell whether output1~ is an input or an answer
        sum: stopped
          kim/sum: can't tell whether sum.in.1~ is an input or an answer
          kim/sum: can't tell whether sum.out.1~ is an input or an answer

        """,
    }

    expect run_command("--ignore '*~' --out merged kim lee") == CommandResult {
      stdout: """
        max: merged, 1 test from 1, 0 examples, 0 groups
          lee/max: left out, as no part of a test: input1~, output1~
        sum: merged, 1 test from 1, 0 examples, 1 group
          kim/sum: left out, as no part of a test: sum.in.1~, sum.out.1~

        """,
    }
  })
}

test "an input and an answer that are named as documents stop their problem" with scenarios {
  files = [
    ("kim/max/1.in", "4 9\n"),
    ("kim/max/1.out", "9\n"),
    ("kim/tags/in/1.txt", "a\n"),
    ("kim/tags/out/1.txt", "0\n"),
    ("kim/tags/in/3.html", "<b>\n"),
    ("kim/tags/out/3.html", "1\n"),
    ("kim/tags/groups.txt", "group all 100: *\n"),
    ("kim/words/secret/입력/1.txt", "a\n"),
    ("kim/words/secret/정답/1.txt", "1\n"),
    ("kim/words/secret/입력/License.txt", "a b\n"),
    ("kim/words/secret/정답/license.txt", "2\n"),
  ]
  with_files(files, () => {
    expect run_command("--out merged kim") == CommandResult {
      exit_code: 1,
      stdout: "max: merged, {one_test}",
      stderr: """
        tags: stopped
          kim/tags: in/3.html and out/3.html may be a test, but are named as code or documents: rename them or move them away
        words: stopped
          kim/words: secret/입력/License.txt and secret/정답/license.txt may be a test, but are named as code or documents: rename them or move them away

        """,
    }

    expect names_in("merged") == ["max"]
  })
}

test "other code and documents are left out, even in those folders" with scenarios {
  with_files([("kim/tags/in/1.txt", "a\n"), ("kim/tags/out/1.txt", "0\n")], () => {
    paths = [
      "in/desktop.ini", "in/gen.py", "out/desktop.ini", "out/solve.py", "statement/input.tex",
      "statement/output.tex",
    ]
    for path in paths { write_file("kim/tags/{path}", "x") }
    note = "  kim/tags: left out, as no part of a test: {paths.join(", ")}\n"
    expect run_command("--out merged kim")
      == CommandResult { stdout: "tags: merged, {one_test}{note}" }
  })
}

test "the last note gives a total of points that no author chose" with scenarios {
  files = [
    ("kim/sum/1.in", "1 2\n"),
    ("kim/sum/1.out", "3\n"),
    ("kim/sum/groups.txt", "group subtask1 100: 1\n"),
    ("lee/sum/1.in", "5 5\n"),
    ("lee/sum/1.out", "10\n"),
    ("lee/sum/groups.txt", "group subtask01 100: 1\n"),
    ("lee/sum/gen.py", "x"),
  ]
  with_files(files, () => {
    for outcome in ["merged", "already merged"] {
      expect run_command("--out merged kim lee") == CommandResult {
        stdout: """
          sum: {outcome}, 2 tests from 2, 0 examples, 2 groups
            lee/sum: left out, as no part of a test: gen.py
            the groups are worth 200 points in all, and no author has them all

          """,
      }
    }

    expect read_file("merged/sum/groups.txt")
      == "examples:\ngroup subtask1 100: 01\ngroup subtask01 100: 02\n"
  })
}

test "an author has a group even without giving its points" with scenarios {
  files = [
    ("kim/sum/1.in", "1 2\n"),
    ("kim/sum/1.out", "3\n"),
    ("kim/sum/groups.txt", "group small 30: 1\ngroup samples 0: 1\n"),
    ("lee/sum/1.in", "5 5\n"),
    ("lee/sum/1.out", "10\n"),
    ("lee/sum/groups.txt", "group SMALL: 1\ngroup all 70: 1\n"),
    ("kim/max/1.in", "4 9\n"),
    ("kim/max/1.out", "9\n"),
    ("kim/max/groups.txt", "group small 300: 1\ngroup large: 1\n"),
    ("lee/max/1.in", "7 1\n"),
    ("lee/max/1.out", "7\n"),
    ("lee/max/groups.txt", "group large 700: 1\ngroup huge 500: 1\n"),
  ]
  with_files(files, () => {
    expect run_command("kim lee") == CommandResult {
      stdout: """
        max: can be merged, 2 tests from 2, 0 examples, 3 groups
          the groups are worth 1500 points in all, and no author has them all
        sum: can be merged, 2 tests from 2, 0 examples, 3 groups

        """,
    }
  })
}

// Clutter as NOTES.md defines it. This mustn't call the program's own test.
fn may_be_ignored(path: Str) -> Bool {
  "/{path}".contains("/.") or "/{path}/".contains("/__MACOSX/")
}

// Names that other tools skip, or that are nearly clutter, and each mark at each end of a name.
fn odd_names() -> List<Text> {
  marks = List.filled_by(95, at => "{Char(u8(32 + at))}").filter(mark => mark != "/")
  words = "__MACOSX __macosx __MACOSX2 x__MACOSX __pycache__ node_modules CVS tmp old build 예제"
  words.words().map(word => Text(word)) + marks.flat_map(mark => ["{mark}xy", "yx{mark}"])
}

test "every test that isn't clutter is in the table, whatever it's called" with scenarios {
  set_time_limit(120s)
  (before, after) = each(("", "-"), ("", "/"), ("deep/er/", "/"))
  scenarios.run(main, autostart: false, () => {
    var expected = Set<(Text, Text)>()
    for at, name in odd_names() {
      stem = "kim/p/{before}{name}{after}{at}"
      for ending in ["in", "out"] { write_file("{stem}.{ending}", "1") }
      if not may_be_ignored(stem) { expected.add(("{stem}.in", "{stem}.out")) }
    }

    expect run_command("-o out kim")
      == CommandResult { stdout: "p: merged, 1 test from {expected.size}, 0 examples, 0 groups\n" }

    rows = csv.rows(read_file("out/p/renumbering.csv") else "", ',')
    expect Set.of(rows[1..].map(row => (row[0], row[1]))) == expected
  })
}

// Where a file that isn't part of a test may be, and the text around its name there and in the
// report.
table Extra   | path_start: Str | path_end: Str | report_start: Str | report_end: Str {
  unknown     | "sum/"          | ".q"          | "whether "        | ".q is"
  lone_input  | "sum/"          | ".in"         | ""                | ".in"
  accessory   | "sum/"          | "/gen.py"     | " "               | "/gen.py"
  stray       | ""              | ""            | "kim/"            | " is left out"
  own_problem | ""              | "/7.q"        | "kim/"            | ": can't tell"
}

test "every other file is named in the report, unless it's clutter" with scenarios {
  set_time_limit(120s)
  extra = each(Extra.all)
  with_authors(() => {
    for name in odd_names() {
      write_file("kim/{extra.path_start}{name}{extra.path_end}", "")
    }

    result = run_command("kim lee")
    report = result.stdout + result.stderr
    for name in odd_names() {
      expect report.contains("{extra.report_start}{name}{extra.report_end}")
        != may_be_ignored("{name}{extra.path_end}")
    }
  })
}

test "the group list is found in any case" with scenarios {
  with_authors(() => {
    remove_file("kim/sum/groups.txt")
    write_file("kim/sum/{each("Groups.txt", "GROUPS.TXT")}", "examples: 2\ngroup small: 1")
    expect run_command("-o out kim").exit_code == 0
    expect read_file("out/sum/groups.txt") == "examples: 02\ngroup small: 01\n"
  })
}

test "a second group list isn't passed over" with scenarios {
  with_authors(() => {
    write_file("kim/sum/{each("Groups.txt", "old/groups.txt")}", "examples: 2")
    result = run_command("-o out kim")
    expect result.exit_code == 1 and result.stderr.contains("groups.txt is an input or an answer")
    expect names_in("out").is_empty()
  })
}

test "only an examples line makes a test public" with scenarios {
  with_authors(() => {
    name = each("sample/1", "samples/1", "examples/1", "public/1", "예제/1", "sample1", "example")
    write_file("park/p/{name}.in", "1")
    write_file("park/p/{name}.out", "1")
    list = each("", "group examples: *", "group sample 0: *", "#examples: *", "examples: #x *")
    if list != "" { write_file("park/p/groups.txt", list) }
    expect run_command("-o out park").exit_code == 0
    expect (read_file("out/p/groups.txt") else "").starts_with("examples:\n")
    expect (read_file("out/p/renumbering.csv") else "").ends_with(",01,hidden\n")
  })
}

test "problems whose names differ in any other way stay apart" with scenarios {
  with_authors(() => {
    for problem in ["a/A1", "b/a1", "b/a01", "b/a_1", "b/a1\n"] {
      write_file("{problem}/1.in", "1")
      write_file("{problem}/1.out", problem)
    }

    lines = ["A1", "a01", "a1", "a1\u{fffd}", "a_1"].map(
      name => "{name}: can be merged, 1 test from 1, 0 examples, 0 groups\n"
    )
    expect run_command("a b") == CommandResult { stdout: lines.join("") }
  })
}

test "a Korean name from a Mac is the same problem" with scenarios {
  with_authors(() => {
    for folder in ["a/덧셈", unicode.nfd("b/덧셈")] {
      write_file("{folder}/1.in", "1")
      write_file("{folder}/1.out", "1")
    }

    expect run_command("-o out b a").stdout == "덧셈: merged, 1 test from 2, 0 examples, 0 groups\n"
  })
}

test "a link stops its problem" with scenarios {
  with_authors(() => {
    main_host().run_function(() => {
      file_details.make_symlink("1.out", "kim/sum/3.out")
      file_details.make_symlink("sum", "kim/max")
    })

    expect run_command("-o out kim lee") == CommandResult {
      exit_code: 1,
      stderr: """
        max: stopped
          kim/max: it's a symbolic link, which isn't followed
        sum: stopped
          kim/sum: 3.out is a link, not a file

        """,
    }
  })
}

test "a file or a folder that can't be read stops its problem" with scenarios {
  with_authors(() => {
    write_file("lee/sum/more/1.in", "1 2\n")
    write_file("lee/sum/more/1.out", "3\n")
    path = "lee/{each("sum", "sum/groups.txt", "sum/more", "sum/more/1.in", "sum/more/1.out")}"
    main_host()
      .run_function(() => file_details.set_metadata(io.Folder.open_to_edit("."), path, mode: 0))
    result = run_command("-o out kim lee")
    expect result.exit_code == 1 and result.stderr.starts_with("sum: stopped\n  {path}")
    expect names_in("out").is_empty()
  })
}

test "whichever call fails, no author's test is passed over" with scenarios {
  set_time_limit(120s)
  with_authors(() => {
    // If Lee's copy were missed or read in part, Kim's example would be public.
    write_file("lee/sum/more/1.in", "1 2\n")
    write_file("lee/sum/more/1.out", "3\n")
    whole = run_command("kim lee")
    expect whole.stdout.starts_with("sum: can be merged, 3 tests from 5, 0 examples, 2 groups\n")

    call = each(0..=last_call)
    main_host().edit_disk(disk => disk.failing_calls = [call])
    result = run_command("kim lee")
    expect result == whole or (result.exit_code != 0 and result.stdout.is_empty())
    if call == last_call {
      // So none was left out.
      expect main_host().edit_disk(disk => not disk.failing_calls.is_empty())
    }
  })
}

test "a source that can't be read stops everything" with scenarios {
  with_authors(() => {
    expect run_command("-o out kim park")
      == CommandResult { exit_code: 2, stderr: "merge-tests: park: no such file or folder\n" }
    expect run_command("-o out kim/sum").exit_code == 2
    expect run_command("").exit_code == 2
  })
}

test "the output and a source can't be inside one another" with scenarios {
  with_authors(() => {
    expect run_command("-o {each("kim", "kim/merged", "lee/../kim/sum", ".")} kim")
      == CommandResult {
        exit_code: 2,
        stderr: "merge-tests: --out and kim can't be inside one another\n",
      }
  })
}

test "the output can't be inside a later source either" with scenarios {
  with_authors(() => {
    expect run_command("-o lee/merged kim lee") == CommandResult {
      exit_code: 2,
      stderr: "merge-tests: --out and lee can't be inside one another\n",
    }

    expect names_in("lee") == ["sum"]
  })
}

test "a merged folder can be a source of the next merge" with scenarios {
  with_authors(() => {
    expect run_command("-o first kim").exit_code == 0
    expect run_command("-o second first lee").exit_code == 0
    expect run_command("-o direct kim lee").exit_code == 0
    for name in names_in("direct/sum").filter(name => name != "renumbering.csv") {
      expect read_file("second/sum/{name}") == read_file("direct/sum/{name}")
    }
  })
}

test "without --out, it reports and writes nothing" with scenarios {
  with_authors(() => {
    changes = main_host().edit_disk(disk => disk.changes_tried)
    expect run_command("kim lee") == CommandResult { stdout: "sum: can be merged, {sum_summary}" }
    expect main_host().edit_disk(disk => disk.changes_tried) == changes
  })
}

test "a merge agrees with a plain model" (first: model.Problem, second: model.Problem)
    with scenarios {
  set_time_limit(120s)
  problems = [("p", first), ("q", second)]
  scenarios.run(main, autostart: false, () => {
    for (name, problem) in problems { problem.write(name) }
    sources_before = files_outside_output()
    result = run_command("-o out kim lee park")

    var merged = List<Text>()
    for (name, problem) in problems {
      if problem.expect_outcome(name, result) { merged.push(name) }
    }

    expect names_in("out") == merged
    expect result.exit_code == if merged.size == problems.size { 0 } else { 1 }
    expect result.stderr.is_empty() == (result.exit_code == 0)
    expect files_outside_output() == sources_before
  })
}
