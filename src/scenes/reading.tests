// Scenes of reading a problem's folder: which files are tests, which are left out, and which stop
// it.
import csv
import server/scenarios { CommandResult, read_file, remove_file, run_command, write_file }
import ./helpers {
  make_link, make_unreadable, move, names_in, one_test, run_with_each_failure, sum_summary,
  with_authors, with_files, write_test,
}

test "a word that ends in input or output says which a file is" with scenarios {
  files = [
    ("kim/sum/예제입력1.txt", "1 2\n"),
    ("kim/sum/예제출력1.txt", "3\n"),
    ("kim/sum/예제입력2.txt", "5 5\n"),
    ("kim/sum/예제정답2.txt", "10\n"),
    ("kim/sum/groups.txt", "examples: 예제1 예제2\ngroup all 100: *\n"),
    ("lee/sum/testinput1.txt", "1 2\r\n"),
    ("lee/sum/TestOutput01.txt", "3\r\n"),
    ("lee/sum/noinput_in.txt", "\n"),
    ("lee/sum/noinput_out.txt", "0\n"),
    ("lee/sum/groups.txt", "group all: test1 noinput\n"),
  ]
  with_files(files, () => {
    expect run_command("--out merged kim lee") == CommandResult {
      stdout: """
        sum: merged, 3 tests from 4, 1 example, 1 group
          kim/sum/예제입력1.txt is no longer an example, since lee/sum/testinput1.txt is the same and is hidden

        """,
    }
  })
}

test "every author's mistakes are reported at once" with scenarios {
  with_authors(() => {
    write_file("kim/sum/3\u{1b}[2J.in", "")
    write_file("lee/sum/groups.txt", "group all: 1..3")
    expect run_command("-o out kim lee") == CommandResult {
      exit_code: 1,
      stderr: """
        sum: stopped
          kim/sum: the input 3\u{fffd}[2J.in has no answer
          lee/sum/groups.txt: line 1: there's no test 3

        """,
    }
  })
}

test "clutter is passed over, and other files are named" with scenarios {
  with_authors(() => {
    for path in ["sum/.DS_Store", "sum/.git/1.in", "__MACOSX/sum/1.in", "sum/gen.py", "max.zip"] {
      write_file("kim/{path}", "")
    }

    expect run_command("-o out kim lee") == CommandResult {
      exit_code: 1,
      stdout: "sum: merged, {sum_summary}  kim/sum: left out, as no part of a test: gen.py\n",
      stderr: "kim/max.zip is left out, since it's in no problem's folder\n",
    }
  })
}

test "the volumes of split archives stop their problem" with scenarios {
  files = [
    ("kim/sum/1.in", "1 2\n"),
    ("kim/sum/1.out", "3\n"),
    ("kim/sum/groups.txt", "examples: 1\n"),
    ("lee/sum/input.tar.gz.00", "packed inputs"),
    ("lee/sum/output.tar.gz.00", "packed answers"),
    ("lee/sum/groups.txt", "group all 100: *\n"),
    ("lee/max/in/data.7Z.001", "packed inputs"),
    ("lee/max/out/data.7Z.001", "packed answers"),
    ("lee/zip/zip.in.1", "aab\n"),
    ("lee/zip/zip.out.1", "a2b1\n"),
    ("lee/zip/2.zip.in", "c\n"),
    ("lee/zip/2.zip.out", "c1\n"),
  ]
  with_files(files, () => {
    expect run_command("--out merged kim lee") == CommandResult {
      exit_code: 1,
      stdout: "zip: merged, 2 tests from 2, 0 examples, 0 groups\n",
      stderr: """
        max: stopped
          lee/max: can't tell whether in/data.7Z.001 is an input or an answer
          lee/max: can't tell whether out/data.7Z.001 is an input or an answer
        sum: stopped
          lee/sum: can't tell whether input.tar.gz.00 is an input or an answer
          lee/sum: can't tell whether output.tar.gz.00 is an input or an answer

        """,
    }

    expect names_in("merged") == ["zip"]
  })
}

test "an editor's backups stop their problem until they're ignored" with scenarios {
  files = [
    ("kim/sum/sum.in.1", "1 2\n"),
    ("kim/sum/sum.out.1", "3\n"),
    ("kim/sum/sum.in.1~", "1 1\n"),
    ("kim/sum/sum.out.1~", "9\n"),
    ("kim/sum/groups.txt", "group all 100: *\n"),
    ("lee/max/input1", "4 9\n"),
    ("lee/max/output1", "9\n"),
    ("lee/max/input1~", "4 8\n"),
    ("lee/max/output1~", "4\n"),
  ]
  with_files(files, () => {
    expect run_command("--out merged kim lee") == CommandResult {
      exit_code: 1,
      stderr: """
        max: stopped
          lee/max: can't tell whether input1~ is an input or an answer
          lee/max: can't tell whether output1~ is an input or an answer
        sum: stopped
          kim/sum: can't tell whether sum.in.1~ is an input or an answer
          kim/sum: can't tell whether sum.out.1~ is an input or an answer

        """,
    }

    expect run_command("--ignore '*~' --out merged kim lee") == CommandResult {
      stdout: """
        max: merged, 1 test from 1, 0 examples, 0 groups
          lee/max: left out, as no part of a test: input1~, output1~
        sum: merged, 1 test from 1, 0 examples, 1 group
          kim/sum: left out, as no part of a test: sum.in.1~, sum.out.1~

        """,
    }
  })
}

test "an input and an answer that are named as documents stop their problem" with scenarios {
  files = [
    ("kim/max/1.in", "4 9\n"),
    ("kim/max/1.out", "9\n"),
    ("kim/tags/in/1.txt", "a\n"),
    ("kim/tags/out/1.txt", "0\n"),
    ("kim/tags/in/3.html", "<b>\n"),
    ("kim/tags/out/3.html", "1\n"),
    ("kim/tags/groups.txt", "group all 100: *\n"),
    ("kim/words/secret/입력/1.txt", "a\n"),
    ("kim/words/secret/정답/1.txt", "1\n"),
    ("kim/words/secret/입력/License.txt", "a b\n"),
    ("kim/words/secret/정답/license.txt", "2\n"),
  ]
  with_files(files, () => {
    expect run_command("--out merged kim") == CommandResult {
      exit_code: 1,
      stdout: "max: merged, {one_test}",
      stderr: """
        tags: stopped
          kim/tags: in/3.html and out/3.html may be a test, but are named as code or documents: rename them or move them away
        words: stopped
          kim/words: secret/입력/License.txt and secret/정답/license.txt may be a test, but are named as code or documents: rename them or move them away

        """,
    }

    expect names_in("merged") == ["max"]
  })
}

test "other code and documents are left out, even in those folders" with scenarios {
  with_files([("kim/tags/in/1.txt", "a\n"), ("kim/tags/out/1.txt", "0\n")], () => {
    paths = [
      "in/desktop.ini", "in/gen.py", "out/desktop.ini", "out/solve.py", "statement/input.tex",
      "statement/output.tex",
    ]
    for path in paths { write_file("kim/tags/{path}", "x") }
    note = "  kim/tags: left out, as no part of a test: {paths.join(", ")}\n"
    expect run_command("--out merged kim")
      == CommandResult { stdout: "tags: merged, {one_test}{note}" }
  })
}

// Clutter as NOTES.md defines it. This mustn't call the program's own test.
fn may_be_ignored(path: Str) -> Bool {
  "/{path}".contains("/.") or "/{path}/".contains("/__MACOSX/")
}

// Names that other tools skip, or that are nearly clutter, and each mark at each end of a name.
fn odd_names() -> List<Text> {
  marks = List.filled_by(95, at => "{Char(u8(32 + at))}").filter(mark => mark != "/")
  words = "__MACOSX __macosx __MACOSX2 x__MACOSX __pycache__ node_modules CVS tmp old build 예제"
  words.words().map(word => Text(word)) + marks.flat_map(mark => ["{mark}xy", "yx{mark}"])
}

test "every test that isn't clutter is in the table, whatever it's called" with scenarios {
  set_time_limit(120s)
  (before, after) = each(("", "-"), ("", "/"), ("deep/er/", "/"))
  with_files([], () => {
    var expected = Set<(Text, Text)>()
    for at, name in odd_names() {
      stem = "kim/p/{before}{name}{after}{at}"
      write_test("{stem}")
      if not may_be_ignored(stem) { expected.add(("{stem}.in", "{stem}.out")) }
    }

    expect run_command("-o out kim")
      == CommandResult { stdout: "p: merged, 1 test from {expected.size}, 0 examples, 0 groups\n" }

    rows = csv.rows(read_file("out/p/renumbering.csv") else "", ',')
    expect Set.of(rows[1..].map(row => (row[0], row[1]))) == expected
  })
}

// Where a file that isn't part of a test may be, and the text around its name there and in the
// report.
table Extra   | path_start: Str | path_end: Str | report_start: Str | report_end: Str {
  unknown     | "sum/"          | ".q"          | "whether "        | ".q is"
  lone_input  | "sum/"          | ".in"         | ""                | ".in"
  accessory   | "sum/"          | "/gen.py"     | " "               | "/gen.py"
  stray       | ""              | ""            | "kim/"            | " is left out"
  own_problem | ""              | "/7.q"        | "kim/"            | ": can't tell"
}

test "every other file is named in the report, unless it's clutter" with scenarios {
  set_time_limit(120s)
  extra = each(Extra.all)
  with_authors(() => {
    for name in odd_names() {
      write_file("kim/{extra.path_start}{name}{extra.path_end}", "")
    }

    result = run_command("kim lee")
    report = result.stdout + result.stderr
    for name in odd_names() {
      expect report.contains("{extra.report_start}{name}{extra.report_end}")
        != may_be_ignored("{name}{extra.path_end}")
    }
  })
}

test "the group list is found in any case" with scenarios {
  with_authors(() => {
    remove_file("kim/sum/groups.txt")
    write_file("kim/sum/{each("Groups.txt", "GROUPS.TXT")}", "examples: 2\ngroup small: 1")
    expect run_command("-o out kim").exit_code == 0
    expect read_file("out/sum/groups.txt") == "examples: 02\ngroup small: 01\n"
  })
}

test "a second group list isn't passed over" with scenarios {
  with_authors(() => {
    write_file("kim/sum/{each("Groups.txt", "old/groups.txt")}", "examples: 2")
    result = run_command("-o out kim")
    expect result.exit_code == 1 and result.stderr.contains("groups.txt is an input or an answer")
    expect names_in("out").is_empty()
  })
}

test "a link stops its problem" with scenarios {
  with_authors(() => {
    make_link("1.out", "kim/sum/3.out")
    make_link("sum", "kim/max")
    expect run_command("-o out kim lee") == CommandResult {
      exit_code: 1,
      stderr: """
        max: stopped
          kim/max: it's a symbolic link, which isn't followed
        sum: stopped
          kim/sum: 3.out is a link, not a file

        """,
    }
  })
}

test "a file or a folder that can't be read stops its problem" with scenarios {
  with_authors(() => {
    write_file("lee/sum/more/1.in", "1 2\n")
    write_file("lee/sum/more/1.out", "3\n")
    path = "lee/{each("sum", "sum/groups.txt", "sum/more", "sum/more/1.in", "sum/more/1.out")}"
    make_unreadable(path)
    result = run_command("-o out kim lee")
    expect result.exit_code == 1 and result.stderr.starts_with("sum: stopped\n  {path}")
    expect names_in("out").is_empty()
  })
}

test "whichever call fails, no author's test is passed over" with scenarios {
  set_time_limit(120s)
  with_authors(() => {
    // If Lee's copy were missed or read in part, Kim's example would be public.
    write_file("lee/sum/more/1.in", "1 2\n")
    write_file("lee/sum/more/1.out", "3\n")
    whole = run_command("kim lee")
    expect whole.stdout.starts_with("sum: can be merged, 3 tests from 5, 0 examples, 2 groups\n")

    result = run_with_each_failure("kim lee")
    expect result == whole or (result.exit_code != 0 and result.stdout.is_empty())
  })
}
