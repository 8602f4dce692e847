// Scenes of --ignore.
import unicode
import server/scenarios { CommandResult, main_host, read_file, run_command, write_file }
import ../model
import ./helpers {
  files_outside_output, make_link, make_unreadable, move, names_in, one_max, one_sum, one_test,
  run_with_each_failure, with_authors, with_files,
}

test "ignored files are named with code and documents, and no pattern is recorded" with scenarios {
  files = [
    ("kim/sum/1.in", "1 2\n"),
    ("kim/sum/1.out", "3\n"),
    ("kim/sum/groups.txt", "examples: 1\ngroup all 100: *\n"),
    ("kim/sum/1.desc", "the sample\n"),
    ("kim/sum/gen.py", "x"),
    ("kim/sum/notes.txt", "to do\n"),
    ("lee/sum/input1.txt", "5 5\r\n"),
    ("lee/sum/output1.txt", "10\r\n"),
    ("lee/sum/groups.txt", "group all: 1\n"),
    ("lee/sum/old/Notes.TXT", "done\n"),
  ]
  report = """
    2 tests from 2, 1 example, 1 group
      kim/sum: left out, as no part of a test: 1.desc, gen.py, notes.txt
      lee/sum: left out, as no part of a test: old/Notes.TXT

    """
  with_files(files, () => {
    expect run_command("--ignore notes.txt --ignore '*.desc' --out merged kim lee")
      == CommandResult { stdout: "sum: merged, {report}" }
    expect names_in("merged/sum")
      == ["01.in", "01.out", "02.in", "02.out", "groups.txt", "renumbering.csv"]

    others = "--ignore 'NOTES*' --ignore 1.desc --ignore '*.py' --ignore 'n*s.txt' --ignore '*.bak'"
    expect run_command("--out merged {others} kim lee")
      == CommandResult { stdout: "sum: already merged, {report}" }
  })
}

test "backups, programs and Korean names can be ignored, without --out too" with scenarios {
  with_files(one_sum, () => {
    memo = each("메모.txt", unicode.nfd("메모.txt"))
    for name in ["1.in~", "a.out", ".notes~", memo[..]] { write_file("kim/sum/{name}", "x") }
    note = "  kim/sum: left out, as no part of a test: 1.in~, a.out, {memo}\n"
    expect run_command("--ignore '*~' --ignore 'a.out*' --ignore '메모*' kim")
      == CommandResult { stdout: "sum: can be merged, {one_test}{note}" }
  })
}

test "a file that no pattern fits in full still stops its problem" with scenarios {
  with_files(one_sum[..] + one_max, () => {
    write_file("kim/sum/notes.txt", "x")
    write_file("kim/max/notes", "x")
    expect run_command("--ignore notes --ignore 'note?.txt' --ignore otes.txt --out merged kim")
      == CommandResult {
        exit_code: 1,
        stdout: "max: merged, {one_test}  kim/max: left out, as no part of a test: notes\n",
        stderr: "sum: stopped\n  kim/sum: can't tell whether notes.txt is an input or an answer\n",
      }
  })
}

test "patterns don't apply to folders, or to files directly in a source" with scenarios {
  with_files(one_sum[..] + one_max, () => {
    write_file("kim/max/old/2.in", "7 1\n")
    write_file("kim/max/old/2.out", "7\n")
    write_file("lee/sum.zip", "PK")
    expect run_command("--ignore old --ignore '*.zip' --out merged kim lee") == CommandResult {
      exit_code: 1,
      stdout: "max: merged, 2 tests from 2, 0 examples, 0 groups\n",
      stderr: """
        lee/sum.zip is left out, since it's in no problem's folder
        sum: stopped
          lee/sum.zip may have tests for this problem: unpack it or move it away

        """,
    }
  })
}

test "patterns don't apply to links" with scenarios {
  with_files(one_sum, () => {
    make_link("1.out", "kim/sum/notes")
    expect run_command("--ignore notes kim") == CommandResult {
      exit_code: 1,
      stderr: "sum: stopped\n  kim/sum: notes is a link, not a file\n",
    }
  })
}

test "an ignored file needn't be readable, and its name may start with a dash" with scenarios {
  with_files(one_sum, () => {
    path = "kim/sum/-o"
    write_file(path, "x")
    make_unreadable(path)
    expect run_command("--ignore -o -o out kim") == CommandResult {
      stdout: "sum: merged, {one_test}  kim/sum: left out, as no part of a test: -o\n",
    }
  })
}

test "a bad pattern, or one with --translate, stops the run with only the reason" with scenarios {
  (arguments, reason) = each(
    ("--ignore old/notes.txt --out out kim", "--ignore takes a file's name, without a /"),
    ("--ignore a --ignore / --out out kim", "--ignore takes a file's name, without a /"),
    ("--ignore '' kim", "--ignore can't take an empty pattern"),
    ("--ignore a --ignore= --out out kim", "--ignore can't take an empty pattern"),
    (
      "--ignore notes.txt --translate results.csv merged",
      "--translate can't be used with --ignore",
    ),
  )
  with_files(one_sum, () => {
    expect run_command("--out merged kim").exit_code == 0
    write_file("kim/sum/old/notes.txt", "x")
    write_file("results.csv", "submission,test,verdict\n7,kim/sum/1.in,AC\n")
    changes = main_host().edit_disk(disk => disk.changes_tried)
    expect run_command(arguments)
      == CommandResult { exit_code: 2, stderr: "merge-tests: {reason} (see --help)\n" }
    expect main_host().edit_disk(disk => disk.changes_tried) == changes
  })
}

test "no pattern publishes an example by dropping the test that hides it" with scenarios {
  with_authors(() => {
    write_file("lee/sum/old1.in", "1 2\n")
    write_file("lee/sum/old1.out", "3\n")
    expect run_command("--ignore 'old*' -o out kim lee") == CommandResult {
      exit_code: 1,
      stderr: """
        sum: stopped
          lee/sum: old1.in and old1.out may be a test, so --ignore can't leave them out: narrow the pattern or move them away

        """,
    }

    expect names_in("out").is_empty()
  })
}

test "no pattern drops a hidden test whose words end in input and output" with scenarios {
  files = [
    ("kim/sum/groups.txt", "examples: 1\ngroup all 100: *\n"),
    ("lee/sum/testinput1.txt", "1 2\n"),
    ("lee/sum/testoutput1.txt", "3\n"),
  ]
  with_files(one_sum[..] + files, () => {
    expect run_command("--ignore '*.txt' --out merged kim lee") == CommandResult {
      exit_code: 1,
      stderr: """
        sum: stopped
          lee/sum: testinput1.txt and testoutput1.txt may be a test, so --ignore can't leave them out: narrow the pattern or move them away

        """,
    }
  })
}

test "a problem's groups.txt is read, even if it fits a pattern" with scenarios {
  with_files(one_sum, () => {
    write_file("kim/sum/{each("groups.txt", "GROUPS.TXT")}", "examples: 1\ngroup all 100: *\n")
    for path in ["notes.txt", "old/my_groups.txt"] { write_file("kim/sum/{path}", "group old: 1") }
    expect run_command("--ignore '*.txt' -o out kim") == CommandResult {
      stdout: """
        sum: merged, 1 test from 1, 1 example, 1 group
          kim/sum: left out, as no part of a test: notes.txt, old/my_groups.txt

        """,
    }

    expect read_file("out/sum/groups.txt") == "examples: 01\ngroup all 100: 01\n"
  })
}

test "despite a pattern, a groups.txt is read at the top, and stops its problem in a subfolder"
    with scenarios {
  files = [
    ("kim/sum/groups.txt", "group all 100: *\n"),
    ("lee/sum/tests/1.in", "5 5\n"),
    ("lee/sum/tests/1.out", "10\n"),
    ("lee/sum/tests/groups.txt", "group all 100: *\n"),
    ("lee/sum/notes.txt", "x"),
    ("kim/max/groups.txt", "examples: 1\n"),
    ("kim/max/notes.txt", "x"),
  ]
  with_files(one_sum[..] + one_max + files, () => {
    expect run_command("--ignore '*.txt' --out merged kim lee") == CommandResult {
      exit_code: 1,
      stdout: """
        max: merged, 1 test from 1, 1 example, 0 groups
          kim/max: left out, as no part of a test: notes.txt

        """,
      stderr: "sum: stopped\n  lee/sum: can't tell whether tests/groups.txt is an input or an answer\n",
    }

    expect names_in("merged") == ["max"]
  })
}

test "no pattern changes what becomes of a groups.txt, wherever it is and whatever it holds"
    with scenarios {
  set_time_limit(120s)
  folders = each("", "tests/", "a/b/c/", "in/", "in/ out/", "입력/ 정답/").split(' ').list()
  name = each("groups.txt", "GROUPS.TXT")
  list = each("", "examples: 1", "examples: 7", "group all 100: *", "grop")
  with_files(one_sum, () => {
    for folder in folders { write_file("kim/sum/{folder}{name}", list) }
    result = run_command("kim")
    for pattern in ["groups.txt", "'*.TXT'", "'g*'"] {
      expect run_command("--ignore {pattern} kim") == result
    }

    for folder in folders.filter(folder => folder != "") {
      expect result.exit_code == 1 and result.stderr.contains("{folder}{name}")
    }
  })
}

type ListFault = misspelled | not_utf8 | second

test "a faulty or a second groups.txt stops its problem, even if it fits a pattern" with scenarios {
  with_files(one_sum, () => {
    match each(ListFault.all) {
      :misspelled => write_file("kim/sum/groups.txt", "grop all: 1")
      :not_utf8 => write_file("kim/sum/groups.txt", concat(["group ", [0xbf, 0xb9], ": 1"]))
      :second => for name in ["Groups", "groups"] { write_file("kim/sum/{name}.txt", "group a: 1") }
    }

    result = run_command("--ignore groups.txt kim")
    expect result.exit_code == 1 and result == run_command("kim")
  })
}

test "a merge with patterns agrees with a plain model" (littered: model.Littered) with scenarios {
  set_time_limit(120s)
  with_files([], () => {
    littered.write()
    sources_before = files_outside_output()
    result = run_command("{littered.options()} -o out kim lee park")

    is_merged = littered.expect_outcome(result)
    expect names_in("out").size == if is_merged { 1 } else { 0 }
    expect result.exit_code == if is_merged { 0 } else { 1 }
    expect files_outside_output() == sources_before
  })
}

test "whichever call fails, a list that fits a pattern keeps its groups" with scenarios {
  set_time_limit(120s)
  with_authors(() => {
    whole = run_command("kim lee")
    result = run_with_each_failure("--ignore groups.txt kim lee")
    expect result == whole or (result.exit_code != 0 and result.stdout.is_empty())
  })
}
