// Scenes of --translate and --scores.
import unicode
import server/scenarios { CommandResult, read_file, remove_file, run_command, write_file }
import ../model
import ./helpers { all_files, one_sum, run_with_each_failure, with_files }

const site_and_lee = [
  ("site/sum/1.in", "1 2\n"),
  ("site/sum/1.out", "3\n"),
  ("site/sum/2.in", "5 5\n"),
  ("site/sum/2.out", "10\n"),
  ("site/sum/3.in", "5 5\r\n"),
  ("site/sum/3.out", "10\r\n"),
  ("site/sum/4.in", "9 9\n"),
  ("site/sum/4.out", "18\n"),
  ("site/sum/groups.txt", "examples: 1\ngroup small 30: 1..3\ngroup all 70: @small 4\n"),
  ("lee/sum/input1.txt", "900 100\n"),
  ("lee/sum/output1.txt", "1000\n"),
  ("lee/sum/input2.txt", "9 9\r\n"),
  ("lee/sum/output2.txt", "18\r\n"),
  ("lee/sum/groups.txt", "group all: *\n"),
  ("site/max/1.in", "4 9\n"),
  ("site/max/1.out", "9\n"),
  ("lee/max/1.in", "7 1\n"),
  ("lee/max/1.out", "7\n"),
]

const site_results = """
  submission,test,verdict,ms
  20,site/sum/4.in,AC,40
  7,site/max/1.in,AC,3
  20,site/sum/1.in,AC,1
  20,site/sum/3.in,AC,5
  20,site/sum/2.in,AC,2
  31,site/sum/1.in,AC,1
  31,site/sum/2.in,AC,2
  31,site/sum/3.in,RE,0
  31,site/sum/4.in,TLE,2000
  32,lee/sum/input1.txt,AC,9
  32,lee/sum/input2.txt,,0
  32,site/sum/4.in,AC,8

  """

const first_translated = """
  submission,test,verdict,ms
  20,merged/sum/01.in,AC,1
  20,merged/sum/02.in,AC,5
  20,merged/sum/03.in,AC,40
  20,merged/sum/04.in,,
  7,merged/max/01.in,AC,3
  7,merged/max/02.in,,

  """

fn with_merged_site(scene: fn()) {
  with_files(site_and_lee, () => {
    expect run_command("--out merged site lee") == CommandResult {
      stdout: """
        max: merged, 2 tests from 2, 0 examples, 0 groups
        sum: merged, 4 tests from 6, 1 example, 2 groups

        """,
    }

    write_file("results.csv", site_results)
    scene()
  })
}

test "results are printed under the new numbers, even if the authors' folders are gone"
    with scenarios {
  with_merged_site(() => {
    if each(false, true) {
      for (path, _) in site_and_lee { remove_file(path) }
    }

    expect run_command("--translate results.csv merged") == CommandResult {
      stdout: first_translated + """
        31,merged/sum/01.in,AC,1
        31,merged/sum/02.in,,
        31,merged/sum/03.in,TLE,2000
        31,merged/sum/04.in,,
        32,merged/sum/01.in,,
        32,merged/sum/02.in,,
        32,merged/sum/03.in,AC,8
        32,merged/sum/04.in,AC,9

        """,
    }
  })
}

test "what's printed can be translated again after the next merge" with scenarios {
  with_merged_site(() => {
    write_file("park/sum/1.in", "7 7\n")
    write_file("park/sum/1.out", "14\n")
    write_file("park/sum/2.in", "9 9\n")
    write_file("park/sum/2.out", "18\n")
    write_file("park/sum/groups.txt", "group all: *\n")
    expect run_command("--out next park merged") == CommandResult {
      stdout: """
        max: merged, 2 tests from 2, 0 examples, 0 groups
          merged/max: left out, as no part of a test: renumbering.csv
        sum: merged, 5 tests from 6, 1 example, 2 groups
          merged/sum: left out, as no part of a test: renumbering.csv

        """,
    }

    write_file("new.csv", first_translated)
    expect run_command("--translate new.csv ./next/") == CommandResult {
      stdout: """
        submission,test,verdict,ms
        20,next/sum/01.in,,
        20,next/sum/02.in,AC,40
        20,next/sum/03.in,AC,1
        20,next/sum/04.in,AC,5
        20,next/sum/05.in,,
        7,next/max/01.in,AC,3
        7,next/max/02.in,,

        """,
    }
  })
}

test "tests in mixed habits are numbered by their names, and translated by their paths"
    with scenarios {
  files = [
    ("kim/sum/10", "10 10\n"),
    ("kim/sum/10.a", "20\n"),
    ("kim/sum/sum.in.3", "3 3\n"),
    ("kim/sum/sum.out.3", "6\n"),
    ("kim/sum/secret/4/input.txt", "4 4\n"),
    ("kim/sum/secret/4/output.txt", "8\n"),
    ("kim/sum/Big_01_in.txt", "900 100\n"),
    ("kim/sum/big 1 expected.txt", "1000\n"),
    ("kim/sum/2.inp", "2 2\n"),
    ("kim/sum/02.sol", "4\n"),
    ("kim/sum/groups.txt", "examples: 2.inp\ngroup all 100: 10 big_* secret/* sum_3..3\n"),
  ]
  with_files(files, () => {
    expect run_command("--out merged kim")
      == CommandResult { stdout: "sum: merged, 5 tests from 5, 1 example, 1 group\n" }

    write_file(
      "results.csv",
      """
        submission,test,verdict,ms
        7,kim/sum/sum.in.3,AC,3
        7,kim/sum/secret/4/input.txt,AC,4
        7,kim/sum/Big_01_in.txt,TLE,2000
        7,kim/sum/10,AC,10
        7,kim/sum/2.inp,AC,2

        """,
    )
    expect run_command("--translate results.csv merged") == CommandResult {
      stdout: """
        submission,test,verdict,ms
        7,merged/sum/01.in,AC,2
        7,merged/sum/02.in,AC,10
        7,merged/sum/03.in,TLE,2000
        7,merged/sum/04.in,AC,4
        7,merged/sum/05.in,AC,3

        """,
    }
  })
}

// Writes merged/NAME with `count` tests, and a table that has Kim's first `listed`.
fn write_saved(name: Str, count: Int, listed: Int, groups: Str = "examples:\n") {
  var table = "old_input,old_answer,new_test,visibility\n"
  for n in 1..=listed {
    table.add("kim/{name}/{n}.in,kim/{name}/{n}.out,0{n},hidden\n")
  }

  write_file("merged/{name}/renumbering.csv", table)
  write_file("merged/{name}/groups.txt", groups)
  for n in 1..=count {
    write_file("merged/{name}/0{n}.in", "{n}\n")
    write_file("merged/{name}/0{n}.out", "{n}\n")
  }
}

test "a stopped problem and a submission that's left out leave the rest alone" with scenarios {
  with_files([], () => {
    write_saved("sum", 2, 2)
    write_saved("min", 1, 1)
    write_saved("max", 2, 1)
    write_file(
      "results.csv",
      """
        submission,test,verdict
        1,kim/sum/1.in,AC
        1,kim/sum/2.in,AC
        1,kim/sum/3.in,WA
        2,kim/max/1.in,AC
        3,kim/sum/1.in,AC
        3,kim/min/1.in,AC
        4,kim/sum/2.in,WA
        5,kim/min/1.in,AC

        """,
    )
    expect run_command("--translate results.csv merged") == CommandResult {
      exit_code: 1,
      stdout: """
        submission,test,verdict
        4,merged/sum/01.in,
        4,merged/sum/02.in,WA
        5,merged/min/01.in,AC

        """,
      stderr: """
        max: stopped
          merged/max/renumbering.csv: no row leads to 02.in
        results.csv: line 4: submission 1 is left out, since kim/sum/3.in leads to no test
        results.csv: line 5: submission 2 is left out, since kim/max/1.in leads to no test
        results.csv: line 7: submission 3 is left out, since kim/min/1.in leads to another problem than the submission's first row

        """,
    }

    write_file("short.csv", "submission,test,verdict\n4,kim/sum/2.in,WA\n5,kim/min/1.in\n")
    expect run_command("--translate short.csv merged") == CommandResult {
      exit_code: 2,
      stderr: "merge-tests: short.csv: line 3: expected 3 cells, but found 2\n",
    }
  })
}

test "if translating can't start, only the reason is printed" with scenarios {
  with_merged_site(() => {
    write_file("empty/sum.zip", "")
    write_file("empty/.partial-tree/01.in", "")
    (arguments, reason) = each(
      ("gone.csv merged", "gone.csv: no such file or folder"),
      ("results.csv gone", "gone: no such file or folder"),
      ("results.csv empty", "no problems were found in empty"),
      (
        "site/sum/1.in merged",
        "site/sum/1.in: line 1: the header has to start with submission,test,verdict",
      ),
      ("results.csv --out new merged", "--translate can't be used with --out (see --help)"),
      ("results.csv merged merged", "--translate takes one merged folder (see --help)"),
    )
    expect run_command("--translate {arguments}")
      == CommandResult { exit_code: 2, stderr: "merge-tests: {reason}\n" }
  })
}

test "--scores prints each submission's points and the tests to judge" with scenarios {
  with_merged_site(() => {
    expect run_command("--translate results.csv --scores merged") == CommandResult {
      stdout: """
        submission,problem,points,possible,to_judge
        20,sum,30,100,04
        7,max,0,100,02
        31,sum,0,30,02
        32,sum,0,100,01 02

        """,
    }

    expect run_command("--scores {each("merged", "--out new site")}") == CommandResult {
      exit_code: 2,
      stderr: "merge-tests: --scores needs --translate (see --help)\n",
    }
  })
}

test "an inclusion that was written out is scored by the tests that it stood for" with scenarios {
  files = [
    ("kim/sum/2.in", "900 100\n"),
    ("kim/sum/2.out", "1000\n"),
    ("kim/sum/groups.txt", "group small 30: 1\ngroup large 70: @small 2\n"),
    ("lee/sum/1.in", "5 5\n"),
    ("lee/sum/1.out", "10\n"),
    ("lee/sum/2.in", "9 9\n"),
    ("lee/sum/2.out", "18\n"),
    ("lee/sum/groups.txt", "group SMALL: 1\n"),
  ]
  with_files(one_sum[..] + files, () => {
    expect run_command("--out merged kim lee") == CommandResult {
      stdout: """
        sum: merged, 4 tests from 4, 0 examples, 2 groups
          large now lists the tests that it had from small, since @small would add others
          lee/sum/2.in is hidden and in no group

        """,
    }

    write_file(
      "results.csv",
      """
        submission,test,verdict
        7,kim/sum/1.in,AC
        7,kim/sum/2.in,AC
        7,lee/sum/1.in,WA
        8,kim/sum/1.in,AC
        8,lee/sum/2.in,WA

        """,
    )
    expect run_command("--translate results.csv --scores merged") == CommandResult {
      stdout: "submission,problem,points,possible,to_judge\n7,sum,70,70,\n8,sum,0,100,02 03\n",
    }
  })
}

test "scores follow circular inclusions, and pass over groups that don't count" with scenarios {
  with_files([], () => {
    write_saved("덧셈", 5, 5, """
      examples:
      group a 10: 01
      group b 20: @c 02
      group c 30: @a @b 03
      group empty 40:
      group extra 0: 04
      group loose: 05

      """)
    rows = """
      submission,test,verdict
      "kim, 1",kim/덧셈/1.in,AC
      "kim, 1",kim/덧셈/2.in,AC
      "kim, 1",kim/덧셈/3.in,AC
      "kim, 1",kim/덧셈/4.in,WA

      2,kim/덧셈/1.in,AC
      2,kim/덧셈/2.in,AC
      3,kim/덧셈/1.in,WA
      4,kim/덧셈/3.in,TLE

      """
    write_file("results.csv", "\u{feff}{rows.replace("\n", "\r\n")}")
    expect run_command("--translate results.csv --scores merged") == CommandResult {
      stdout: """
        submission,problem,points,possible,to_judge
        "kim, 1",덧셈,60,60,
        2,덧셈,10,60,03
        3,덧셈,0,0,
        4,덧셈,0,10,01

        """,
    }
  })
}

test "translating agrees with a plain model, and changes no file" (site: model.Site)
    with scenarios {
  set_time_limit(120s)
  with_files([], () => {
    site.write()
    _ = run_command("-o out kim lee park")
    files_before = all_files()
    site.expect_translated(
      run_command("--translate results.csv out"),
      run_command("--translate results.csv --scores out"),
    )
    expect all_files() == files_before
  })
}

const sum_and_max_results = "submission,test,verdict\n1,kim/max/1.in,AC\n2,kim/sum/1.in,WA\n"

fn with_saved_sum_and_max(scene: fn()) {
  with_files([("results.csv", sum_and_max_results)], () => {
    for name in ["max", "sum"] { write_saved(name, 1, 1) }
    scene()
  })
}

test "a saved problem that lacks any of its files is stopped" with scenarios {
  with_saved_sum_and_max(() => {
    file = each("renumbering.csv", "groups.txt", "01.in", "01.out")
    remove_file("merged/max/{file}")
    result = run_command("--translate results.csv merged")
    expect result.exit_code == 1 and result.stderr.starts_with("max: stopped\n  merged/max")
    expect result.stdout == "submission,test,verdict\n2,merged/sum/01.in,WA\n"
  })
}

test "a stopped problem gives exit code 1, even if no submission needs it" with scenarios {
  with_saved_sum_and_max(() => {
    write_saved("min", 1, 1, "group all: 02\n")
    expect run_command("--translate results.csv merged") == CommandResult {
      exit_code: 1,
      stdout: "submission,test,verdict\n1,merged/max/01.in,AC\n2,merged/sum/01.in,WA\n",
      stderr: "min: stopped\n  merged/min/groups.txt: line 1: there's no test 02\n",
    }
  })
}

test "loose files and names that start with a dot don't matter to translating" with scenarios {
  with_saved_sum_and_max(() => {
    for path in [
      "sum.zip", ".partial-tree1/01.in", "sum/.02.in", "sum/.old/02.in", "sum/notes.txt",
    ] {
      write_file("merged/{path}", "")
    }

    expect run_command("--translate results.csv merged") == CommandResult {
      stdout: "submission,test,verdict\n1,merged/max/01.in,AC\n2,merged/sum/01.in,WA\n",
    }
  })
}

test "whichever call fails, no result is translated wrongly" with scenarios {
  with_saved_sum_and_max(() => {
    write_saved("sum", 1, 1, "group all 30: 01\n")
    write_file("results.csv", sum_and_max_results.replace("WA", "AC"))
    whole = run_command("--translate results.csv --scores merged")
    expect whole.stdout.ends_with("\n1,max,100,100,\n2,sum,30,30,\n")

    result = run_with_each_failure("--translate results.csv --scores merged", last: 100)
    expect result == whole or result.exit_code is 1 | 2
    expect result.stdout.lines().all(line => whole.stdout.lines().has(line))
  })
}

test "a folder from a Mac is translated, and printed as the next table spells it" with scenarios {
  with_files([], () => {
    apart = unicode.nfd("덧셈")
    write_saved(apart, 1, 1)
    write_file("results.csv", "submission,test,verdict\n1,kim/{each("덧셈", apart[..])}/1.in,AC\n")
    expect run_command("--translate results.csv merged").stdout
      == "submission,test,verdict\n1,merged/{apart}/01.in,AC\n"
    expect run_command("--translate results.csv --scores merged").stdout
      .ends_with("\n1,덧셈,100,100,\n")
    expect run_command("--out next merged").exit_code == 0
    expect read_file("next/덧셈/renumbering.csv") is some(table)
      and table.contains("\nmerged/{apart}/01.in,")
  })
}

test "cells are quoted only where CSV needs it, and a report stays on one line" with scenarios {
  with_saved_sum_and_max(() => {
    write_file(
      "results.csv",
      """
        "submission","test","verdict","a,b"
        "=1","kim/sum/1.in"," AC","say ""two
        lines"" now"
        "2
        3",gone,,
        "2
        3",gone too,,

        """,
    )
    expect run_command("--translate results.csv merged") == CommandResult {
      exit_code: 1,
      stdout: """
        submission,test,verdict,"a,b"
        =1,merged/sum/01.in, AC,"say ""two
        lines"" now"

        """,
      stderr: "results.csv: line 4: submission 2\u{fffd}3 is left out, since gone leads to no test\n",
    }
  })
}
