// Scenes of saving: earlier merges in the output, faults, and two runs at once.
import sim
import unicode
import server/scenarios {
  CommandResult, check_all_or_nothing, check_concurrent, read_file, run_command, write_file,
}
import ./helpers {
  all_files, move, names_in, one_max, one_test, result_of, run_with_each_pause, stall,
  start_and_wait, sum_summary, with_authors, with_files, write_test,
}

test "a second run leaves finished problems, and merges those that were mended" with scenarios {
  with_authors(() => {
    write_file("kim/max/1.in", "1")
    expect run_command("-o out kim lee").exit_code == 1
    write_file("kim/max/1.out", "1")
    expect run_command("-o out ./kim lee/") == CommandResult {
      stdout: "max: merged, 1 test from 1, 0 examples, 0 groups\nsum: already merged, {sum_summary}",
    }
  })
}

test "an earlier merge that differs is never replaced" with scenarios {
  with_authors(() => {
    expect run_command("-o out kim lee").exit_code == 0
    path = "out/sum/{each("02.in", "03.out", "04.in", "groups.txt", "renumbering.csv")}"
    write_file(path, "edited")
    expect run_command("-o out kim lee") == CommandResult {
      exit_code: 1,
      stderr: "sum: stopped\n  out/sum already holds something else: move it away, or choose another --out\n",
    }

    expect read_file(path) == "edited"
  })
}

test "an earlier merge with other examples isn't taken for this one" with scenarios {
  // Kim has changed `examples: 1` to `examples: 2` since the merge.
  (example, first, second) =
    each(("01", "public", "hidden"), ("01", "hidden", "public"), ("02", "public", "hidden"))
  rows = "kim/sum/1.in,kim/sum/1.out,01,{first}\nkim/sum/2.in,kim/sum/2.out,02,{second}\n"
  files = [
    ("kim/sum/1.in", "1 2\n"),
    ("kim/sum/1.out", "3\n"),
    ("kim/sum/2.in", "5 5\n"),
    ("kim/sum/2.out", "10\n"),
    ("kim/sum/groups.txt", "examples: 2\n"),
    ("merged/sum/01.in", "1 2\n"),
    ("merged/sum/01.out", "3\n"),
    ("merged/sum/02.in", "5 5\n"),
    ("merged/sum/02.out", "10\n"),
  ]
  with_files(files, () => {
    write_file("merged/sum/groups.txt", "examples: {example}\n")
    write_file("merged/sum/renumbering.csv", "old_input,old_answer,new_test,visibility\n{rows}")
    expect run_command("--out merged kim") == CommandResult {
      exit_code: 1,
      stderr: "sum: stopped\n  merged/sum already holds something else: move it away, or choose another --out\n",
    }
  })
}

test "an earlier merge that differs in any one byte isn't taken for this one" with scenarios {
  set_time_limit(120s)
  path = "out/sum/{each("01.in", "02.out", "groups.txt", "renumbering.csv")}"
  with_authors(() => {
    expect run_command("-o out kim").exit_code == 0
    saved = read_file(path) else panic("it was merged")
    for at in 0..saved.size {
      write_file(path, "{saved[..at]}#{saved[at + 1..]}")
      result = run_command("-o out kim")
      expect result.exit_code == 1 and result.stderr.contains("already holds something else")
    }

    write_file(path, saved)
    expect run_command("-o out kim").stdout.starts_with("sum: already merged")
  })
}

test "an earlier merge that's back from a Mac is recognized" with scenarios {
  files = [
    ("kim/합/1.in", "1 2\n"),
    ("kim/합/1.out", "3\n"),
    ("kim/합/groups.txt", "examples: 1\n"),
    ("lee/합/1.in", "1 2\n"),
    ("lee/합/1.out", "3\n"),
  ]
  with_files(files, () => {
    apart = unicode.nfd("합")
    for (name, text) in [
      ("01.in", "1 2\n"),
      ("01.out", "3\n"),
      ("groups.txt", "examples: 01\n"),
      (
        "renumbering.csv",
        "old_input,old_answer,new_test,visibility\nkim/합/1.in,kim/합/1.out,01,public\n",
      ),
    ] {
      write_file("merged/{apart}/{name}", text)
    }

    expect run_command("--out merged kim")
      == CommandResult { stdout: "합: already merged, 1 test from 1, 1 example, 0 groups\n" }
    expect run_command("--out merged kim lee") == CommandResult {
      exit_code: 1,
      stderr: "합: stopped\n  merged/{apart} already holds something else: move it away, or choose another --out\n",
    }

    expect names_in("merged") == [apart]
  })
}

test "two spellings in the output stop a problem, even if both have its files" with scenarios {
  with_files(one_max[..] + [("kim/합/1.in", "1 2\n"), ("kim/합/1.out", "3\n")], () => {
    table = "old_input,old_answer,new_test,visibility\nkim/합/1.in,kim/합/1.out,01,hidden\n"
    for folder in ["merged/합", unicode.nfd("merged/합")] {
      write_file("{folder}/01.in", "1 2\n")
      write_file("{folder}/01.out", "3\n")
      write_file("{folder}/groups.txt", "examples:\n")
      write_file("{folder}/renumbering.csv", table)
    }

    expect run_command("--out merged kim") == CommandResult {
      exit_code: 1,
      stdout: "max: merged, {one_test}",
      stderr: """
        합: stopped
          merged/합 is there in several spellings of its Hangul: move all but one away, or choose another --out

        """,
    }
  })
}

// Each syllable is whole, is all apart, or has just its last letter apart.
fn spellings_of_addition() -> List<Text> {
  ["덧", "\u{1103}\u{1165}\u{11ba}", "더\u{11ba}"].flat_map(first => {
    ["셈", "\u{1109}\u{1166}\u{11b7}", "세\u{11b7}"].map(second => "{first}{second}")
  })
}

test "however it's spelled, no problem gets a second folder, and none is renamed" (
  earlier: List<(u8, Bool)>,
  in_source: u8,
) with scenarios {
  set_time_limit(120s)
  spellings = spellings_of_addition()
  is_same = Map.of(earlier.first_items(3), ((at, same)) => (copy spellings[at % 9], same))
  with_files(one_max, () => {
    write_test("kim/{spellings[in_source % 9]}/1")
    write_file("out/덧세/01.in", "another problem")
    for name, same in is_same {
      expect run_command("-o spare kim").exit_code == 0
      move("spare/덧셈", "out/{name}")
      if not same { write_file("out/{name}/groups.txt", "examples: 01\n") }
    }

    files_before = all_files()
    result = run_command("-o out kim")
    stdout = "max: merged, {one_test}"
    match is_same.values()[..] {
      [] => expect result == CommandResult { stdout: "{stdout}덧셈: merged, {one_test}" }
      [true] => expect result
        == CommandResult { stdout: "{stdout}덧셈: already merged, {one_test}" }
      else => expect result.exit_code == 1
        and result.stdout == stdout
        and result.stderr.starts_with("덧셈: stopped\n")
    }

    expect names_in("out").count(name => spellings.has(name)) == max(is_same.size, 1)
    files_after = all_files()
    expect files_before.all((path, bytes) => files_after.get(path) == bytes)
  })
}

test "a problem gets no second folder if its first comes back while its tests are read"
    with scenarios {
  set_time_limit(120s)
  name = each(spellings_of_addition())
  with_files(one_max, () => {
    write_test("kim/덧셈/1")
    expect run_command("-o spare kim").exit_code == 0
    stall("kim/덧셈/1.in")
    process = start_and_wait("-o out kim")
    move("spare/덧셈", "out/{name}")
    stall(none)
    expect result_of(process).stdout.ends_with("덧셈: already merged, {one_test}")
    expect names_in("out") == ["max", name]
  })
}

test "whatever fails, a problem's folder is whole or isn't there" with scenarios {
  set_time_limit(120s)
  with_authors(() => check_all_or_nothing("-o out kim lee"))
}

test "the next run removes what a killed one left" with scenarios {
  set_time_limit(120s)
  with_authors(() => {
    _ = run_with_each_pause("-o out kim", process => { _ = sim.kill(process) })
    expect run_command("-o out kim").exit_code == 0
    expect names_in("out") == ["sum"]
  })
}

test "two merges into one folder act as if one ran after the other" with scenarios {
  set_time_limit(120s)
  with_authors(() => check_concurrent("-o out kim lee", each("-o out kim lee", "-o out lee kim")))
}
