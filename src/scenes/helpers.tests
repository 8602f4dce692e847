// What the scenes share. A scene is a test that runs the real main on a simulated machine.
import file_details
import io
import sim
import server/scenarios { CommandResult, main_host, run_command, write_file }
import ../main

pub fn with_files(files: [(Str, Str)], scene: fn()) {
  scenarios.run(main.main, autostart: false, () => {
    for (path, text) in files { write_file(path, text) }
    scene()
  })
}

// Lee repeats Kim's second test with Windows line endings, and names files in another way.
pub const kim_and_lee = [
  ("kim/sum/1.in", "1 2\n"),
  ("kim/sum/1.out", "3\n"),
  ("kim/sum/2.in", "5 5\n"),
  ("kim/sum/2.out", "10\n"),
  ("kim/sum/groups.txt", "examples: 1\ngroup small 30: 1 2\ngroup all 70: @small\n"),
  ("lee/sum/input1.txt", "900 100\r\n"),
  ("lee/sum/output1.txt", "1000\r\n"),
  ("lee/sum/input2.txt", "5 5\r\n"),
  ("lee/sum/output2.txt", "10"),
  ("lee/sum/groups.txt", "group all: *\r\n"),
]

pub fn with_authors(scene: fn()) { with_files(kim_and_lee, scene) }

// How the report ends its line for Kim's and Lee's sum.
pub const sum_summary = "3 tests from 4, 1 example, 2 groups\n"

pub const one_sum = [("kim/sum/1.in", "1 2\n"), ("kim/sum/1.out", "3\n")]
pub const one_max = [("kim/max/1.in", "4 9\n"), ("kim/max/1.out", "9\n")]

pub const sum_and_max = [
  ("kim/sum/1.in", "1 2\n"),
  ("kim/sum/1.out", "3\n"),
  ("kim/sum/groups.txt", "examples: 1\n"),
  ("kim/max/1.in", "4 9\n"),
  ("kim/max/1.out", "9\n"),
]

// How the report ends its line for a problem such as those of `one_sum` and `one_max`.
pub const one_test = "1 test from 1, 0 examples, 0 groups\n"

pub fn names_in(folder: Path) -> List<Text> {
  main_host().run_function(() => io.list_names(folder))
}

pub fn move(from: Str, to: Str) {
  main_host().run_function(() => io.Folder.open_to_edit(".").rename(from, to))
}

pub fn make_link(target: Path, link: Path) {
  main_host().run_function(() => file_details.make_symlink(target, link))
}

pub fn make_unreadable(path: Str) {
  main_host()
    .run_function(() => file_details.set_metadata(io.Folder.open_to_edit("."), path, mode: 0))
}

// Writes STEM.in and STEM.out, which both hold 1.
pub fn write_test(stem: Str) {
  for ending in ["in", "out"] { write_file("{stem}.{ending}", "1") }
}

pub fn all_files() -> Map<Text, List<u8>> { main_host().edit_disk(disk => copy disk.files) }

pub fn files_outside_output() -> Map<Text, List<u8>> {
  var files = all_files()
  files.retain((path, _) => not path.starts_with("out/"))
  files
}

// Reads of this file wait until `stall(none)`.
pub fn stall(path: Text?) { expect main_host().edit_disk(disk => disk.stall(path)) }

// Gives the command time to get as far as it can.
pub fn start_and_wait(arguments: Str) -> scenarios.HostProcess {
  process = scenarios.start_command(arguments)
  expect process.wait_for_exit(1s) is none
  process
}

pub fn result_of(process: scenarios.HostProcess) -> CommandResult {
  exit_code = process.wait_for_exit(1m) else panic("it should have ended")
  CommandResult { exit_code, stdout: process.stdout(), stderr: process.stderr() }
}

// Holds the run just before its file operation of that number, and calls `meanwhile` with the
// process. Also returns whether it did, which it doesn't if the run had fewer operations.
pub fn run_with_pause(
  arguments: Str,
  operation: Int,
  meanwhile: concurrent fn(Int),
) -> (CommandResult, Bool) {
  (result, paused) =
    sim.pause_at_file_operation(operation, 1m, () => run_command(arguments), meanwhile)
  (result, paused is not none)
}

// More file operations than a run on a few tests makes.
pub const last_pause = 250

// The scene is repeated with a pause at each operation up to `last`. The run has to end before that
// one, which shows that none was left out.
pub fn run_with_each_pause(
  arguments: Str,
  meanwhile: concurrent fn(Int),
  last: Int = last_pause,
) -> CommandResult {
  operation = each(1..=last)
  (result, was_paused) = run_with_pause(arguments, operation, meanwhile)
  if operation == last { expect not was_paused }
  result
}

// More calls to the disk than a run on a few tests makes, if it saves nothing.
const last_call = 200

// The scene is repeated with a failure of each call up to `last`. The run has to end before that
// one, which shows that none was left out.
pub fn run_with_each_failure(arguments: Str, last: Int = last_call) -> CommandResult {
  call = each(0..=last)
  main_host().edit_disk(disk => disk.failing_calls = [call])
  result = run_command(arguments)
  if call == last {
    expect main_host().edit_disk(disk => not disk.failing_calls.is_empty())
  }

  result
}
