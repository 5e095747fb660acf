// The tests in end_to_end/ run the real main on a simulated machine, and have a file for each
// subject. This file has the helpers that they share, and then the tests of streams that fail.
import system { FakeDisk, FakeEnv, FakeStdin, FakeStdout, FsError }
import unix { FakeStderr }
import server/scenarios { CommandResult }

pub const top = "farm,acres,fill,drain\n"
pub const three_farms = "{top}Ali,10,30,0\nBano,20,20,0\nChand,30,10,40\n"
pub const usage = `usage: roster [--start "Ddd HH:MM"] [--closed FROM-TO]... [--refill N] [--lend FARM,FARM,N]... [FILE]`

pub fn with_tool(scene: fn()) { scenarios.run(main, autostart: false, scene) }

pub fn printed(lines: [Str]) -> CommandResult {
  CommandResult { stdout: "farm,start,end,share,turn\n{lines.join("\n")}\n" }
}

pub fn refused(exit_code: Int, message: Str) -> CommandResult {
  CommandResult { exit_code, stderr: "roster: {message}\n" }
}

// For a failure whose line ends in the system's own words.
pub fn expect_failure(outcome: CommandResult, exit_code: Int, words: Str) {
  expect outcome.exit_code == exit_code and outcome.stdout == ""
  expect outcome.stderr.starts_with("roster: {words}: ")
  expect outcome.stderr.ends_with("\n") and outcome.stderr.count("\n") == 1
}

// Runs main with no arguments. Each stream that's given an error fails with it.
fn run_with_broken_streams(
  input: Str,
  stdin: FsError? = none,
  stdout: FsError? = none,
  stderr: FsError? = none,
) -> CommandResult {
  with Env = FakeEnv.new(),
      Stdin = FakeStdin.new(input),
      Stdout, Console = FakeStdout.new(),
      Stderr = FakeStderr.new(),
      Fs, Disk, FileInfo, FileControl = FakeDisk.new() {
    if stdin is some(error) { Stdin.read_into.answer_next(:failed(error)) }
    if stdout is some(error) { Stdout.write_unbuffered.answer_next(:failed(error)) }
    if stderr is some(error) { Stderr.write.answer_next(:failed(error)) }
    exit_code = main()
    CommandResult { exit_code, stdout: Stdout.out.utf8_lossy(), stderr: Stderr.bytes.utf8_lossy() }
  }
}

test "standard input that fails can't be read, and is never a missing file" {
  expect_failure(run_with_broken_streams(top, stdin: each(FsError.all)), 3, "cannot read")
}

test "a roster that can't be written is a failure, whatever the reason" {
  outcome = run_with_broken_streams("{top}A,1,0,0\n", stdout: each(FsError.all))
  expect_failure(outcome, 1, "cannot write")
}

test "a failure keeps its exit code when its message can't be written" {
  expect run_with_broken_streams("junk", stderr: :full) == CommandResult { exit_code: 4 }
  expect run_with_broken_streams("{top}A,1,0,0", stdout: :full, stderr: :full)
    == CommandResult { exit_code: 1 }
}
