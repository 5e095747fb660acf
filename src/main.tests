// These tests run the real main on a simulated machine.
import sim
import system { FakeDisk, FakeEnv, FakeStdin, FakeStdout, FsError }
import unix { FakeStderr }
import server/scenarios { CommandResult, run_command, write_file }

pub const top = "farm,acres,fill,drain\n"
pub const three_farms = "{top}Ali,10,30,0\nBano,20,20,0\nChand,30,10,40\n"
pub const usage = `usage: roster [--start "Ddd HH:MM"] [--closed FROM-TO]... [--refill N] [--lend FARM,FARM,N]... [FILE]`

pub fn with_tool(scene: fn()) { scenarios.run(main, autostart: false, scene) }

pub fn printed(lines: [Str]) -> CommandResult {
  CommandResult { stdout: "farm,start,end,share,turn\n{lines.join("\n")}\n" }
}

pub fn refused(exit_code: Int, message: Str) -> CommandResult {
  CommandResult { exit_code, stderr: "roster: {message}\n" }
}

// For a failure whose line ends in the system's own words.
pub fn expect_failure(outcome: CommandResult, exit_code: Int, words: Str) {
  expect outcome.exit_code == exit_code and outcome.stdout == ""
  expect outcome.stderr.starts_with("roster: {words}: ")
  expect outcome.stderr.ends_with("\n") and outcome.stderr.count("\n") == 1
}

test "CRLF, blank lines, spaces around a field and an unended last line are all fine"
    with scenarios {
  with_tool(() => {
    expect run_command(
      "--start 'Mon 00:00'",
      input: "farm,acres,fill,drain\r\n\r\n North Field , 0.5 ,0,0\r\nB,1.25,0,0\r\nC,1.75,0,0",
    )
      == printed([
        "North Field,Mon 00:00,Tue 00:00,1440,1440",
        "B,Tue 00:00,Thu 12:00,3600,3600",
        "C,Thu 12:00,Mon 00:00,5040,5040",
      ])
  })
}

test "a bad line is reported with its number, and blank lines count" with scenarios {
  with_tool(() => {
    expect run_command("", input: "{top}A,1,0,0\n\nA,2,0,0\n") == refused(4, "line 4: duplicate")
    expect run_command("", input: "{top}A,1.234,0,0\n") == refused(4, "line 2: malformed")
  })
}

test "a header alone has no farms" with scenarios {
  with_tool(() => {
    expect run_command("", input: "{top}") == refused(4, "no farms")
  })
}

test "a FILE that isn't there is missing" with scenarios {
  with_tool(() => {
    expect run_command("absent.csv")
      == refused(3, "missing file: \"absent.csv\": no such file or folder")
  })
}

test "a start, a closure or a loan that can't be is a usage failure" with scenarios {
  with_tool(() => {
    expect run_command("--start 'Mon 24:00'", input: "{top}A,1,0,0\n") == refused(2, usage)
    expect run_command("--closed 'Wed 06:00-Wed 06:00'", input: three_farms) == refused(2, usage)
    expect run_command("--lend Ali,Ali,10", input: three_farms) == refused(2, usage)
  })
}

test "the first unknown farm is reported, ahead of a lack of water" with scenarios {
  with_tool(() => {
    expect run_command(
      "--lend Ali,bano,10 --lend Dara,Ali,10",
      input: "{top}Ali,10,6000,0\nBano,20,6000,0\n",
    ) == refused(4, "unknown farm: bano")
  })
}

test "a week with no open minute is reported after the input's faults" with scenarios {
  with_tool(() => {
    always_closed = "--closed 06:00-18:00 --closed 18:00-06:00"
    expect_failure(run_command("{always_closed} absent"), 3, "missing file")
    expect run_command(always_closed, input: "{top}A") == refused(4, "line 2: malformed")
    expect run_command(always_closed, input: top) == refused(4, "no farms")
    expect run_command(always_closed, input: "{top}A,1,0,9") == refused(5, "no water")
  })
}

test "a farm that has lent its whole turn is named ahead of one that only can't fill"
    with scenarios {
  with_tool(() => {
    expect run_command("--lend Ali,Bano,1700 --lend Chand,Bano,5000", input: three_farms)
      == refused(5, "too short: Chand, after loans")
  })
}

test "a farm that has lent too much is named ahead of one that's split" with scenarios {
  with_tool(() => {
    expect run_command(
      "--closed 'Mon 06:25-Tue 06:25' --lend Ali,Bano,1420 --lend Chand,Bano,4270",
      input: three_farms,
    ) == refused(5, "too short: Chand, after loans")
  })
}

test "an unknown farm comes after the input's faults, and before any refusal" with scenarios {
  with_tool(() => {
    expect_failure(run_command("--lend A,Z,0 absent"), 3, "missing file")
    expect run_command("--lend A,Z,0", input: "{top}A") == refused(4, "line 2: malformed")
    expect run_command("--lend A,Z,0", input: top) == refused(4, "no farms")
    expect run_command("--lend A,Z,0", input: "{top}A,99,0,0\nB,1,0,200")
      == refused(4, "unknown farm: Z")
  })
}

test "a refusal without the loans comes before one that they cause" with scenarios {
  with_tool(() => {
    expect run_command("--lend A,B,10079", input: "{top}A,1,5040,0\nB,1,5040,0")
      == refused(5, "no water")
    expect run_command("--lend A,B,10079", input: "{top}A,99,0,0\nB,1,0,200")
      == refused(5, "too short: B")
  })
}

test "a loan's names are taken and printed as they are" with scenarios {
  with_tool(() => {
    for name in ["A --lend", "B \\ \u{85}\u{200f}بانو"] {
      expect run_command("--lend '{name},A,40'", input: "{top}A,1,0,0\n{name},1,0,0")
        == printed(["A,Mon 06:00,Thu 18:40,5040,5080", "{name},Thu 18:40,Mon 06:00,5040,5000"])
      expect run_command("--lend '{name},A,40'", input: "{top}A,1,0,0")
        == refused(4, "unknown farm: {name}")
    }
  })
}

test "arguments come in any order, and FILE replaces standard input" with scenarios {
  with_tool(() => {
    write_file("in", "{top}A,1,0,0\n")
    for arguments in ["in --start 'Wed 12:05'", "--start 'Wed 12:05' in"] {
      expect run_command(arguments, input: "junk") == printed(["A,Wed 12:05,Wed 12:05,10080,10080"])
    }
  })
}

test "only a leading dash makes an option, and a FILE may look like a time" with scenarios {
  with_tool(() => {
    for name in ["north-side.csv", "./--start", "Wed 12:05"] {
      write_file(name.trim_prefix("./"), "{top}A,1,0,0\n")
      expect run_command("'{name}'") == printed(["A,Mon 06:00,Mon 06:00,10080,10080"])
    }
  })
}

test "a bad command line is reported before a missing file" with scenarios {
  with_tool(() => {
    for arguments in [
      "absent other",
      "absent ''",
      "'' absent",
      "absent --start ''",
      "absent --start",
      "absent --start Mon 06:00",
      "--start absent",
      "--start 'Mon 06:00' absent --start 'Mon 06:00'",
      "--start --start 'Mon 06:00'",
      "absent -x",
      "--help",
      "-",
      "-- absent",
      "'--start=Mon 06:00'",
      "absent --closed",
      "absent --closed ''",
      "absent --closed 22:00 -04:00",
      "absent --closed '22:00-Tue 04:00'",
      "absent --closed 22:00-04:00 --closed 04:00-04:00",
      "absent --closed --refill 5",
      "absent --closed=22:00-04:00",
      "absent --refill",
      "absent --refill ''",
      "absent --refill 10080",
      "absent --refill 18446744073709551617",
      "absent --refill -0",
      "absent --refill +5",
      "absent --refill 1.5",
      "absent --refill ' 5'",
      "absent --refill ٥",
      "--refill 0 absent --refill 0",
      "absent --refill=5",
      "absent --lend",
      "absent --lend ''",
      "absent --lend A B 5",
      "absent --lend 'A, B,5'",
      "absent --lend --lend,A,40",
      "absent --lend A,B,5 --lend A,B,10080",
      "absent --lend=A,B,5",
    ] {
      expect run_command(arguments) == refused(2, usage)
    }
  })
}

test "a row that's pasted in again with a no-break space is a duplicate" with scenarios {
  with_tool(() => {
    expect run_command("", input: three_farms.replace("Bano", "Ali\u{a0},10,30,0\nBano"))
      == refused(4, "line 3: duplicate")
  })
}

test "a name that could pass for a formula is refused" with scenarios {
  with_tool(() => {
    expect run_command("", input: "{top}A=B+C@D,10,30,0\n =1+1,20,20,0\n")
      == refused(4, "line 3: malformed")
    expect run_command("", input: "{top}@SUM(A1),1,0,0\n") == refused(4, "line 2: malformed")
    expect run_command("--lend Ali,=1+1,5", input: three_farms) == refused(2, usage)
  })
}

test "a bad line is reported before a refusal" with scenarios {
  with_tool(() => {
    thousand_farms = top + List.filled_by(1000, i => "F{i},1,11,0\n").join("")
    expect run_command("", input: thousand_farms) == refused(5, "no water")
    expect run_command("", input: "{thousand_farms}Z,1,0,0")
      == refused(4, "line 1002: too many farms")
  })
}

test "a name that's too short of water is printed as it is" with scenarios {
  with_tool(() => {
    name = "B \\ \u{85}\u{200f}بانو"
    expect run_command("", input: "{top}A,99,0,0\n{name},1,0,200")
      == refused(5, "too short: {name}")
  })
}

test "a name that leads to no file is missing, and a folder can't be read" with scenarios {
  with_tool(() => {
    write_file("folder/in", top)
    for name in ["''", "folder/absent", "folder/in/below", "'two\nlines'"] {
      expect_failure(run_command(name), 3, "missing file")
    }

    expect run_command("folder") == refused(3, `cannot read: "folder": it's a folder`)
  })
}

test "a file that's there but forbidden can't be read" with scenarios {
  with_tool(() => {
    write_file("in", "{top}A,1,0,0\n")
    scenarios.main_host().edit_disk(disk => { disk.denied = ["in"] })
    expect_failure(run_command("in"), 3, "cannot read")
  })
}

// Runs the tool on a FILE that has `first`, and saves `second` over it just before each of the
// tool's file operations in turn. An early save gives the second list's answer, and a late one the
// first's. Every save in between has to be refused.
fn expect_save_is_noticed(first: Str, second: Str) {
  var outcomes = List<CommandResult>()
  loop {
    write_file("in", first)
    (outcome, saved) = sim.pause_at_file_operation(
      outcomes.size + 1,
      1m,
      () => run_command("in"),
      _ => write_file("in", second),
    )

    outcomes.push(outcome)
    if saved is none { break }
  }

  outcomes.dedup()
  expect outcomes.first() == run_command("", input: second)
  expect outcomes.last() == run_command("", input: first)
  expect outcomes.size > 2
  for outcome in outcomes[1..outcomes.size - 1] { expect_failure(outcome, 3, "cannot read") }
}

test "a FILE that's saved again while it's read can't be read" with scenarios {
  with_tool(() => expect_save_is_noticed(three_farms, three_farms.replace("Ali,10", "Ali,10.5")))
}

test "any save while FILE is read is noticed, ahead of what's wrong with either list"
    with scenarios {
  // The padding makes a list take more than one read.
  padded = "{top}A,1,0,0\n{" ".repeat(5000)}B,1,0,0\n"
  lists: List<Text> = ["", top, "{top}A\n", three_farms, padded, padded.replace("1,0,0", "2,9,0")]
  first = each(0..lists.size)
  second = (first + each(1..lists.size)) % lists.size
  with_tool(() => expect_save_is_noticed(lists[first], lists[second]))
}

// Runs main with no arguments. Each stream that's given an error fails with it.
fn run_with_broken_streams(
  input: Str,
  stdin: FsError? = none,
  stdout: FsError? = none,
  stderr: FsError? = none,
) -> CommandResult {
  with Env = FakeEnv.new(),
      Stdin = FakeStdin.new(input),
      Stdout, Console = FakeStdout.new(),
      Stderr = FakeStderr.new(),
      Fs, Disk, FileInfo, FileControl = FakeDisk.new() {
    if stdin is some(error) { Stdin.read_into.answer_next(:failed(error)) }
    if stdout is some(error) { Stdout.write_unbuffered.answer_next(:failed(error)) }
    if stderr is some(error) { Stderr.write.answer_next(:failed(error)) }
    exit_code = main()
    CommandResult { exit_code, stdout: Stdout.out.utf8_lossy(), stderr: Stderr.bytes.utf8_lossy() }
  }
}

test "standard input that fails can't be read, and is never a missing file" {
  expect_failure(run_with_broken_streams(top, stdin: each(FsError.all)), 3, "cannot read")
}

test "a roster that can't be written is a failure, whatever the reason" {
  outcome = run_with_broken_streams("{top}A,1,0,0\n", stdout: each(FsError.all))
  expect_failure(outcome, 1, "cannot write")
}

test "a failure keeps its exit code when its message can't be written" {
  expect run_with_broken_streams("junk", stderr: :full) == CommandResult { exit_code: 4 }
  expect run_with_broken_streams("{top}A,1,0,0", stdout: :full, stderr: :full)
    == CommandResult { exit_code: 1 }
}
