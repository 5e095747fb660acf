// The command line.
import server/scenarios { run_command, write_file }
import ../main { printed, refused, three_farms, top, usage, with_tool }

test "arguments come in any order, and FILE replaces standard input" with scenarios {
  with_tool(() => {
    write_file("in", "{top}A,1,0,0\n")
    for arguments in ["in --start 'Wed 12:05'", "--start 'Wed 12:05' in"] {
      expect run_command(arguments, input: "junk") == printed(["A,Wed 12:05,Wed 12:05,10080,10080"])
    }
  })
}

test "only a leading dash makes an option, and a FILE may look like a time" with scenarios {
  with_tool(() => {
    for name in ["north-side.csv", "./--start", "Wed 12:05"] {
      write_file(name.trim_prefix("./"), "{top}A,1,0,0\n")
      expect run_command("'{name}'") == printed(["A,Mon 06:00,Mon 06:00,10080,10080"])
    }
  })
}

test "a start, a closure or a loan that can't be is a usage failure" with scenarios {
  with_tool(() => {
    expect run_command("--start 'Mon 24:00'", input: "{top}A,1,0,0\n") == refused(2, usage)
    expect run_command("--closed 'Wed 06:00-Wed 06:00'", input: three_farms) == refused(2, usage)
    expect run_command("--lend Ali,Ali,10", input: three_farms) == refused(2, usage)
  })
}

test "any other bad command line is a usage failure too" with scenarios {
  with_tool(() => {
    for arguments in [
      "absent other",
      "absent ''",
      "'' absent",
      "absent --start ''",
      "absent --start",
      "absent --start Mon 06:00",
      "--start absent",
      "--start 'Mon 06:00' absent --start 'Mon 06:00'",
      "--start --start 'Mon 06:00'",
      "absent -x",
      "--help",
      "-",
      "-- absent",
      "'--start=Mon 06:00'",
      "absent --closed",
      "absent --closed ''",
      "absent --closed 22:00 -04:00",
      "absent --closed '22:00-Tue 04:00'",
      "absent --closed 22:00-04:00 --closed 04:00-04:00",
      "absent --closed --refill 5",
      "absent --closed=22:00-04:00",
      "absent --refill",
      "absent --refill ''",
      "absent --refill 10080",
      "absent --refill 18446744073709551617",
      "absent --refill -0",
      "absent --refill +5",
      "absent --refill 1.5",
      "absent --refill ' 5'",
      "absent --refill ٥",
      "--refill 0 absent --refill 0",
      "absent --refill=5",
      "absent --lend",
      "absent --lend ''",
      "absent --lend A B 5",
      "absent --lend 'A, B,5'",
      "absent --lend --lend,A,40",
      "absent --lend A,B,5 --lend A,B,10080",
      "absent --lend=A,B,5",
    ] {
      expect run_command(arguments) == refused(2, usage)
    }
  })
}
