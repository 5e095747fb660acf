// Valid lists that get no roster: R4, and then each of R6's four tests.
import server/scenarios { run_command }
import ../main { printed, refused, three_farms, top, with_tool }
import ../week

test "there's no water if the fills take all the open minutes" with scenarios {
  with_tool(() => {
    expect run_command("", input: "{top}A,1,5040,0\nB,1,5040,60\n") == refused(5, "no water")
    expect run_command("--closed 'Mon 07:00-Mon 06:00'", input: three_farms)
      == refused(5, "no water")
  })
}

test "a farm is too short unless its share exceeds its drain" with scenarios {
  with_tool(() => {
    expect run_command("", input: "{top}A,99,0,0\nB,1,0,101\n")
      == printed(["A,Mon 06:00,Mon 05:59,10079,10079", "B,Mon 05:59,Mon 06:00,102,1"])
    expect run_command("", input: "{top}A,99,0,0\nB,1,0,102\n") == refused(5, "too short: B")
    expect run_command("--closed 'Tue 06:00-Mon 06:00'", input: "{top}A,99,0,0\nB,1,0,100\n")
      == refused(5, "too short: B")
  })
}

test "a loan doesn't save a farm whose share is too short" with scenarios {
  with_tool(() => {
    expect run_command("--lend A,B,500", input: "{top}A,99,0,0\nB,1,0,200\n")
      == refused(5, "too short: B")
  })
}

test "of the farms that have lent their whole turns, the first in the list is named"
    with scenarios {
  with_tool(() => {
    expect run_command("--lend Chand,Ali,6000 --lend Bano,Ali,3373", input: three_farms)
      == refused(5, "too short: Bano, after loans")
  })
}

test "a loan can't leave a farm with no more than its fill" with scenarios {
  with_tool(() => {
    expect run_command("--lend Ali,Bano,1677", input: three_farms)
      == refused(5, "too short: Ali, after loans")
    expect run_command("--lend Ali,Bano,1676", input: three_farms) == printed([
      "Ali,Mon 06:00,Mon 06:31,1677,31",
      "Bano,Mon 06:31,Thu 18:40,3353,5049",
      "Chand,Thu 18:40,Mon 06:00,5030,5000",
    ])
  })
}

test "a refusal says that it's after loans exactly when the list alone gives a roster" (
  fill: u8,
  drain: u8,
  lent: week.Minutes,
  borrowed: week.Minutes,
) with scenarios {
  with_tool(() => {
    input = "{top}A,99,{fill},0\nB,1,{fill},{drain}\n"
    alone = run_command("", input: input)
    outcome = run_command("--lend A,B,{lent} --lend B,A,{borrowed}", input: input)
    if alone.exit_code != 0 {
      expect outcome == alone and alone == refused(5, "too short: B")
    } else if outcome.exit_code != 0 {
      lender = if lent > borrowed { "A" } else { "B" }
      expect outcome == refused(5, "too short: {lender}, after loans")
    }
  })
}

test "a farm is too short if none of its lines outlasts its fill" with scenarios {
  with_tool(() => {
    expect run_command("--closed 22:00-04:00", input: "{top}A,957,0,0\nB,3,30,0\nC,6690,0,0\n")
      == refused(5, "too short: B, split by a closure")
  })
}

test "a loan can leave a farm with no line that outlasts its fill" with scenarios {
  with_tool(() => {
    closed = "--closed 'Mon 06:25-Tue 06:25'"
    expect run_command("{closed} --lend Ali,Bano,1412", input: three_farms)
      == refused(5, "too short: Ali, split by a closure")
    expect run_command("{closed} --lend Ali,Bano,1411", input: three_farms) == printed([
      "Ali,Mon 06:00,Mon 06:25,1437,25",
      "Ali,Tue 06:25,Tue 06:56,,31",
      "Bano,Tue 06:56,Fri 06:40,2873,4304",
      "Chand,Fri 06:40,Mon 06:00,4310,4280",
    ])
  })
}

test "a loan or another start can give a farm the one line that it needs" with scenarios {
  with_tool(() => {
    input = "{top}Gul\u{a0}Khan,957,0,0\nB,3,30,0\nNoor-2,6690,0,0\n"
    expect run_command("--closed 22:00-04:00 --lend 'Gul\u{a0}Khan,Noor-2,13'", input: input)
      == printed([
        "Gul\u{a0}Khan,Mon 06:00,Mon 21:29,942,929",
        "B,Mon 21:29,Mon 22:00,3,31",
        "B,Tue 04:00,Tue 04:02,,2",
        "Noor-2,Tue 04:02,Tue 22:00,6585,1078",
        "Noor-2,Wed 04:00,Wed 22:00,,1080",
        "Noor-2,Thu 04:00,Thu 22:00,,1080",
        "Noor-2,Fri 04:00,Fri 22:00,,1080",
        "Noor-2,Sat 04:00,Sat 22:00,,1080",
        "Noor-2,Sun 04:00,Sun 22:00,,1080",
        "Noor-2,Mon 04:00,Mon 06:00,,120",
      ])

    later = run_command("--closed 22:00-04:00 --start 'Mon 06:16'", input: input)
    expect later.exit_code == 0
    expect later.stdout.lines()[2..4] == ["B,Mon 21:58,Mon 22:00,3,2", "B,Tue 04:00,Tue 04:31,,31"]
  })
}

test "a loan between two other farms can split the turn that lies between them" with scenarios {
  with_tool(() => {
    arguments = "--closed 22:00-04:00 --start 'Mon 06:16'"
    input = "{top}A,957,0,0\nB,3,30,0\nC,6690,0,0\n"
    expect run_command(arguments, input: input) == printed([
      "A,Mon 06:16,Mon 21:58,942,942",
      "B,Mon 21:58,Mon 22:00,3,2",
      "B,Tue 04:00,Tue 04:31,,31",
      "C,Tue 04:31,Tue 22:00,6585,1049",
      "C,Wed 04:00,Wed 22:00,,1080",
      "C,Thu 04:00,Thu 22:00,,1080",
      "C,Fri 04:00,Fri 22:00,,1080",
      "C,Sat 04:00,Sat 22:00,,1080",
      "C,Sun 04:00,Sun 22:00,,1080",
      "C,Mon 04:00,Mon 06:16,,136",
    ])

    expect run_command("{arguments} --lend A,C,1", input: input)
      == refused(5, "too short: B, split by a closure")
  })
}

test "the week's last line and its first don't count as one" with scenarios {
  with_tool(() => {
    closed = "--closed 'Mon 06:20-Mon 05:40'"
    expect run_command(closed, input: "{top}A,1,30,0")
      == refused(5, "too short: A, split by a closure")
    expect run_command("{closed} --start 'Mon 05:40'", input: "{top}A,1,30,0")
      == printed(["A,Mon 05:40,Mon 06:20,10,40"])
  })
}
