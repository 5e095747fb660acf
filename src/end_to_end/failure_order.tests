// When several failures apply, the first in SPEC.md's table is reported. These go down that table.
// That a failed read outranks a bad line takes a fake stream, so it's in ../input.tests.
import server/scenarios { run_command }
import ../main { expect_failure, refused, three_farms, top, usage, with_tool }

test "a bad command line is reported before a missing file" with scenarios {
  with_tool(() => {
    expect run_command("absent --closed 'Wed 22:00-04:00'") == refused(2, usage)
  })
}

test "a bad line is reported before a refusal" with scenarios {
  with_tool(() => {
    thousand_farms = top + List.filled_by(1000, i => "F{i},1,11,0\n").join("")
    expect run_command("", input: thousand_farms) == refused(5, "no water")
    expect run_command("", input: "{thousand_farms}Z,1,0,0")
      == refused(4, "line 1002: too many farms")
  })
}

test "a week with no open minute is reported after the input's faults" with scenarios {
  with_tool(() => {
    always_closed = "--closed 06:00-18:00 --closed 18:00-06:00"
    expect_failure(run_command("{always_closed} absent"), 3, "missing file")
    expect run_command(always_closed, input: "{top}A") == refused(4, "line 2: malformed")
    expect run_command(always_closed, input: top) == refused(4, "no farms")
    expect run_command(always_closed, input: "{top}A,1,0,9") == refused(5, "no water")
  })
}

test "an unknown farm comes after the input's faults, and before any refusal" with scenarios {
  with_tool(() => {
    expect_failure(run_command("--lend A,Z,0 absent"), 3, "missing file")
    expect run_command("--lend A,Z,0", input: "{top}A") == refused(4, "line 2: malformed")
    expect run_command("--lend A,Z,0", input: top) == refused(4, "no farms")
    expect run_command("--lend A,Z,0", input: "{top}A,99,0,0\nB,1,0,200")
      == refused(4, "unknown farm: Z")
  })
}

test "the first unknown farm is reported, ahead of a lack of water" with scenarios {
  with_tool(() => {
    expect run_command(
      "--lend Ali,bano,10 --lend Dara,Ali,10",
      input: "{top}Ali,10,6000,0\nBano,20,6000,0\n",
    ) == refused(4, "unknown farm: bano")
  })
}

test "a refusal without the loans comes before one that they cause" with scenarios {
  with_tool(() => {
    expect run_command("--lend A,B,10079", input: "{top}A,1,5040,0\nB,1,5040,0")
      == refused(5, "no water")
    expect run_command("--lend A,B,10079", input: "{top}A,99,0,0\nB,1,0,200")
      == refused(5, "too short: B")
  })
}

test "a farm that has lent its whole turn is named ahead of one that only can't fill"
    with scenarios {
  with_tool(() => {
    expect run_command("--lend Ali,Bano,1700 --lend Chand,Bano,5000", input: three_farms)
      == refused(5, "too short: Chand, after loans")
  })
}

test "a farm that has lent too much is named ahead of one that's split" with scenarios {
  with_tool(() => {
    expect run_command(
      "--closed 'Mon 06:25-Tue 06:25' --lend Ali,Bano,1420 --lend Chand,Bano,4270",
      input: three_farms,
    ) == refused(5, "too short: Chand, after loans")
  })
}
