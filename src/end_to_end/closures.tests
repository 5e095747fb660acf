// What closures and refills do to a roster (R8 to R10).
import server/scenarios { run_command }
import ../main { printed, refused, three_farms, top, with_tool }

test "a turn that meets a closure pauses, and everyone bears the loss by acreage" with scenarios {
  with_tool(() => {
    expect run_command("--closed 'Wed 06:00-Thu 06:00'", input: three_farms) == printed([
      "Ali,Mon 06:00,Tue 06:27,1437,1467",
      "Bano,Tue 06:27,Wed 06:00,2873,1413",
      "Bano,Thu 06:00,Fri 06:40,,1480",
      "Chand,Fri 06:40,Mon 06:00,4310,4280",
    ])
  })
}

test "a daily closure and its refill cut the turns every night" with scenarios {
  with_tool(() => {
    expect run_command("--closed 22:00-04:00 --refill 30", input: "{top}A,1,20,0\nB,2,10,10\n")
      == printed([
        "A,Mon 06:00,Mon 22:00,2443,960",
        "A,Tue 04:30,Tue 22:00,,1050",
        "A,Wed 04:30,Wed 12:03,,453",
        "B,Wed 12:03,Wed 22:00,4887,597",
        "B,Thu 04:30,Thu 22:00,,1050",
        "B,Fri 04:30,Fri 22:00,,1050",
        "B,Sat 04:30,Sat 22:00,,1050",
        "B,Sun 04:30,Sun 22:00,,1050",
        "B,Mon 04:30,Mon 06:00,,90",
      ])
  })
}

test "closures may overlap or touch, in any order" with scenarios {
  with_tool(() => {
    expect run_command(
      "--closed 'Thu 18:00-Fri 00:00' --start 'Mon 00:00' --closed 'Thu 00:00-Thu 12:00' --closed 'Thu 06:00-Thu 18:00'",
      input: "{top}A,1,0,0\nB,1,0,0\n",
    ) == printed(["A,Mon 00:00,Thu 00:00,4320,4320", "B,Fri 00:00,Mon 00:00,4320,4320"])
  })
}

test "a refill that runs past the start puts off the first turn" with scenarios {
  with_tool(() => {
    expect run_command("--refill 0150 --closed 'Sun 20:00-Mon 05:30'", input: three_farms)
      == printed([
        "Ali,Mon 08:00,Tue 10:27,1557,1587",
        "Bano,Tue 10:27,Thu 14:40,3113,3133",
        "Chand,Thu 14:40,Sun 20:00,4670,4640",
      ])
  })
}

test "a refill may run into another closure" with scenarios {
  with_tool(() => {
    expect run_command(
      "--closed 'Tue 10:00-Tue 11:00' --closed 'Tue 11:30-Tue 13:00' --refill 60",
      input: "{top}Solo,2.5,45,15\n",
    ) == printed(["Solo,Mon 06:00,Tue 10:00,9810,1680", "Solo,Tue 14:00,Mon 06:00,,8160"])
  })
}

test "a refill changes nothing without a closure, and can leave no open minute" with scenarios {
  with_tool(() => {
    for refill in ["0", "10079", "{"0".repeat(300)}7"] {
      expect run_command("--refill {refill}", input: "{top}A,1,0,0\n")
        == printed(["A,Mon 06:00,Mon 06:00,10080,10080"])
    }

    expect run_command("--closed 00:00-00:01 --refill 1439", input: "{top}A,1,0,0\n")
      == refused(5, "no water")
  })
}
