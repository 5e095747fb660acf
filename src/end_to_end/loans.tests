// What loans do to a roster (R11). Those that leave a farm too short are in refusals.tests.
import server/scenarios { run_command }
import ../main { printed, three_farms, top, with_tool }

test "a loan moves its minutes from one turn to another, and changes no share" with scenarios {
  with_tool(() => {
    expect run_command("--lend Ali,Chand,120", input: three_farms) == printed([
      "Ali,Mon 06:00,Tue 08:27,1677,1587",
      "Bano,Tue 08:27,Thu 16:40,3353,3373",
      "Chand,Thu 16:40,Mon 06:00,5030,5120",
    ])
  })
}

test "all the loans count together, so a farm may pass on what it borrows" with scenarios {
  with_tool(() => {
    expect run_command(
      "--lend Ali,Bano,2000 --lend Chand,Ali,1000 --lend Chand,Ali,0500 --lend Bano,Chand,0",
      input: three_farms,
    )
      == printed([
        "Ali,Mon 06:00,Tue 02:07,1677,1207",
        "Bano,Tue 02:07,Fri 19:40,3353,5373",
        "Chand,Fri 19:40,Mon 06:00,5030,3500",
      ])
  })
}

test "a loan can change whose turn meets a closure" with scenarios {
  with_tool(() => {
    expect run_command("--closed 'Wed 06:00-Thu 06:00' --lend Bano,Ali,1500", input: three_farms)
      == printed([
        "Ali,Mon 06:00,Wed 06:00,1437,2880",
        "Ali,Thu 06:00,Thu 07:27,,87",
        "Bano,Thu 07:27,Fri 06:40,2873,1393",
        "Chand,Fri 06:40,Mon 06:00,4310,4280",
      ])
  })
}

test "a farm with no fill may lend all but a minute" with scenarios {
  with_tool(() => {
    expect run_command(
      "--lend 'Gul Khan,Noor-2,5039' --start 'Sun 23:30'",
      input: "{top}Gul Khan,5,0,0\nNoor-2,5,0,0\n",
    ) == printed(["Gul Khan,Sun 23:30,Sun 23:31,5040,1", "Noor-2,Sun 23:31,Sun 23:30,5040,10079"])
  })
}
