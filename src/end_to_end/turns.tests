// Shares and turns in a week with no closure and no loan (R5, R7 and R8).
import server/scenarios { run_command, write_file }
import ../main { printed, three_farms, top, with_tool }

test "a turn is a share by acreage, plus the fill, less the drain" with scenarios {
  with_tool(() => {
    write_file("farms.csv", three_farms)
    expect run_command("farms.csv") == printed([
      "Ali,Mon 06:00,Tue 10:27,1677,1707",
      "Bano,Tue 10:27,Thu 18:40,3353,3373",
      "Chand,Thu 18:40,Mon 06:00,5030,5000",
    ])

    expect run_command("", input: "{top}Solo,2.5,45,15\n")
      == printed(["Solo,Mon 06:00,Mon 06:00,10050,10080"])
  })
}

test "the turns go round from the start, and Sunday wraps to Monday" with scenarios {
  with_tool(() => {
    expect run_command("--start 'Sun 23:30'", input: "{top}A,1,1,0\nB,1,0,0\n")
      == printed(["A,Sun 23:30,Thu 11:31,5040,5041", "B,Thu 11:31,Sun 23:30,5039,5039"])
  })
}
