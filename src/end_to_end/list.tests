// The form of the list of farms, and the faults in it (R1).
import server/scenarios { run_command, write_file }
import ../main { printed, refused, top, with_tool }

test "CRLF, blank lines, spaces around a field and an unended last line are all fine"
    with scenarios {
  with_tool(() => {
    expect run_command(
      "--start 'Mon 00:00'",
      input: "farm,acres,fill,drain\r\n\r\n North Field , 0.5 ,0,0\r\nB,1.25,0,0\r\nC,1.75,0,0",
    )
      == printed([
        "North Field,Mon 00:00,Tue 00:00,1440,1440",
        "B,Tue 00:00,Thu 12:00,3600,3600",
        "C,Thu 12:00,Mon 00:00,5040,5040",
      ])
  })
}

test "a byte order mark, blank lines before the header and leading zeros are fine" with scenarios {
  with_tool(() => {
    write_file(
      "-north.csv",
      "\u{feff}\r\n  \r\n farm , acres,fill ,drain \r\n007, 002.50 ,010,0\r\nBano,7.5,0,0020\r\n",
    )

    expect run_command("./-north.csv --refill 45")
      == printed(["007,Mon 06:00,Wed 00:13,2523,2533", "Bano,Wed 00:13,Mon 06:00,7567,7547"])
  })
}

test "a header with its columns in another order is malformed" with scenarios {
  with_tool(() => {
    expect run_command("", input: "\nfarm,acres,drain,fill\nAli,10,0,30\n")
      == refused(4, "line 2: malformed")
  })
}

test "a bad line is reported with its number, and blank lines count" with scenarios {
  with_tool(() => {
    expect run_command("", input: "{top}A,1,0,0\n\nA,2,0,0\n") == refused(4, "line 4: duplicate")
    expect run_command("", input: "{top}A,1.234,0,0\n") == refused(4, "line 2: malformed")
  })
}

test "a header alone has no farms" with scenarios {
  with_tool(() => { expect run_command("", input: top) == refused(4, "no farms") })
}
