// Farms' names: which are allowed, which are duplicates (R2), and how they're matched and printed.
import server/scenarios { run_command }
import ../main { printed, refused, three_farms, top, usage, with_tool }

test "a name's limit of 60 counts code points, and not bytes" with scenarios {
  with_tool(() => {
    expect run_command("", input: "{top}{"ਖ".repeat(60)},1,0,0\n{"b".repeat(61)},1,0,0\n")
      == refused(4, "line 3: malformed")
  })
}

test "a name that could pass for a formula is refused" with scenarios {
  with_tool(() => {
    expect run_command("", input: "{top}A=B+C@D,10,30,0\n =1+1,20,20,0\n")
      == refused(4, "line 3: malformed")
    expect run_command("", input: "{top}@SUM(A1),1,0,0\n") == refused(4, "line 2: malformed")
    expect run_command("--lend Ali,=1+1,5", input: three_farms) == refused(2, usage)
  })
}

test "a row that's pasted in again with a no-break space is a duplicate" with scenarios {
  with_tool(() => {
    expect run_command("", input: three_farms.replace("Bano", "Ali\u{a0},10,30,0\nBano"))
      == refused(4, "line 3: duplicate")
  })
}

test "a loan has to spell a no-break space as the list does, even to lend nothing" with scenarios {
  with_tool(() => {
    expect run_command("--lend 'Gul Khan,Bano,0'", input: "{top}Gul\u{a0}Khan,5,0,0\nBano,5,0,0\n")
      == refused(4, "unknown farm: Gul Khan")
  })
}

test "a loan's names are taken and printed as they are" with scenarios {
  with_tool(() => {
    for name in ["A --lend", "B \\ \u{85}\u{200f}بانو"] {
      expect run_command("--lend '{name},A,40'", input: "{top}A,1,0,0\n{name},1,0,0")
        == printed(["A,Mon 06:00,Thu 18:40,5040,5080", "{name},Thu 18:40,Mon 06:00,5040,5000"])
      expect run_command("--lend '{name},A,40'", input: "{top}A,1,0,0")
        == refused(4, "unknown farm: {name}")
    }
  })
}

test "a name that's too short of water is printed as it is" with scenarios {
  with_tool(() => {
    name = "B \\ \u{85}\u{200f}بانو"
    expect run_command("", input: "{top}A,99,0,0\n{name},1,0,200")
      == refused(5, "too short: {name}")
  })
}
