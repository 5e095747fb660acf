// A FILE that's missing, can't be read or changes while it's read.
import sim
import server/scenarios { CommandResult, run_command, write_file }
import ../main { expect_failure, refused, three_farms, top, with_tool }

test "a FILE that isn't there is missing" with scenarios {
  with_tool(() => {
    expect run_command("absent.csv")
      == refused(3, "missing file: \"absent.csv\": no such file or folder")
  })
}

test "a path that leads to no file is missing, and a folder can't be read" with scenarios {
  with_tool(() => {
    write_file("folder/in", top)
    for name in ["''", "folder/absent", "folder/in/below", "'two\nlines'"] {
      expect_failure(run_command(name), 3, "missing file")
    }

    expect run_command("folder") == refused(3, `cannot read: "folder": it's a folder`)

    write_file("lists/north.csv", "{top}Ali,10,30,0\n")
    expect_failure(run_command("lists"), 3, "cannot read")
  })
}

test "a file that's there but forbidden can't be read" with scenarios {
  with_tool(() => {
    write_file("in", "{top}A,1,0,0\n")
    scenarios.main_host().edit_disk(disk => { disk.denied = ["in"] })
    expect_failure(run_command("in"), 3, "cannot read")
  })
}

// Runs the tool on a FILE that has `first`, and saves `second` over it just before each of the
// tool's file operations in turn. An early save gives the second list's answer, and a late one the
// first's. Every save in between has to be refused.
fn expect_save_is_noticed(first: Str, second: Str) {
  var outcomes = List<CommandResult>()
  loop {
    write_file("in", first)
    (outcome, saved) = sim.pause_at_file_operation(
      outcomes.size + 1,
      1m,
      () => run_command("in"),
      _ => write_file("in", second),
    )

    outcomes.push(outcome)
    if saved is none { break }
  }

  outcomes.dedup()
  expect outcomes.first() == run_command("", input: second)
  expect outcomes.last() == run_command("", input: first)
  expect outcomes.size > 2
  for outcome in outcomes[1..outcomes.size - 1] { expect_failure(outcome, 3, "cannot read") }
}

test "a FILE that's saved again while it's read can't be read" with scenarios {
  with_tool(() => expect_save_is_noticed(three_farms, three_farms.replace("Ali,10", "Ali,10.5")))
}

test "any save while FILE is read is noticed, ahead of what's wrong with either list"
    with scenarios {
  // The padding makes a list take more than one read.
  padded = "{top}A,1,0,0\n{" ".repeat(5000)}B,1,0,0\n"
  lists: List<Text> = ["", top, "{top}A\n", three_farms, padded, padded.replace("1,0,0", "2,9,0")]
  first = each(0..lists.size)
  second = (first + each(1..lists.size)) % lists.size
  with_tool(() => expect_save_is_noticed(lists[first], lists[second]))
}
