import system { FakeDisk, FakeStdin }
import tasks
import ./farm_list { Fault }

const top = "farm,acres,fill,drain\n"

// Gives a malformed line, and then fails.
shared type BreakingStdin { has_given_line: Bool = false }

BreakingStdin is Stdin {
  fn read(edit self, _max_bytes: Int) -> Stdin.read {
    if replace(edit @has_given_line, true) { :failed(:other) } else { :ok(['x', '\n']) }
  }

  fn read_into(edit self, edit into: [u8]) -> Stdin.read_into {
    if replace(edit @has_given_line, true) { return :failed(:other) }
    into[0] = 'x'
    into[1] = '\n'
    :ok(2)
  }

  fn open_file(self) -> Stdin.open_file { :stream }
  fn stat_file(self) -> Stdin.stat_file { :stream }
}

test "a failed read outranks an earlier bad line"
    with Stdin = BreakingStdin {}, Fs, Disk, FileInfo, FileControl = FakeDisk.new() {
  expect read_farms(none) fails ReadError.unreadable(io.Error { reason: :other, .. })
}

// Reads `head` and then 4 MB of `filler`, with 500 KB of memory. The fakes hold the input outside
// that limit, and going over it fails the test.
fn read_flood(file: Path?, head: Str, filler: Str) -> List<NamedFarm> {
  input = "{head}{filler.repeat(4_000_000 / filler.size)}"
  with Stdin = FakeStdin.new(input), Fs, Disk, FileInfo, FileControl = FakeDisk.new() {
    Fs.write_file("in", input)
    tasks.isolated(limits: tasks.Limits { memory: 500_000 }, () => read_farms(file))
  }
}

test "memory doesn't grow with the input" {
  file: Path? = if each(true, false) { "in" } else { none }
  for filler in [" ", "0", " \r\n\n"] { expect read_flood(file, "{top}A,1,0,0", filler).size == 1 }
  for filler in [",", "x"] {
    expect read_flood(file, top, filler) fails Fault.malformed(2)
  }

  expect read_flood(file, top, "A,1,0,0\n") fails Fault.duplicate(3)
}
