// Reads the list of farms from FILE or standard input.
import io
import system
import ./farm_list { NamedFarm, Parser }

const max_path_part_bytes = 255  // The system's limit on the name of one file or folder.

// Why the input couldn't be read to its end.
pub type ReadError = missing_file(io.Error) | unreadable(io.Error)

// Fails with a ReadError, or else with the list's first Fault.
pub fn read_farms(file: Path?) -> List<NamedFarm> {
  // A list is only given once all of the input has been read and parsed, so a read that fails
  // partway never gives the week to just the farms before it.
  claim before io.stdin { file is none }
  claim before io.open(path) { file == path }
  claim after io.Reader.next returned some(piece) { Parser.add(piece: piece) called }
  claim if succeeds {
    io.Reader.next never failed
      and io.Reader.next returned none
      and last Parser.finish returned listed
      and result == listed
  }

  // Nor does a FILE that's seen to change give a list.
  claim if succeeds { io.File.fail_if_changed never failed }

  var parser = Parser.new()
  if file is some(path) {
    feed_path(edit parser, path)
  } else {
    feed(edit parser, io.stdin()) catch error { fail ReadError.unreadable(error) }
  }

  parser.finish()
}

// This alone decides whether FILE is missing.
fn feed_path(edit parser: Parser, path: Path) {
  // Opening it would fail as `invalid`, like a loop of links, or beyond a link as `denied`.
  if is_impossible(path) { fail ReadError.missing_file(io.error(path, :missing)) }

  feed_file(edit parser, io.open(path)) catch error {
    if error.reason is :missing | :not_folder { fail ReadError.missing_file(error) }
    fail ReadError.unreadable(error)
  }
}

// No file has an empty name, which makes an invalid Path, or one that's too long for the system.
fn is_impossible(path: Path) -> Bool {
  not path.is_valid()
    or system.raw_name_bytes(path.display()).split('/').any(name => name.size > max_path_part_bytes)
}

// Fails if it's an ordinary file and changes meanwhile, since what was read may be neither list.
fn feed_file(edit parser: Parser, file: io.File) {
  if file.stat().kind is :file {
    file.fail_if_changed(() => feed(edit parser, file.reader()))
  } else {
    feed(edit parser, file.reader())
  }
}

fn feed(edit parser: Parser, take reader: io.Reader) {
  for piece in take reader { parser.add(piece) }
}
