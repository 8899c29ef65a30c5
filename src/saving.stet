// Saves a command's output, unless that would destroy one of the restorer's files. What this has to
// guarantee is claimed of the whole program, in main.stet.
import cli
import io
import ./failures { bad_file }
import ./file_kinds { Kind, is_of_kind }
import ./streams

// Refuses an output that's one of the inputs, or an ordinary file of another kind.
pub fn save(out: cli.File, kind: Kind, contents: [u8], inputs: [cli.File]) {
  proved require is_of_kind(contents, kind)

  // This comes first because an input may be named /dev/stdout too. The claim about inputs goes by
  // the system's last answer for each one, so nothing may ask again after the loop.
  is_printed = streams.is_printed_stream(out.path())
  for input in inputs {
    if io.is_same_file(out.path(), input.path()) {
      fail bad_file(out, "the output would overwrite an input")
    }
  }

  if not is_printed and io.stat(out.path())?.kind == some(:file) { check_kind(out, kind) }
  io.save(out.path(), contents)
}

// Refuses an ordinary file unless it's empty or of this kind.
fn check_kind(out: cli.File, kind: Kind) {
  start = read_start(out.path()) catch e {
    fail bad_file(out, "it can't be read ({e.reason}), so it counts as not a {kind.name}")
  }

  if not start.is_empty() and file_kinds.kind_of(start) != kind {
    fail bad_file(out, "it's not a {kind.name}, so it won't be replaced")
  }
}

// Reads enough of a file to tell its kind, since the whole of it may not fit in memory.
fn read_start(path: Path) -> List<u8> {
  claim every whole: List<u8> {
    if succeeds and io.holds(path.display(), whole) {
      result.is_empty() == whole.is_empty()
        and every kind: Kind { is_of_kind(result, kind) == is_of_kind(whole, kind) }
    }
  }

  file = io.open(path)
  var wanted = 4096
  loop {
    var start = List.filled(wanted, u8(0))
    count = file.read_at(0, edit start)
    start.truncate(count)
    if count < wanted or file_kinds.shows_kind(start) { return start }
    wanted *= 2
  }
}
