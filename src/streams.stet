// Standard output and standard error, which the restorer may also name as a command's output.
import cli
import io
import ./failures { BadFile, bad_file }

// These are functions so that claims can name them.
pub fn standard_output() -> Path { "/dev/stdout" }
pub fn standard_error() -> Path { "/dev/stderr" }
fn nowhere() -> Path { "/dev/null" }

// What's saved to standard output or standard error is printed there, and replaces no file.
pub spec fn was_printed_stream(out: Path) -> Bool {
  is_descriptor(out.display())
    and (io.is_same_file(out, standard_output()) returned true
      or io.is_same_file(out, standard_error()) returned true)
}

pub fn is_printed_stream(path: Path) -> Bool {
  is_descriptor(path.display())
    and (io.is_same_file(path, standard_output()) or io.is_same_file(path, standard_error()))
}

// Whether a path names a stream that's already open, and not the file that it was redirected to.
fn is_descriptor(path: Str) -> Bool {
  names = path.split('/').filter(name => name != "" and name != ".")
  path.starts_with("/") and names is ["dev", "stdout"] | ["dev", "stderr"] | ["dev", "fd", _]
}

// Whether the system has said that what's printed to this stream can't spoil the output.
pub spec fn was_apart(out: Path, stream: Path) -> Bool {
  io.is_same_file(out, stream) returned false or io.is_same_file(out, nowhere()) returned true
}

// Refuses an output that's the same file as a stream which will be printed to.
pub fn check_apart(out: cli.File, stream: Path, reason: Str) {
  if io.is_same_file(out.path(), stream) and not io.is_same_file(out.path(), nowhere()) {
    fail bad_file(out, reason)
  }
}

pub fn flush_output() {
  if Stdout.flush() is :failed(reason) {
    fail BadFile { name: "standard output", reason: "{reason}" }
  }
}
