# What the scripts in this folder share. With no #! line, this isn't run as a test of its own.
example=$(dirname "$0")/../example

# Callers often redirect standard error, so a failure is explained on this copy of it.
exec 9>&2

# Takes an exit code, and a command that has to exit with it.
expect_exit() {
  wanted=$1
  shift
  code=0
  "$@" 9>&- || code=$?
  test "$code" = "$wanted" || { echo "exit code $code, not $wanted, from: $*" >&9; return 1; }
}

# Takes a reason, and the program's arguments, of which the last is an output that it has to refuse.
expect_refused() {
  reason=$1
  shift
  expect_exit 2 "$PROGRAM" "$@" 2> err
  for last; do :; done
  echo "patch-order: $last: $reason" | diff - err >&9
}
