// Sets up a simulated machine, on which tests run the real main and the real C code.
import server/scenarios { CommandResult, run_command, write_file }
import ./geometry { Point }
import ./jobs { Job }
import ./main

// The 0s are scratches.
pub const scratched = "P2\n6 1\n9\n0 0 0 0 5 6\n"

pub const ramp = "P2\n12 1\n99\n10 11 12 13 14 15 16 17 18 19 20 21\n"

pub const original = "P2\n12 1\n99\n30 31 32 33 34 35 36 37 38 39 40 41\n"

pub const handmade = """
  repair 0,0 2x1 from 3,0
  repair 4,0 2x1 from 6,0
  repair 8,0 1x1 from ?
  repair 9,0 1x1 from 8,0
  """

pub fn with_photo(scene: fn()) {
  scenarios.run(main.main, autostart: false, files: [("photo", scratched)], scene)
}

pub fn with_workbench(scene: fn()) {
  files = [("photo", ramp.bytes), ("original", original.bytes), ("list", handmade.bytes)]
  scenarios.run(main.main, autostart: false, files: files, scene)
}

// No two pixels have the same gray, so each shows where it came from.
pub fn binary_photo(job: Job, origins: [Point]) -> List<u8> {
  pixels = origins.map(point => u8(point.y * job.width + point.x))
  concat(["P5\n{job.width} {job.height}\n200\n", pixels])
}

// Runs `suggest`, which saves its list as `new`.
pub fn run_suggest(photo: Str, list: Str, options: Str = "") -> CommandResult {
  write_file("photo", photo)
  write_file("list", list)
  run_command("suggest photo list -o new {options}")
}

pub fn refused(message: Str) -> CommandResult {
  CommandResult { exit_code: 2, stderr: "patch-order: {message}\n" }
}
