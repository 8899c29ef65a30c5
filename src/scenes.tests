// Sets up a simulated machine, on which tests run the real main and the real C code.
import server/scenarios { CommandResult, read_file_bytes, run_command }
import ./geometry { Point }
import ./jobs { Job }
import ./main
import ./model
import ./samples

// The 0s are scratches.
pub const scratched = "P2\n6 1\n9\n0 0 0 0 5 6\n"

pub const ramp = "P2\n12 1\n99\n10 11 12 13 14 15 16 17 18 19 20 21\n"
pub const brighter_ramp = "P2\n12 1\n99\n30 31 32 33 34 35 36 37 38 39 40 41\n"

// A list for either ramp. Line 1 borrows from line 2, and line 4 from the open line 3.
pub const handmade = """
  repair 0,0 2x1 from 3,0
  repair 4,0 2x1 from 6,0
  repair 8,0 1x1 from ?
  repair 9,0 1x1 from 8,0
  """

// Runs a scene on a machine that has just the files `photo` and `list`.
pub fn with_inputs(photo: [u8], list: [u8], scene: fn()) {
  scenarios.run(main.main, autostart: false, files: [("photo", photo), ("list", list)], scene)
}

pub fn with_job(job: Job, scene: fn()) {
  with_inputs(numbered_photo(job, model.points(job)), samples.list_for(job), scene)
}

// Each pixel's gray is the number of its origin, so it shows where it came from.
pub fn numbered_photo(job: Job, origins: [Point]) -> List<u8> {
  pixels = origins.map(point => u8(point.y * job.width + point.x))
  concat(["P5\n{job.width} {job.height}\n200\n", pixels])
}

// Expects the file `recipe` to turn the file `photo` into this one.
pub fn expect_replay(repaired: [u8]) {
  expect run_command("replay photo recipe -o fixed") == CommandResult {}
  expect read_file_bytes("fixed") is some(fixed) and fixed == repaired
}

pub fn refused(message: Str) -> CommandResult {
  CommandResult { exit_code: 2, stderr: "patch-order: {message}\n" }
}
