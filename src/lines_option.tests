// Runs `write --lines` on a simulated machine.
import random
import server/scenarios { CommandResult, read_file, read_file_bytes, run_command, write_file }
import ./model
import ./samples
import ./scenes { brighter_ramp, expect_replay, handmade, ramp, refused, with_inputs, with_job }

const sky = """
  # sky
  repair 0,0 2x1 from 3,0
  repair 4,0 2x1 from 6,0
  repair 8,0 1x1 from ?

  repair 9,0 1x1 from 11,0
  repair 10,0 1x1 from 2,0
  scratch 2,0 1x1
  """

fn write_lines(lines: Str) -> CommandResult {
  run_command("write photo list -o recipe --steps --lines {lines}")
}

fn expect_grays(grays: Str) { expect_replay("P2\n12 1\n99\n{grays}\n") }

test "--lines makes only the chosen repairs, in the usual order" with scenarios {
  with_inputs(ramp, sky, () => {
    expect write_lines("6") == CommandResult { stdout: "line 6: 9,0 1x1 from 11,0\n" }
    expect write_lines("3,1-2,3")
      == CommandResult { stdout: "line 3: 4,0 2x1 from 6,0\nline 2: 0,0 2x1 from 3,0\n" }
    expect_grays("13 16 12 13 16 17 16 17 18 19 20 21")
  })
}

test "--lines reports only the chosen repairs, and heeds a scratch on any line" with scenarios {
  with_inputs(ramp, sky, () => {
    stdout = "line 6: 9,0 1x1 from 11,0\n"
    expect write_lines("4-6")
      == CommandResult { exit_code: 1, stdout, stderr: "line 4 needs a source (1 pixel left)\n" }
    expect write_lines(each("6-999999999", "6-7")) == CommandResult {
      exit_code: 1,
      stdout,
      stderr: "line 7 needs a different source: it would copy the scratch at 2,0 (1 pixel left)\n",
    }
  })
}

test "the later repair wins, whichever one is skipped" with scenarios {
  list = "repair 0,0 3x1 from 9,0\nrepair 2,0 2x1 from 7,0\nrepair 5,0 1x1 from 2,0"
  with_inputs(ramp, list, () => {
    expect write_lines("1") == CommandResult { stdout: "line 1: 0,0 2x1 from 9,0\n" }
    expect_grays("19 20 12 13 14 15 16 17 18 19 20 21")
    expect write_lines("2-3").exit_code == 0
    expect_grays("10 11 17 18 14 17 16 17 18 19 20 21")

    write_file("list", "repair 0,0 1x1 from 9,0\nrepair 0,0 1x1 from 7,0")
    expect write_lines("1") == CommandResult {}
    expect_grays("10 11 12 13 14 15 16 17 18 19 20 21")
  })
}

test "choosing every repair is the same as leaving --lines out" (seed: u64) with scenarios {
  job = samples.random_job(seed)
  if job.repairs.is_empty() { return }
  with_job(job, () => {
    lines = job.repairs.reversed().map(repair => "{repair.line}").join(",")
    expect run_command("write photo list -o chosen --steps --lines {lines}")
      == run_command("write photo list -o whole --steps")
    expect read_file_bytes("whole") is some(whole) and read_file_bytes("chosen") == whole
  })
}

test "a chosen repair waits for a skipped one, and doesn't copy its damage" with scenarios {
  list = each(sky, "\nrepair 0,0 2x1 from 3,0\nrepair 4,0 1x1 from 1,0 # a circle")
  with_inputs(ramp, list, () => {
    expect write_lines("2") == CommandResult {
      exit_code: 1,
      stdout: "line 2: 0,0 1x1 from 3,0\n",
      stderr: "line 2 is waiting: it borrows from line 3, which is skipped (1 pixel left)\n",
    }

    expect_grays("13 11 12 13 14 15 16 17 18 19 20 21")
  })
}

test "a skipped line isn't blamed, whatever its own source, and a chosen one still is"
    with scenarios {
  with_inputs(ramp, handmade, () => {
    write_file("original", brighter_ramp)
    expect run_command("write original list -o recipe --steps --lines 1") == CommandResult {
      exit_code: 1,
      stdout: "line 1: 0,0 1x1 from 3,0\n",
      stderr: "line 1 is waiting: it borrows from line 2, which is skipped (1 pixel left)\n",
    }

    expect run_command("write photo list -o recipe --steps --lines 4") == CommandResult {
      exit_code: 1,
      stderr: "line 4 is waiting: it borrows from line 3, which is skipped (1 pixel left)\n",
    }

    expect run_command("write photo list -o recipe --steps --lines 3-4") == CommandResult {
      exit_code: 1,
      stderr: "line 3 needs a source (1 pixel left)\n"
        + "line 4 is waiting: it borrows from what line 3 can't repair (1 pixel left)\n",
    }
  })
}

test "a repair that waits for a skipped line and a chosen one names the first that it meets"
    with scenarios {
  list = "repair 0,0 2x1 from 4,0\nrepair 4,0 1x1 from ?\nrepair 5,0 1x1 from ?"
  with_inputs(ramp, list, () => {
    expect write_lines("1,3").stderr.lines()[0]
      == "line 1 is waiting: it borrows from line 2, which is skipped (2 pixels left)"
    expect write_lines("1,2").stderr.lines()[0]
      == "line 1 is waiting: it borrows from what line 2 can't repair (2 pixels left)"
  })
}

test "whatever is chosen, what a message says of another line is true" with scenarios {
  var said_skipped = 0, said_unable = 0
  for seed in 0..60 {
    job = samples.skip_some(samples.roomy_job(u64(seed)), u64(seed))
    chosen = job.repairs.filter(repair => not repair.is_skipped)
    if chosen.is_empty() { continue }
    lines = chosen.map(repair => "{repair.line}").join(",")
    with_job(job, () => {
      for message in run_command("write photo list -o recipe --lines {lines}").stderr.lines() {
        for other in job.repairs {
          if message.contains("line {other.line}, which is skipped") {
            expect other.is_skipped
            said_skipped += 1
          }

          if message.contains("line {other.line} can't repair") {
            expect not other.is_skipped and not model.pixels_left(job, other).is_empty()
            said_unable += 1
          }
        }
      }
    })
  }

  // The jobs have to reach the cases that this test is about.
  expect said_skipped > 30 and said_unable > 10
}

test "--lines saves nothing if it's malformed, it chooses nothing or any line has a mistake"
    with scenarios {
  with_inputs(ramp, sky, () => {
    for lines in ["6,3-2", "0", "1000000000", "6,", "-6", "six", ""] {
      result = write_lines(lines)
      expect result.exit_code == 2 and result.stdout == "" and result.stderr.contains("--lines")
    }

    write_file("list", each(sky, ""))
    expect write_lines("1,5,8-20") == refused("list: there's no repair on the chosen lines")
    write_file("list", "repair 0,0 1x1 from 1,0\nrepair 11,0 2x1 from 5,0\n")
    expect write_lines(each("1", "3")) == refused("list: line 2: the area isn't inside the photo")
    expect read_file("recipe") is none
  })
}

test "only write takes --lines" with scenarios {
  with_inputs(ramp, sky, () => {
    expect write_lines("6").exit_code == 0
    expect run_command("write --help").stdout.contains("--lines LINES")
    result = run_command("{each("suggest photo list", "replay photo recipe")} -o out --lines 6")
    expect result.exit_code == 2 and result.stderr.contains("unknown option --lines")
    expect read_file("out") is none
  })
}

test "a second --lines adds to the first, and doesn't excuse a mistake in it" with scenarios {
  with_inputs(ramp, sky, () => {
    result = write_lines("bad --lines 3")
    expect result.exit_code == 2 and result.stdout == "" and result.stderr.contains("--lines")
    expect read_file("recipe") is none

    expect write_lines("4 --lines 3") == CommandResult {
      exit_code: 1,
      stdout: "line 3: 4,0 2x1 from 6,0\n",
      stderr: "line 4 needs a source (1 pixel left)\n",
    }

    expect write_lines("2 --lines 3 --lines 9")
      == CommandResult { stdout: "line 3: 4,0 2x1 from 6,0\nline 2: 0,0 2x1 from 3,0\n" }
    expect write_lines("1 --lines 9") == refused("list: there's no repair on the chosen lines")
  })
}

// Each part is a number or a range, or now and then is malformed.
fn random_lines(edit rng: random.Rng) -> Text {
  var parts = List<Text>()
  for _ in 0..=rng.below(2) {
    first = 1 + rng.below(9)
    parts.push(match rng.below(12) {
      0 => ["", "0", "bad", "3-2", "3-"][rng.below(5)]
      1..=4 => "{first}-{first + rng.below(3)}"
      else => "{first}"
    })
  }

  parts.join(",")
}

test "giving --lines several times is the same as giving it once, with commas between" (seed: u64)
    with scenarios {
  var rng = random.new(seed), given = List<Text>()
  for _ in 0..2 + rng.below(3) { given.push(random_lines(edit rng)) }

  job = samples.random_job(seed)
  with_job(job, () => {
    expect run_command("write photo list -o several --steps --lines={given.join(" --lines=")}")
      == run_command("write photo list -o once --steps --lines={given.join(",")}")
    expect read_file_bytes("several") == read_file_bytes("once")
  })
}
