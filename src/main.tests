// Runs `write` and `replay` on a simulated machine. The other tests of whole commands are in
// lines_option.tests, suggest_command.tests and saving.tests.
import server/scenarios { CommandResult, read_file, run_command, write_file }
import ./helpers { patch }
import ./jobs { Job }
import ./model
import ./samples
import ./scenes { expect_replay, numbered_photo, refused, scratched, with_inputs, with_job }

test "a recipe from the old writer replays in its own order, and can spread a scratch"
    with scenarios {
  with_inputs(scratched, "", () => {
    patches = [patch(0, 0, 2, 1, from: (2, 0)), patch(2, 0, 2, 1, from: (4, 0))]
    write_file("recipe", Legacy.save(6, 1, patches))
    expect_replay("P2\n6 1\n9\n0 0 5 6 5 6\n")
  })
}

test "replay refuses files that it can't use, and saves nothing" with scenarios {
  with_inputs(scratched, "", () => {
    write_file("recipe", Legacy.save(3, 2, []))
    expect run_command("replay photo recipe -o fixed")
      == refused("recipe: it was made for a photo of another size")
    expect run_command("replay photo photo -o fixed") == refused("photo: it isn't a recipe")
    expect run_command("replay recipe recipe -o fixed") == refused("recipe: it isn't a PGM photo")
    expect run_command("replay photo lost -o fixed") == refused("lost: no such file or folder")
    expect read_file("fixed") is none
  })
}

test "write puts the same repairs in an order that spreads nothing" with scenarios {
  with_inputs(scratched, "repair 0,0 2x1 from 2,0\nrepair 2,0 2x1 from 4,0\n", () => {
    expect run_command("write photo list -o recipe") == CommandResult {}
    expect run_command("write photo list -o recipe --steps")
      == CommandResult { stdout: "line 2: 2,0 2x1 from 4,0\nline 1: 0,0 2x1 from 2,0\n" }
    expect_replay("P2\n6 1\n9\n5 6 5 6 5 6\n")
  })
}

test "write divides one of two repairs that borrow from each other" with scenarios {
  photo = "P2\n14 1\n99\n10 11 12 13 14 15 16 17 18 19 20 21 22 23\n"
  with_inputs(photo, "repair 2,0 4x1 from 8,0\nrepair 10,0 4x1 from 0,0\n", () => {
    expect run_command("write photo list -o recipe --steps") == CommandResult {
      stdout: "line 2: 10,0 2x1 from 0,0\nline 1: 2,0 4x1 from 8,0\nline 2: 12,0 2x1 from 2,0\n",
    }

    expect_replay("P2\n14 1\n99\n10 11 18 19 10 11 16 17 18 19 10 11 18 19\n")
    write_file("small", "P2\n13 1\n99\n10 11 12 13 14 15 16 17 18 19 20 21 22\n")
    expect run_command("replay small recipe -o other")
      == refused("recipe: it was made for a photo of another size")
    expect read_file("other") is none
  })
}

test "write fills a repair that overlaps its source in strips, and replaces an empty file"
    with scenarios {
  with_inputs("P2\n7 1\n99\n10 11 12 13 14 15 16\n", "repair 0,0 5x1 from 2,0\n", () => {
    write_file("recipe", "")
    expect run_command("write photo list -o recipe --steps") == CommandResult {
      stdout: "line 1: 3,0 2x1 from 5,0\nline 1: 1,0 2x1 from 3,0\nline 1: 0,0 1x1 from 2,0\n",
    }

    expect_replay("P2\n7 1\n99\n16 15 16 15 16 15 16\n")
  })
}

test "write names the unfinished repairs, and saves what can be done" with scenarios {
  list = "repair 0,0 1x1 from 1,0\nrepair 1,0 2x1 from 3,0\nscratch 3,0 1x1\n"
  with_inputs(scratched, list, () => {
    expect run_command("write photo list -o recipe") == CommandResult {
      exit_code: 1,
      stderr: "line 1 is waiting: it borrows from what line 2 can't repair (1 pixel left)\n"
        + "line 2 needs a different source: it would copy the scratch at 3,0 (1 pixel left)\n",
    }

    expect_replay("P2\n6 1\n9\n0 0 5 0 5 6\n")
  })
}

test "write treats an open source as a repair that can't be made" with scenarios {
  list = """
    repair 0,0 2x1 from 6,0
    repair 1,0 2x1 from ?
    repair 4,0 1x1 from 2,0
    repair 5,0 1x1 from ?
    repair 5,0 1x1 from 7,0
    """
  with_inputs("P2\n8 1\n9\n1 2 3 4 5 6 7 8\n", list, () => {
    expect run_command("write photo list -o recipe --steps") == CommandResult {
      exit_code: 1,
      stdout: "line 1: 0,0 1x1 from 6,0\nline 5: 5,0 1x1 from 7,0\n",
      stderr: "line 2 needs a source (2 pixels left)\n"
        + "line 3 is waiting: it borrows from what line 2 can't repair (1 pixel left)\n",
    }
  })
}

test "a circle stops only its own repairs, and those that borrow from it" with scenarios {
  list = """
    repair 0,0 1x1 from 2,0
    repair 2,0 2x1 from 4,0
    repair 4,0 2x1 from 2,0
    repair 7,0 1x1 from 6,0
    """
  with_inputs("P2\n8 1\n99\n10 11 12 13 14 15 16 17\n", list, () => {
    expect run_command("write photo list -o recipe --steps") == CommandResult {
      exit_code: 1,
      stdout: "line 4: 7,0 1x1 from 6,0\n",
      stderr: "line 1 is waiting: it borrows from what line 2 can't repair (1 pixel left)\n"
        + "line 2 needs a different source: the sources of 2,0 go round in a circle (2 pixels left)\n"
        + "line 3 needs a different source: the sources of 4,0 go round in a circle (2 pixels left)\n",
    }
  })
}

test "a recipe in which nothing could be repaired changes nothing" with scenarios {
  with_inputs(scratched, "repair 1,0 3x1 from 1,0", () => {
    expect run_command("write photo list -o recipe --steps") == CommandResult {
      exit_code: 1,
      stderr: "line 1 needs a different source: the sources of 1,0 go round in a circle (3 pixels left)\n",
    }

    expect_replay(scratched)
  })
}

fn check_against_model(job: Job, options: Str = "") {
  with_job(job, () => {
    written = run_command("write photo list -o recipe {options}")
    unfinished = job.repairs.filter(repair => not model.pixels_left(job, repair).is_empty())
    expect written.exit_code == if unfinished.is_empty() { 0 } else { 1 }
    expect written.stderr.lines().size == unfinished.size
    for index, message in written.stderr.lines() {
      count = model.pixels_left(job, unfinished[index]).size
      expect message.starts_with("line {unfinished[index].line} ")
      expect message.ends_with(if count == 1 { "(1 pixel left)" } else { "({count} pixels left)" })
    }

    origins = model.points(job).map(point => model.clean_origin(job, point) else point)
    expect_replay(numbered_photo(job, origins))
  })
}

test "from the list's text to the repaired photo, the commands agree with the model" (seed: u64)
    with scenarios {
  check_against_model(samples.random_job(seed))
}

test "they agree with it for a few lines on their own" (seed: u64) with scenarios {
  job = samples.skip_some(samples.random_job(seed), seed)
  lines = job.repairs.filter(repair => not repair.is_skipped).map(repair => "{repair.line}")
  if not lines.is_empty() { check_against_model(job, "--lines {lines.join(",")}") }
}

test "a comment can't hide a scratch that an editor shows on the next line" with scenarios {
  list = "repair 0,0 1x1 from 3,0 # collar{each("\r", "\u{2028}")}scratch 3,0 1x1\n"
  with_inputs(scratched, list, () => {
    expect run_command("write photo list -o recipe --steps") == refused(
      "list: line 1: a comment runs on past a line break, so end each line with LF or CR LF"
    )
    expect read_file("recipe") is none
  })
}

test "a wrong command line exits with 2, and saves nothing" with scenarios {
  with_inputs(scratched, "", () => {
    command = each("write photo list", "write photo -o recipe", "mend photo list -o recipe")
    expect run_command(command).exit_code == 2
    expect read_file("recipe") is none
  })
}
