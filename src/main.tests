// Runs `write` and `replay` on a simulated machine. The other tests of whole commands are in
// lines_option.tests, suggest_command.tests and saving.tests.
import server/scenarios { CommandResult, read_file, read_file_bytes, run_command, write_file }
import ./helpers { patch }
import ./model
import ./samples
import ./scenes { numbered_photo, refused, scratched, with_inputs, with_job }

test "a recipe from the old writer replays in its own order, and can spread a scratch"
    with scenarios {
  with_inputs(scratched, "", () => {
    patches = [patch(0, 0, 2, 1, from: (2, 0)), patch(2, 0, 2, 1, from: (4, 0))]
    write_file("recipe", Legacy.save(6, 1, patches))
    expect run_command("replay photo recipe -o fixed") == CommandResult {}
    expect read_file("fixed") == "P2\n6 1\n9\n0 0 5 6 5 6\n"
  })
}

test "replay refuses files that it can't use, and saves nothing" with scenarios {
  with_inputs(scratched, "", () => {
    write_file("recipe", Legacy.save(3, 2, []))
    expect run_command("replay photo recipe -o fixed")
      == refused("recipe: it was made for a photo of another size")
    expect run_command("replay photo photo -o fixed") == refused("photo: it isn't a recipe")
    expect run_command("replay recipe recipe -o fixed") == refused("recipe: it isn't a PGM photo")
    expect run_command("replay photo lost -o fixed") == refused("lost: no such file or folder")
    expect read_file("fixed") is none
  })
}

test "write puts the same repairs in an order that spreads nothing" with scenarios {
  with_inputs(scratched, "repair 0,0 2x1 from 2,0\nrepair 2,0 2x1 from 4,0\n", () => {
    expect run_command("write photo list -o recipe") == CommandResult {}
    expect run_command("write photo list -o recipe --steps")
      == CommandResult { stdout: "line 2: 2,0 2x1 from 4,0\nline 1: 0,0 2x1 from 2,0\n" }
    expect run_command("replay photo recipe -o fixed") == CommandResult {}
    expect read_file("fixed") == "P2\n6 1\n9\n5 6 5 6 5 6\n"
  })
}

test "write names the unfinished repairs, and saves what can be done" with scenarios {
  list = "repair 0,0 1x1 from 1,0\nrepair 1,0 2x1 from 3,0\nscratch 3,0 1x1\n"
  with_inputs(scratched, list, () => {
    expect run_command("write photo list -o recipe") == CommandResult {
      exit_code: 1,
      stderr: "line 1 is waiting: it borrows from what line 2 can't repair (1 pixel left)\n"
        + "line 2 needs a different source: it would copy the scratch at 3,0 (1 pixel left)\n",
    }

    expect run_command("replay photo recipe -o fixed") == CommandResult {}
    expect read_file("fixed") == "P2\n6 1\n9\n0 0 5 0 5 6\n"
  })
}

test "write treats an open source as a repair that can't be made" with scenarios {
  list = """
    repair 0,0 2x1 from 6,0
    repair 1,0 2x1 from ?
    repair 4,0 1x1 from 2,0
    repair 5,0 1x1 from ?
    repair 5,0 1x1 from 7,0
    """
  with_inputs("P2\n8 1\n9\n1 2 3 4 5 6 7 8\n", list, () => {
    expect run_command("write photo list -o recipe --steps") == CommandResult {
      exit_code: 1,
      stdout: "line 1: 0,0 1x1 from 6,0\nline 5: 5,0 1x1 from 7,0\n",
      stderr: "line 2 needs a source (2 pixels left)\n"
        + "line 3 is waiting: it borrows from what line 2 can't repair (1 pixel left)\n",
    }
  })
}

test "a recipe in which nothing could be repaired changes nothing" with scenarios {
  with_inputs(scratched, "repair 1,0 3x1 from 1,0", () => {
    expect run_command("write photo list -o recipe --steps") == CommandResult {
      exit_code: 1,
      stderr: "line 1 needs a different source: the sources of 1,0 go round in a circle (3 pixels left)\n",
    }

    expect run_command("replay photo recipe -o fixed") == CommandResult {}
    expect read_file("fixed") == scratched
  })
}

fn check_against_model(job: Job, options: Str = "") {
  with_job(job, () => {
    written = run_command("write photo list -o recipe {options}")
    unfinished = job.repairs.filter(repair => not model.pixels_left(job, repair).is_empty())
    expect written.exit_code == if unfinished.is_empty() { 0 } else { 1 }
    expect written.stderr.lines().size == unfinished.size
    for index, message in written.stderr.lines() {
      count = model.pixels_left(job, unfinished[index]).size
      expect message.starts_with("line {unfinished[index].line} ")
      expect message.ends_with(if count == 1 { "(1 pixel left)" } else { "({count} pixels left)" })
    }

    expect run_command("replay photo recipe -o fixed") == CommandResult {}
    origins = model.points(job).map(point => model.clean_origin(job, point) else point)
    expect read_file_bytes("fixed") == numbered_photo(job, origins)
  })
}

test "from the list's text to the repaired photo, the commands agree with the model" (seed: u64)
    with scenarios {
  check_against_model(samples.random_job(seed))
}

test "they agree with it for a few lines on their own" (seed: u64) with scenarios {
  job = samples.skip_some(samples.random_job(seed), seed)
  lines = job.repairs.filter(repair => not repair.is_skipped).map(repair => "{repair.line}")
  if not lines.is_empty() { check_against_model(job, "--lines {lines.join(",")}") }
}

test "a comment can't hide a scratch that an editor shows on the next line" with scenarios {
  with_inputs(scratched, "repair 0,0 1x1 from 3,0 # collar\u{2028}scratch 3,0 1x1\n", () => {
    expect run_command("write photo list -o recipe") == refused(
      "list: line 1: a comment runs on past a line break, so end each line with LF or CR LF"
    )
    expect read_file("recipe") is none
  })
}

test "a wrong command line exits with 2, and saves nothing" with scenarios {
  with_inputs(scratched, "", () => {
    command = each("write photo list", "write photo -o recipe", "mend photo list -o recipe")
    expect run_command(command).exit_code == 2
    expect read_file("recipe") is none
  })
}
