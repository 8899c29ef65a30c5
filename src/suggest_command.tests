// Runs `suggest` on a simulated machine.
import server/scenarios { CommandResult, read_file, run_command, write_file }
import ./helpers { flat }
import ./scenes { refused, scratched, with_inputs }

// The new list is saved as `new`.
fn run_suggest(options: Str = "") -> CommandResult {
  run_command("suggest photo list -o new {options}")
}

test "suggest fills in an open source, and keeps the rest of the list" with scenarios {
  photo = "P2\n15 1\n99\n13 20 30 40 50 10 20 0 40 50 10 20 30 40 52\n"
  with_inputs(photo, "# cuff\r\nrepair 7,0  1x1 from ?# from ?\r\n", () => {
    expect run_suggest() == CommandResult { stdout: "line 2: from 12,0 (mismatch 1)\n" }
    expect read_file("new") == "# cuff\r\nrepair 7,0  1x1 from 12,0# from ?\r\n"
  })
}

test "suggest mends a scratched source and a circle, and a repair that waited keeps its own"
    with scenarios {
  photo = "P2\n24 3\n255\n{"10 ".repeat(24)}{"20 ".repeat(24)}{"30 ".repeat(24)}"
  list = """
    repair 2,1 1x1 from 6,0
    scratch 6,0 1x1
    repair 23,0 1x1 from 2,1
    repair 14,1 1x1 from 15,1
    repair 15,1 1x1 from 14,1
    repair 23,2 1x1 from 22,2
    """
  with_inputs(photo, list, () => {
    expect run_suggest() == CommandResult {
      stdout: "line 1: from 9,1 (mismatch 0)\nline 4: from 18,1 (mismatch 0)\n"
        + "line 5: from 11,1 (mismatch 0)\n",
    }

    expect run_command("write photo new -o recipe --steps") == CommandResult {
      stdout: "line 1: 2,1 1x1 from 9,1\nline 3: 23,0 1x1 from 2,1\nline 4: 14,1 1x1 from 18,1\n"
        + "line 5: 15,1 1x1 from 11,1\nline 6: 23,2 1x1 from 22,2\n",
    }
  })
}

test "suggest searches around the present source" with scenarios {
  photo = "P2\n24 1\n50\n10 10 0 10 10 10 10 10 10 10 40 40 40 40 0 40 40 40 30 30 30 30 30 30\n"
  with_inputs(photo, "repair 2,0 1x1 from 14,0\nscratch 14,0 1x1\n", () => {
    expect run_suggest("--within 4")
      == CommandResult { stdout: "line 1: from 10,0 (mismatch 15)\n" }
  })
}

const buried = "scratch 1,1 5x5\nrepair 3,3 1x1 from ?\n"

test "suggest says when there's no rim to match" with scenarios {
  with_inputs(flat(7, 7), buried, () => {
    expect run_suggest("--within 2") == CommandResult { stdout: "line 2: from 3,0 (no rim)\n" }
  })
}

test "a repair with no candidate stays as it was, and is reported" with scenarios {
  with_inputs(flat(7, 7), "{buried}repair 0,0 1x1 from ?\n", () => {
    expect run_suggest("--within 1") == CommandResult {
      exit_code: 1,
      stdout: "line 3: from 1,0 (mismatch 5)\n",
      stderr: "line 2 needs a source (1 pixel left)\n",
    }

    expect read_file("new") == "{buried}repair 0,0 1x1 from 1,0\n"
  })
}

test "the new list is saved even if nothing changed" with scenarios {
  list = each("", "repair 0,0 1x1 from ?\nrepair 0,0 2x1 from 4,0")
  with_inputs(scratched, list, () => {
    expect run_suggest() == CommandResult {}
    expect read_file("new") == list
  })
}

test "--within is 32 unless it's given, and runs from 0 to 65,535" with scenarios {
  (between, options, exit_code) =
    each((32, "", 0), (33, "", 1), (1, "--within 0", 1), (33, "--within 65535", 0))
  with_inputs(flat(40, 1), "repair 0,0 1x1 from ?\nscratch 1,0 {between}x1", () => {
    expect run_suggest(options).exit_code == exit_code
  })
}

test "if -o or --within is given twice, the last one counts" with scenarios {
  list = "repair 0,0 1x1 from ?\nscratch 1,0 1x1"
  with_inputs(flat(3, 1), list, () => {
    expect run_suggest("--within 1 --within 0 -o last").exit_code == 1
    expect read_file("new") is none and read_file("last") == list
    expect run_suggest("--within 0 --within 1").exit_code == 0
  })
}

test "suggest replaces a list of only comments, with one that write can finish" with scenarios {
  with_inputs("P2\n11 1\n9\n1 2 0 3 4 7 1 2 9 3 6\n", "repair 2,0 1x1 from ?\n", () => {
    write_file("new", "\u{feff}# nothing here yet\n\n")
    expect run_suggest("--within 0 --within 5")
      == CommandResult { stdout: "line 1: from 8,0 (mismatch 1)\n" }
    expect run_command("write photo new -o recipe --steps")
      == CommandResult { stdout: "line 1: 2,0 1x1 from 8,0\n" }
  })
}

test "suggest saves nothing if the photo, the list or --within is bad" with scenarios {
  with_inputs(scratched, "", () => {
    for within in ["-1", "65536", "1.5", "far", ""] {
      expect run_suggest("--within {within}").exit_code == 2
    }

    write_file("bad", "P6")
    expect run_command("suggest bad list -o new") == refused("bad: it isn't a PGM photo")
    write_file("list", "repair 6,0 1x1 from ?")
    expect run_suggest() == refused("list: line 1: the area isn't inside the photo")
    expect read_file("new") is none
  })
}
