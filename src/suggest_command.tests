// Runs `suggest` on a simulated machine.
import server/scenarios { CommandResult, read_file, run_command }
import ./helpers { flat }
import ./scenes { refused, run_suggest, scratched, with_photo }

test "suggest fills in an open source, and keeps the rest of the list" with scenarios {
  with_photo(() => {
    photo = "P2\n15 1\n99\n13 20 30 40 50 10 20 0 40 50 10 20 30 40 52\n"
    expect run_suggest(photo, "# cuff\r\nrepair 7,0  1x1 from ?# from ?\r\n")
      == CommandResult { stdout: "line 2: from 12,0 (mismatch 1)\n" }
    expect read_file("new") == "# cuff\r\nrepair 7,0  1x1 from 12,0# from ?\r\n"
  })
}

test "suggest mends a scratched source and a circle, and a repair that waited keeps its own"
    with scenarios {
  with_photo(() => {
    photo = "P2\n24 3\n255\n{"10 ".repeat(24)}{"20 ".repeat(24)}{"30 ".repeat(24)}"
    list = """
      repair 2,1 1x1 from 6,0
      scratch 6,0 1x1
      repair 23,0 1x1 from 2,1
      repair 14,1 1x1 from 15,1
      repair 15,1 1x1 from 14,1
      repair 23,2 1x1 from 22,2
      """
    expect run_suggest(photo, list) == CommandResult {
      stdout: "line 1: from 9,1 (mismatch 0)\nline 4: from 18,1 (mismatch 0)\n"
        + "line 5: from 11,1 (mismatch 0)\n",
    }

    expect run_command("write photo new -o recipe --steps") == CommandResult {
      stdout: "line 1: 2,1 1x1 from 9,1\nline 3: 23,0 1x1 from 2,1\nline 4: 14,1 1x1 from 18,1\n"
        + "line 5: 15,1 1x1 from 11,1\nline 6: 23,2 1x1 from 22,2\n",
    }
  })
}

test "suggest searches around the present source" with scenarios {
  with_photo(() => {
    photo = "P2\n24 1\n50\n10 10 0 10 10 10 10 10 10 10 40 40 40 40 0 40 40 40 30 30 30 30 30 30\n"
    expect run_suggest(photo, "repair 2,0 1x1 from 14,0\nscratch 14,0 1x1\n", "--within 4")
      == CommandResult { stdout: "line 1: from 10,0 (mismatch 15)\n" }
  })
}

const buried = "scratch 1,1 5x5\nrepair 3,3 1x1 from ?\n"

test "suggest says when there's no rim to match" with scenarios {
  with_photo(() => {
    expect run_suggest(flat(7, 7), buried, "--within 2")
      == CommandResult { stdout: "line 2: from 3,0 (no rim)\n" }
  })
}

test "a repair with no candidate stays as it was, and is reported" with scenarios {
  with_photo(() => {
    expect run_suggest(flat(7, 7), "{buried}repair 0,0 1x1 from ?\n", "--within 1")
      == CommandResult {
        exit_code: 1,
        stdout: "line 3: from 1,0 (mismatch 5)\n",
        stderr: "line 2 needs a source (1 pixel left)\n",
      }

    expect read_file("new") == "{buried}repair 0,0 1x1 from 1,0\n"
  })
}

test "the new list is saved even if nothing changed" with scenarios {
  with_photo(() => {
    list = each("", "repair 0,0 1x1 from ?\nrepair 0,0 2x1 from 4,0")
    expect run_suggest(scratched, list) == CommandResult {}
    expect read_file("new") == list
  })
}

test "--within is 32 unless it's given, and runs from 0 to 65,535" with scenarios {
  with_photo(() => {
    (between, options, exit_code) =
      each((32, "", 0), (33, "", 1), (1, "--within 0", 1), (33, "--within 65535", 0))
    list = "repair 0,0 1x1 from ?\nscratch 1,0 {between}x1"
    expect run_suggest(flat(40, 1), list, options).exit_code == exit_code
  })
}

test "if -o or --within is given twice, the last one counts" with scenarios {
  with_photo(() => {
    list = "repair 0,0 1x1 from ?\nscratch 1,0 1x1"
    expect run_suggest(flat(3, 1), list, "--within 1 --within 0 -o last").exit_code == 1
    expect read_file("new") is none and read_file("last") == list
    expect run_suggest(flat(3, 1), list, "--within 0 --within 1").exit_code == 0
  })
}

test "suggest saves nothing if the photo, the list or --within is bad" with scenarios {
  with_photo(() => {
    expect run_suggest("P6", "") == refused("photo: it isn't a PGM photo")
    expect run_suggest(scratched, "repair 6,0 1x1 from ?")
      == refused("list: line 1: the area isn't inside the photo")
    for within in ["-1", "65536", "1.5", "far", ""] {
      expect run_suggest(scratched, "", "--within {within}").exit_code == 2
    }

    expect read_file("new") is none
  })
}
