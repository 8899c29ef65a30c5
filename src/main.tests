// These tests run the real main, and the real C code, on a simulated machine.
import server/scenarios { CommandResult, check_all_or_nothing, read_file, run_command, write_file }
import ./helpers { patch }

// The 0s are scratches.
const scratched = "P2\n6 1\n9\n0 0 0 0 5 6\n"

fn with_photo(scene: fn()) {
  scenarios.run(main, autostart: false, files: [("photo", scratched)], scene)
}

fn refused(message: Str) -> CommandResult {
  CommandResult { exit_code: 2, stderr: "patch-order: {message}\n" }
}

test "a recipe from the old writer replays in its own order, and can spread a scratch"
    with scenarios {
  with_photo(() => {
    patches = [patch(0, 0, 2, 1, from: (2, 0)), patch(2, 0, 2, 1, from: (4, 0))]
    write_file("recipe", Legacy.save(6, 1, patches))
    expect run_command("replay photo recipe -o fixed") == CommandResult {}
    expect read_file("fixed") == "P2\n6 1\n9\n0 0 5 6 5 6\n"
  })
}

test "replay refuses files that it can't use, and saves nothing" with scenarios {
  with_photo(() => {
    write_file("recipe", Legacy.save(3, 2, []))
    expect run_command("replay photo recipe -o fixed")
      == refused("recipe: it was made for a photo of another size")
    expect run_command("replay photo photo -o fixed") == refused("photo: it isn't a recipe")
    expect run_command("replay recipe recipe -o fixed") == refused("recipe: it isn't a PGM photo")
    expect run_command("replay photo lost -o fixed") == refused("lost: no such file or folder")
    expect read_file("fixed") is none
  })
}

test "replay doesn't overwrite its inputs" with scenarios {
  with_photo(() => {
    write_file("recipe", Legacy.save(6, 1, [patch(0, 0, 1, 1, from: (5, 0))]))
    for out in ["photo", "./photo", "recipe"] {
      expect run_command("replay photo recipe -o {out}")
        == refused("{out}: the output would overwrite an input")
    }

    expect read_file("photo") == scratched
  })
}

test "write puts the same repairs in an order that spreads nothing" with scenarios {
  with_photo(() => {
    write_file("list", "repair 0,0 2x1 from 2,0\nrepair 2,0 2x1 from 4,0\n")
    expect run_command("write photo list -o recipe") == CommandResult {}
    expect run_command("write photo list -o recipe --steps")
      == CommandResult { stdout: "line 2: 2,0 2x1 from 4,0\nline 1: 0,0 2x1 from 2,0\n" }
    expect run_command("replay photo recipe -o fixed") == CommandResult {}
    expect read_file("fixed") == "P2\n6 1\n9\n5 6 5 6 5 6\n"
  })
}

test "write names the unfinished repairs, and saves what can be done" with scenarios {
  with_photo(() => {
    write_file("list", "repair 0,0 1x1 from 1,0\nrepair 1,0 2x1 from 3,0\nscratch 3,0 1x1\n")
    expect run_command("write photo list -o recipe") == CommandResult {
      exit_code: 1,
      stderr: "line 1 is waiting: it borrows from what line 2 can't repair (1 pixel left)\n"
        + "line 2 needs a different source: it would copy the scratch at 3,0 (1 pixel left)\n",
    }

    expect run_command("replay photo recipe -o fixed") == CommandResult {}
    expect read_file("fixed") == "P2\n6 1\n9\n0 0 5 0 5 6\n"
  })
}

test "a recipe in which nothing could be repaired changes nothing" with scenarios {
  with_photo(() => {
    write_file("list", "repair 1,0 3x1 from 1,0")
    expect run_command("write photo list -o recipe --steps") == CommandResult {
      exit_code: 1,
      stderr: "line 1 needs a different source: the sources of 1,0 go round in a circle (3 pixels left)\n",
    }

    expect run_command("replay photo recipe -o fixed") == CommandResult {}
    expect read_file("fixed") == scratched
  })
}

test "a mistake in the list leaves the last recipe as it was" with scenarios {
  with_photo(() => {
    write_file("recipe", "the last one")
    write_file("list", "repair 0,0 1x1 from 5,0\nrepair 1,0 2x1 from 5,0\n")
    expect run_command("write photo list -o recipe")
      == refused("list: line 2: the source isn't inside the photo")
    expect read_file("recipe") == "the last one"
  })
}

test "write doesn't overwrite its inputs" with scenarios {
  with_photo(() => {
    write_file("list", "# to do")
    for out in ["photo", "list"] {
      expect run_command("write photo list -o {out}")
        == refused("{out}: the output would overwrite an input")
    }

    expect read_file("photo") == scratched and read_file("list") == "# to do"
  })
}

test "whatever fails, the recipe is the old one or the new one" with scenarios {
  with_photo(() => {
    write_file("recipe", Legacy.save(6, 1, []))
    write_file("list", "repair 0,0 4x1 from 2,0")
    check_all_or_nothing("write photo list -o recipe")
  })
}
