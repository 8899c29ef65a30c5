// These tests run the real main, and the real C code, on a simulated machine.
import server/scenarios { CommandResult, read_file, run_command, write_file }
import ./helpers { patch }

// The 0s are scratches.
const scratched = "P2\n6 1\n9\n0 0 0 0 5 6\n"

fn with_photo(scene: fn()) {
  scenarios.run(main, autostart: false, files: [("photo", scratched)], scene)
}

fn refused(message: Str) -> CommandResult {
  CommandResult { exit_code: 2, stderr: "patch-order: {message}\n" }
}

test "a recipe from the old writer replays in its own order, and can spread a scratch"
    with scenarios {
  with_photo(() => {
    patches = [patch(0, 0, 2, 1, from: (2, 0)), patch(2, 0, 2, 1, from: (4, 0))]
    write_file("recipe", Legacy.save(6, 1, patches))
    expect run_command("replay photo recipe -o fixed") == CommandResult {}
    expect read_file("fixed") == "P2\n6 1\n9\n0 0 5 6 5 6\n"
  })
}

test "replay refuses files that it can't use, and saves nothing" with scenarios {
  with_photo(() => {
    write_file("recipe", Legacy.save(3, 2, []))
    expect run_command("replay photo recipe -o fixed")
      == refused("recipe: it was made for a photo of another size")
    expect run_command("replay photo photo -o fixed") == refused("photo: it isn't a recipe")
    expect run_command("replay recipe recipe -o fixed") == refused("recipe: it isn't a PGM photo")
    expect run_command("replay photo lost -o fixed") == refused("lost: no such file or folder")
    expect read_file("fixed") is none
  })
}

test "replay doesn't overwrite its inputs" with scenarios {
  with_photo(() => {
    write_file("recipe", Legacy.save(6, 1, [patch(0, 0, 1, 1, from: (5, 0))]))
    for out in ["photo", "./photo", "recipe"] {
      expect run_command("replay photo recipe -o {out}")
        == refused("{out}: the output would overwrite an input")
    }

    expect read_file("photo") == scratched
  })
}
