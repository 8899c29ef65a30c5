// Tries, on a simulated machine, which files each command will and won't save over.
import file_details
import server/scenarios {
  main_host, CommandResult, check_all_or_nothing, read_file_bytes, run_command, write_file,
}
import system
import ./helpers { patch }
import ./legacy { Legacy }
import ./model
import ./samples
import ./scenes { brighter_ramp, handmade, ramp, refused, scratched, with_inputs }

const overwrites_an_input = "the output would overwrite an input"
const not_a_recipe = "it's not a recipe, so it won't be replaced"
const not_a_photo = "it's not a photo, so it won't be replaced"
const not_a_list = "it's not a list, so it won't be replaced"

type Link = symbolic | hard

fn make_link(kind: Link, target: Path, at: Path) {
  main_host().run_function(() => match kind {
    :symbolic => file_details.make_symlink(target, at)
    :hard => file_details.make_hard_link(target, at)
  })
}

// `read_file` knows each file by only one of its names.
fn read_through_links(path: Path) -> List<u8> { main_host().run_function(() => io.read(path)) }

// Expects a command to refuse the file `out` for this reason, and to leave its bytes alone.
fn expect_kept(command: Str, out: Str, reason: Str) {
  path = system.any_path(out)
  before = read_through_links(path)
  expect run_command("{command} -o {out}") == refused("{out}: {reason}")
  expect read_through_links(path) == before
}

test "no command overwrites its inputs" with scenarios {
  with_inputs(scratched, each("# to do", "repair 0,0 1x1 from ?"), () => {
    write_file("recipe", Legacy.save(6, 1, [patch(0, 0, 1, 1, from: (5, 0))]))
    (command, input) = each(("write", "list"), ("suggest", "list"), ("replay", "recipe"))
    for out in ["photo", "./photo", input, "./{input}"] {
      expect_kept("{command} photo {input}", out, overwrites_an_input)
    }
  })
}

test "no command overwrites an input through a link, whichever name is the link" with scenarios {
  with_inputs(scratched, "repair 0,0 1x1 from 5,0", () => {
    write_file("recipe", Legacy.save(6, 1, [patch(0, 0, 1, 1, from: (5, 0))]))
    (command, linked_command, input) = each(
      ("write photo list", "write link list", "photo"),
      ("write photo list", "write photo link", "list"),
      ("suggest photo list", "suggest link list", "photo"),
      ("suggest photo list", "suggest photo link", "list"),
      ("replay photo recipe", "replay link recipe", "photo"),
      ("replay photo recipe", "replay photo link", "recipe"),
    )
    path = system.any_path(input)
    before = read_through_links(path)
    make_link(each(Link.all), path, at: "link")
    expect_kept(command, "link", overwrites_an_input)
    expect_kept(linked_command, input, overwrites_an_input)
    expect read_through_links(path) == before and read_through_links("link") == before
  })
}

test "a link to some other recipe can be the output" with scenarios {
  with_inputs(scratched, "", () => {
    write_file("recipe", Legacy.save(3, 2, []))
    make_link(:symbolic, "recipe", at: "link")
    expect run_command("write photo list -o link") == CommandResult {}
    expect read_file_bytes("recipe") == Legacy.save(6, 1, [])
  })
}

test "a slip in -o doesn't replace a photo, a list or a recipe with something else" with scenarios {
  with_inputs(ramp, handmade, () => {
    write_file("original", brighter_ramp)
    write_file("new", handmade)
    write_file("recipe", Legacy.save(12, 1, []))
    expect_kept("write photo list --steps --lines 1-2", "original", not_a_recipe)
    expect_kept("write photo new", "list", not_a_recipe)
    expect_kept("suggest photo list", "original", not_a_list)
    expect_kept("suggest photo list", "recipe", not_a_list)
    expect_kept("replay photo recipe", "list", not_a_photo)
  })
}

test "whatever the output holds, it's replaced just if it's empty or of the kind that's saved" (
  seed: u64,
) with scenarios {
  file = samples.random_file(seed)
  with_inputs(ramp, "repair 0,0 1x1 from 5,0", () => {
    write_file("recipe", Legacy.save(12, 1, []))
    (command, is_same_kind, reason) = each(
      ("write photo list", file.starts_with("PPR1"), not_a_recipe),
      ("suggest photo list", model.looks_like_a_list(file), not_a_list),
      ("replay photo recipe", file.starts_with("P2") or file.starts_with("P5"), not_a_photo),
    )
    write_file("old", file)
    out = each("old", "link")
    if out == "link" { make_link(each(Link.all), "old", at: "link") }
    if file.is_empty() or is_same_kind {
      expect run_command("{command} -o fresh") == CommandResult {}
      expect run_command("{command} -o {out}") == CommandResult {}
      expect read_through_links(system.any_path(out)) == read_through_links("fresh")
    } else {
      expect_kept(command, out, reason)
    }
  })
}

test "an output that can't be read is refused, even if it's of the right kind" with scenarios {
  with_inputs(ramp, handmade, () => {
    write_file("recipe", Legacy.save(3, 2, []))
    main_host().run_function(() => file_details.chmod("recipe", 0o200))
    expect run_command("write photo list -o recipe")
      == refused("recipe: it can't be read (access is denied), so it counts as not a recipe")
    expect read_file_bytes("recipe") == Legacy.save(3, 2, [])
  })
}

test "a list's first word counts wherever it falls in the file" with scenarios {
  with_inputs(ramp, "", () => {
    for blanks in [0, 4088, 4089, 4090, 4095, 4096, 8185, 100_000] {
      write_file("new", "{" ".repeat(blanks)}scratched")
      expect_kept("suggest photo list", "new", not_a_list)
      write_file("new", "{" ".repeat(blanks)}scratch")
      expect run_command("suggest photo list -o new") == CommandResult {}
    }
  })
}

test "a mistake in the list leaves the last recipe as it was" with scenarios {
  with_inputs(scratched, "repair 0,0 1x1 from 5,0\nrepair 1,0 2x1 from 5,0\n", () => {
    last = Legacy.save(6, 1, [patch(1, 0, 1, 1, from: (4, 0))])
    write_file("recipe", last)
    expect run_command("write photo list -o recipe")
      == refused("list: line 2: the source isn't inside the photo")
    expect read_file_bytes("recipe") == last
  })
}

test "whatever fails, the recipe is the old one or the new one" with scenarios {
  with_inputs(scratched, "repair 0,0 4x1 from 2,0", () => {
    write_file("recipe", Legacy.save(6, 1, []))
    check_all_or_nothing("write photo list -o recipe")
  })
}

test "whatever fails, the new list is the last one or a whole one" with scenarios {
  with_inputs(scratched, "repair 0,0 2x1 from ?", () => {
    write_file("new", "# the last one")
    check_all_or_nothing("suggest photo list -o new")
  })
}
