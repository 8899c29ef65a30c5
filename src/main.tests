// These tests run the real main, and the real C code, on a simulated machine.
import file_details
import random
import server/scenarios {
  main_host, CommandResult, check_all_or_nothing, read_file, read_file_bytes, run_command,
  write_file,
}
import ./geometry { Point }
import ./helpers { flat, patch }
import ./model
import ./samples

// The 0s are scratches.
const scratched = "P2\n6 1\n9\n0 0 0 0 5 6\n"

fn with_photo(scene: fn()) {
  scenarios.run(main, autostart: false, files: [("photo", scratched)], scene)
}

fn refused(message: Str) -> CommandResult {
  CommandResult { exit_code: 2, stderr: "patch-order: {message}\n" }
}

test "a recipe from the old writer replays in its own order, and can spread a scratch"
    with scenarios {
  with_photo(() => {
    patches = [patch(0, 0, 2, 1, from: (2, 0)), patch(2, 0, 2, 1, from: (4, 0))]
    write_file("recipe", Legacy.save(6, 1, patches))
    expect run_command("replay photo recipe -o fixed") == CommandResult {}
    expect read_file("fixed") == "P2\n6 1\n9\n0 0 5 6 5 6\n"
  })
}

test "replay refuses files that it can't use, and saves nothing" with scenarios {
  with_photo(() => {
    write_file("recipe", Legacy.save(3, 2, []))
    expect run_command("replay photo recipe -o fixed")
      == refused("recipe: it was made for a photo of another size")
    expect run_command("replay photo photo -o fixed") == refused("photo: it isn't a recipe")
    expect run_command("replay recipe recipe -o fixed") == refused("recipe: it isn't a PGM photo")
    expect run_command("replay photo lost -o fixed") == refused("lost: no such file or folder")
    expect read_file("fixed") is none
  })
}

test "replay doesn't overwrite its inputs" with scenarios {
  with_photo(() => {
    write_file("recipe", Legacy.save(6, 1, [patch(0, 0, 1, 1, from: (5, 0))]))
    for out in ["photo", "./photo", "recipe"] {
      expect run_command("replay photo recipe -o {out}")
        == refused("{out}: the output would overwrite an input")
    }

    expect read_file("photo") == scratched
  })
}

test "write puts the same repairs in an order that spreads nothing" with scenarios {
  with_photo(() => {
    write_file("list", "repair 0,0 2x1 from 2,0\nrepair 2,0 2x1 from 4,0\n")
    expect run_command("write photo list -o recipe") == CommandResult {}
    expect run_command("write photo list -o recipe --steps")
      == CommandResult { stdout: "line 2: 2,0 2x1 from 4,0\nline 1: 0,0 2x1 from 2,0\n" }
    expect run_command("replay photo recipe -o fixed") == CommandResult {}
    expect read_file("fixed") == "P2\n6 1\n9\n5 6 5 6 5 6\n"
  })
}

test "write names the unfinished repairs, and saves what can be done" with scenarios {
  with_photo(() => {
    write_file("list", "repair 0,0 1x1 from 1,0\nrepair 1,0 2x1 from 3,0\nscratch 3,0 1x1\n")
    expect run_command("write photo list -o recipe") == CommandResult {
      exit_code: 1,
      stderr: "line 1 is waiting: it borrows from what line 2 can't repair (1 pixel left)\n"
        + "line 2 needs a different source: it would copy the scratch at 3,0 (1 pixel left)\n",
    }

    expect run_command("replay photo recipe -o fixed") == CommandResult {}
    expect read_file("fixed") == "P2\n6 1\n9\n0 0 5 0 5 6\n"
  })
}

test "write treats an open source as a repair that can't be made" with scenarios {
  with_photo(() => {
    write_file("photo", "P2\n8 1\n9\n1 2 3 4 5 6 7 8\n")
    write_file(
      "list",
      """
        repair 0,0 2x1 from 6,0
        repair 1,0 2x1 from ?
        repair 4,0 1x1 from 2,0
        repair 5,0 1x1 from ?
        repair 5,0 1x1 from 7,0
        """,
    )
    expect run_command("write photo list -o recipe --steps") == CommandResult {
      exit_code: 1,
      stdout: "line 1: 0,0 1x1 from 6,0\nline 5: 5,0 1x1 from 7,0\n",
      stderr: "line 2 needs a source (2 pixels left)\n"
        + "line 3 is waiting: it borrows from what line 2 can't repair (1 pixel left)\n",
    }
  })
}

// No two pixels have the same gray, so each shows where it came from.
fn binary_photo(job: Job, origins: [Point]) -> List<u8> {
  pixels = origins.map(point => u8(point.y * job.width + point.x))
  concat(["P5\n{job.width} {job.height}\n200\n", pixels])
}

fn check_against_model(job: Job, options: Str = "") {
  points = model.points(job)
  with_photo(() => {
    write_file("photo", binary_photo(job, points))
    write_file("list", samples.list_for(job))
    written = run_command("write photo list -o recipe {options}")
    unfinished = job.repairs.filter(repair => not model.pixels_left(job, repair).is_empty())
    expect written.exit_code == if unfinished.is_empty() { 0 } else { 1 }
    expect written.stderr.lines().size == unfinished.size
    for index, message in written.stderr.lines() {
      count = model.pixels_left(job, unfinished[index]).size
      expect message.starts_with("line {unfinished[index].line} ")
      expect message.ends_with(if count == 1 { "(1 pixel left)" } else { "({count} pixels left)" })
    }

    expect run_command("replay photo recipe -o fixed") == CommandResult {}
    expect read_file_bytes("fixed")
      == binary_photo(job, points.map(point => model.clean_origin(job, point) else point))
  })
}

test "from the list's text to the repaired photo, the commands agree with the model" (seed: u64)
    with scenarios {
  check_against_model(samples.random_job(seed))
}

test "they agree with it for a few lines on their own" (seed: u64) with scenarios {
  job = samples.skip_some(samples.random_job(seed), seed)
  lines = job.repairs.filter(repair => not repair.is_skipped).map(repair => "{repair.line}")
  if not lines.is_empty() { check_against_model(job, "--lines {lines.join(",")}") }
}

test "a recipe in which nothing could be repaired changes nothing" with scenarios {
  with_photo(() => {
    write_file("list", "repair 1,0 3x1 from 1,0")
    expect run_command("write photo list -o recipe --steps") == CommandResult {
      exit_code: 1,
      stderr: "line 1 needs a different source: the sources of 1,0 go round in a circle (3 pixels left)\n",
    }

    expect run_command("replay photo recipe -o fixed") == CommandResult {}
    expect read_file("fixed") == scratched
  })
}

test "a mistake in the list leaves the last recipe as it was" with scenarios {
  with_photo(() => {
    write_file("recipe", "the last one")
    write_file("list", "repair 0,0 1x1 from 5,0\nrepair 1,0 2x1 from 5,0\n")
    expect run_command("write photo list -o recipe")
      == refused("list: line 2: the source isn't inside the photo")
    expect read_file("recipe") == "the last one"
  })
}

test "a comment can't hide a scratch that an editor shows on the next line" with scenarios {
  with_photo(() => {
    write_file("list", "repair 0,0 1x1 from 3,0 # collar\u{2028}scratch 3,0 1x1\n")
    expect run_command("write photo list -o recipe") == refused(
      "list: line 1: a comment runs on past a line break, so end each line with LF or CR LF"
    )
    expect read_file("recipe") is none
  })
}

test "a wrong command line exits with 2, and saves nothing" with scenarios {
  with_photo(() => {
    write_file("list", "")
    command = each("write photo list", "write photo -o recipe", "mend photo list -o recipe")
    expect run_command(command).exit_code == 2
    expect read_file("recipe") is none
  })
}

test "write doesn't overwrite its inputs" with scenarios {
  with_photo(() => {
    write_file("list", "# to do")
    for out in ["photo", "list"] {
      expect run_command("write photo list -o {out}")
        == refused("{out}: the output would overwrite an input")
    }

    expect read_file("photo") == scratched and read_file("list") == "# to do"
  })
}

type Link = symbolic | hard

fn make_link(kind: Link, target: Path, at: Path) {
  main_host().run_function(() => match kind {
    :symbolic => file_details.make_symlink(target, at)
    :hard => file_details.make_hard_link(target, at)
  })
}

// `read_file` knows each file by only one of its names.
fn read_through_links(path: Path) -> List<u8> { main_host().run_function(() => io.read(path)) }

test "no command overwrites an input through a link, whichever name is the link" with scenarios {
  with_photo(() => {
    write_file("list", "repair 0,0 1x1 from 5,0")
    write_file("recipe", Legacy.save(6, 1, [patch(0, 0, 1, 1, from: (5, 0))]))
    (command, linked_command, input) = each(
      ("write photo list", "write link list", "photo"),
      ("write photo list", "write photo link", "list"),
      ("suggest photo list", "suggest link list", "photo"),
      ("suggest photo list", "suggest photo link", "list"),
      ("replay photo recipe", "replay link recipe", "photo"),
      ("replay photo recipe", "replay photo link", "recipe"),
    )
    path = system.any_path(input)
    before = read_through_links(path)
    make_link(each(Link.all), path, at: "link")
    expect run_command("{command} -o link") == refused("link: the output would overwrite an input")
    expect run_command("{linked_command} -o {input}")
      == refused("{input}: the output would overwrite an input")
    expect read_through_links(path) == before and read_through_links("link") == before
  })
}

test "a link to some other recipe can be the output" with scenarios {
  with_photo(() => {
    write_file("list", "")
    write_file("recipe", Legacy.save(3, 2, []))
    make_link(:symbolic, "recipe", at: "link")
    expect run_command("write photo list -o link") == CommandResult {}
    expect read_file_bytes("recipe") == Legacy.save(6, 1, [])
  })
}

test "whatever fails, the recipe is the old one or the new one" with scenarios {
  with_photo(() => {
    write_file("recipe", Legacy.save(6, 1, []))
    write_file("list", "repair 0,0 4x1 from 2,0")
    check_all_or_nothing("write photo list -o recipe")
  })
}

const ramp = "P2\n12 1\n99\n10 11 12 13 14 15 16 17 18 19 20 21\n"

const sky = """
  # sky
  repair 0,0 2x1 from 3,0
  repair 4,0 2x1 from 6,0
  repair 8,0 1x1 from ?

  repair 9,0 1x1 from 11,0
  repair 10,0 1x1 from 2,0
  scratch 2,0 1x1
  """

fn write_lines(list: Str, lines: Str) -> CommandResult {
  write_file("photo", ramp)
  write_file("list", list)
  run_command("write photo list -o recipe --steps --lines {lines}")
}

fn expect_replay(grays: Str) {
  expect run_command("replay photo recipe -o fixed") == CommandResult {}
  expect read_file("fixed") == "P2\n12 1\n99\n{grays}\n"
}

test "--lines makes only the chosen repairs, in the usual order" with scenarios {
  with_photo(() => {
    expect write_lines(sky, "6") == CommandResult { stdout: "line 6: 9,0 1x1 from 11,0\n" }
    expect write_lines(sky, "3,1-2,3")
      == CommandResult { stdout: "line 3: 4,0 2x1 from 6,0\nline 2: 0,0 2x1 from 3,0\n" }
    expect_replay("13 16 12 13 16 17 16 17 18 19 20 21")
  })
}

test "--lines reports only the chosen repairs, and heeds a scratch on any line" with scenarios {
  with_photo(() => {
    stdout = "line 6: 9,0 1x1 from 11,0\n"
    expect write_lines(sky, "4-6")
      == CommandResult { exit_code: 1, stdout, stderr: "line 4 needs a source (1 pixel left)\n" }
    expect write_lines(sky, each("6-999999999", "6-7")) == CommandResult {
      exit_code: 1,
      stdout,
      stderr: "line 7 needs a different source: it would copy the scratch at 2,0 (1 pixel left)\n",
    }
  })
}

test "a chosen repair waits for a skipped one, and doesn't copy its damage" with scenarios {
  with_photo(() => {
    list = each(sky, "\nrepair 0,0 2x1 from 3,0\nrepair 4,0 1x1 from 1,0 # a circle")
    expect write_lines(list, "2") == CommandResult {
      exit_code: 1,
      stdout: "line 2: 0,0 1x1 from 3,0\n",
      stderr: "line 2 is waiting: it borrows from line 3, which is skipped (1 pixel left)\n",
    }

    expect_replay("13 11 12 13 14 15 16 17 18 19 20 21")
  })
}

test "the later choice wins, whichever one is skipped" with scenarios {
  with_photo(() => {
    list = "repair 0,0 3x1 from 9,0\nrepair 2,0 2x1 from 7,0\nrepair 5,0 1x1 from 2,0"
    expect write_lines(list, "1") == CommandResult { stdout: "line 1: 0,0 2x1 from 9,0\n" }
    expect_replay("19 20 12 13 14 15 16 17 18 19 20 21")
    expect write_lines(list, "2-3").exit_code == 0
    expect_replay("10 11 17 18 14 17 16 17 18 19 20 21")

    expect write_lines("repair 0,0 1x1 from 9,0\nrepair 0,0 1x1 from 7,0", "1") == CommandResult {}
    expect_replay("10 11 12 13 14 15 16 17 18 19 20 21")
  })
}

test "--lines saves nothing if it's malformed, it chooses nothing or any line has a mistake"
    with scenarios {
  with_photo(() => {
    for lines in ["6,3-2", "0", "1000000000", "6,", "-6", "six", ""] {
      result = write_lines(sky, lines)
      expect result.exit_code == 2 and result.stdout == "" and result.stderr.contains("--lines")
    }

    expect write_lines(each(sky, ""), "1,5,8-20")
      == refused("list: there's no repair on the chosen lines")
    expect write_lines("repair 0,0 1x1 from 1,0\nrepair 11,0 2x1 from 5,0\n", each("1", "3"))
      == refused("list: line 2: the area isn't inside the photo")
    expect read_file("recipe") is none
  })
}

test "if -o or --within is given twice, the last one counts" with scenarios {
  with_photo(() => {
    list = "repair 0,0 1x1 from ?\nscratch 1,0 1x1"
    expect run_suggest(flat(3, 1), list, "--within 1 --within 0 -o last").exit_code == 1
    expect read_file("new") is none and read_file("last") == list
    expect run_suggest(flat(3, 1), list, "--within 0 --within 1").exit_code == 0
  })
}

test "only write takes --lines" with scenarios {
  with_photo(() => {
    expect write_lines(sky, "6").exit_code == 0
    expect run_command("write --help").stdout.contains("--lines LINES")
    result = run_command("{each("suggest photo list", "replay photo recipe")} -o out --lines 6")
    expect result.exit_code == 2 and result.stderr.contains("unknown option --lines")
    expect read_file("out") is none
  })
}

test "choosing every repair is the same as leaving --lines out" (seed: u64) with scenarios {
  job = samples.random_job(seed)
  if job.repairs.is_empty() { return }
  with_photo(() => {
    write_file("photo", binary_photo(job, model.points(job)))
    write_file("list", samples.list_for(job))
    lines = job.repairs.reversed().map(repair => "{repair.line}").join(",")
    expect run_command("write photo list -o chosen --steps --lines {lines}")
      == run_command("write photo list -o whole --steps")
    expect read_file_bytes("whole") is some(whole) and read_file_bytes("chosen") == whole
  })
}

// Runs `suggest`, which saves its list as `new`.
fn run_suggest(photo: Str, list: Str, options: Str = "") -> CommandResult {
  write_file("photo", photo)
  write_file("list", list)
  run_command("suggest photo list -o new {options}")
}

test "suggest fills in an open source, and keeps the rest of the list" with scenarios {
  with_photo(() => {
    photo = "P2\n15 1\n99\n13 20 30 40 50 10 20 0 40 50 10 20 30 40 52\n"
    expect run_suggest(photo, "# cuff\r\nrepair 7,0  1x1 from ?# from ?\r\n")
      == CommandResult { stdout: "line 2: from 12,0 (mismatch 1)\n" }
    expect read_file("new") == "# cuff\r\nrepair 7,0  1x1 from 12,0# from ?\r\n"
  })
}

test "suggest mends a scratched source and a circle, and a repair that waited keeps its own"
    with scenarios {
  with_photo(() => {
    photo = "P2\n24 3\n255\n{"10 ".repeat(24)}{"20 ".repeat(24)}{"30 ".repeat(24)}"
    list = """
      repair 2,1 1x1 from 6,0
      scratch 6,0 1x1
      repair 23,0 1x1 from 2,1
      repair 14,1 1x1 from 15,1
      repair 15,1 1x1 from 14,1
      repair 23,2 1x1 from 22,2
      """
    expect run_suggest(photo, list) == CommandResult {
      stdout: "line 1: from 9,1 (mismatch 0)\nline 4: from 18,1 (mismatch 0)\n"
        + "line 5: from 11,1 (mismatch 0)\n",
    }

    expect run_command("write photo new -o recipe --steps") == CommandResult {
      stdout: "line 1: 2,1 1x1 from 9,1\nline 3: 23,0 1x1 from 2,1\nline 4: 14,1 1x1 from 18,1\n"
        + "line 5: 15,1 1x1 from 11,1\nline 6: 23,2 1x1 from 22,2\n",
    }
  })
}

test "suggest searches around the present source" with scenarios {
  with_photo(() => {
    photo = "P2\n24 1\n50\n10 10 0 10 10 10 10 10 10 10 40 40 40 40 0 40 40 40 30 30 30 30 30 30\n"
    expect run_suggest(photo, "repair 2,0 1x1 from 14,0\nscratch 14,0 1x1\n", "--within 4")
      == CommandResult { stdout: "line 1: from 10,0 (mismatch 15)\n" }
  })
}

const buried = "scratch 1,1 5x5\nrepair 3,3 1x1 from ?\n"

test "suggest says when there's no rim to match" with scenarios {
  with_photo(() => {
    expect run_suggest(flat(7, 7), buried, "--within 2")
      == CommandResult { stdout: "line 2: from 3,0 (no rim)\n" }
  })
}

test "a repair with no candidate stays as it was, and is reported" with scenarios {
  with_photo(() => {
    expect run_suggest(flat(7, 7), "{buried}repair 0,0 1x1 from ?\n", "--within 1")
      == CommandResult {
        exit_code: 1,
        stdout: "line 3: from 1,0 (mismatch 5)\n",
        stderr: "line 2 needs a source (1 pixel left)\n",
      }

    expect read_file("new") == "{buried}repair 0,0 1x1 from 1,0\n"
  })
}

test "the new list is saved even if nothing changed" with scenarios {
  with_photo(() => {
    list = each("", "repair 0,0 1x1 from ?\nrepair 0,0 2x1 from 4,0")
    expect run_suggest(scratched, list) == CommandResult {}
    expect read_file("new") == list
  })
}

test "--within is 32 unless it's given, and runs from 0 to 65,535" with scenarios {
  with_photo(() => {
    (between, options, exit_code) =
      each((32, "", 0), (33, "", 1), (1, "--within 0", 1), (33, "--within 65535", 0))
    list = "repair 0,0 1x1 from ?\nscratch 1,0 {between}x1"
    expect run_suggest(flat(40, 1), list, options).exit_code == exit_code
  })
}

test "suggest saves nothing if the photo, the list or --within is bad" with scenarios {
  with_photo(() => {
    expect run_suggest("P6", "") == refused("photo: it isn't a PGM photo")
    expect run_suggest(scratched, "repair 6,0 1x1 from ?")
      == refused("list: line 1: the area isn't inside the photo")
    for within in ["-1", "65536", "1.5", "far", ""] {
      expect run_suggest(scratched, "", "--within {within}").exit_code == 2
    }

    expect read_file("new") is none
  })
}

test "suggest doesn't overwrite its inputs" with scenarios {
  with_photo(() => {
    write_file("list", "repair 0,0 1x1 from ?")
    for out in ["photo", "list", "./list"] {
      expect run_command("suggest photo list -o {out}")
        == refused("{out}: the output would overwrite an input")
    }

    expect read_file("photo") == scratched and read_file("list") == "repair 0,0 1x1 from ?"
  })
}

test "whatever fails, the new list is the last one or a whole one" with scenarios {
  with_photo(() => {
    write_file("new", "# the last one")
    write_file("list", "repair 0,0 2x1 from ?")
    check_all_or_nothing("suggest photo list -o new")
  })
}

// Expects a command to refuse the file `out` for this reason, and to leave its bytes alone.
fn expect_kept(command: Str, out: Str, reason: Str, input: [u8] = []) {
  path = system.any_path(out)
  before = read_through_links(path)
  expect run_command("{command} -o {out}", input: input) == refused("{out}: {reason}")
  expect read_through_links(path) == before
}

const not_a_recipe = "it's not a recipe, so it won't be replaced"
const not_a_photo = "it's not a photo, so it won't be replaced"
const not_a_list = "it's not a list, so it won't be replaced"

const original = "P2\n12 1\n99\n30 31 32 33 34 35 36 37 38 39 40 41\n"

const handmade = """
  repair 0,0 2x1 from 3,0
  repair 4,0 2x1 from 6,0
  repair 8,0 1x1 from ?
  repair 9,0 1x1 from 8,0
  """

fn with_workbench(scene: fn()) {
  files = [("photo", ramp.bytes), ("original", original.bytes), ("list", handmade.bytes)]
  scenarios.run(main, autostart: false, files: files, scene)
}

test "a slip in -o doesn't replace a photo, a list or a recipe with something else" with scenarios {
  with_workbench(() => {
    write_file("new", handmade)
    write_file("recipe", Legacy.save(12, 1, []))
    expect_kept("write photo list --steps --lines 1-2", "original", not_a_recipe)
    expect_kept("write photo new", "list", not_a_recipe)
    expect_kept("suggest photo list", "original", not_a_list)
    expect_kept("suggest photo list", "recipe", not_a_list)
    expect_kept("replay photo recipe", "list", not_a_photo)
  })
}

test "whatever the output holds, it's replaced just if it's empty or of the kind that's saved" (
  seed: u64,
) with scenarios {
  file = samples.random_file(seed)
  with_workbench(() => {
    write_file("list", "repair 0,0 1x1 from 5,0")
    write_file("recipe", Legacy.save(12, 1, []))
    (command, is_same_kind, reason) = each(
      ("write photo list", file.starts_with("PPR1"), not_a_recipe),
      ("suggest photo list", model.looks_like_a_list(file), not_a_list),
      ("replay photo recipe", file.starts_with("P2") or file.starts_with("P5"), not_a_photo),
    )
    write_file("old", file)
    out = each("old", "link")
    if out == "link" { make_link(each(Link.all), "old", at: "link") }
    if file.is_empty() or is_same_kind {
      expect run_command("{command} -o fresh") == CommandResult {}
      expect run_command("{command} -o {out}") == CommandResult {}
      expect read_through_links(system.any_path(out)) == read_through_links("fresh")
    } else {
      expect_kept(command, out, reason)
    }
  })
}

test "an output that can't be read is refused, even if it's of the right kind" with scenarios {
  with_workbench(() => {
    write_file("recipe", Legacy.save(3, 2, []))
    main_host().run_function(() => file_details.chmod("recipe", 0o200))
    expect run_command("write photo list -o recipe")
      == refused("recipe: it can't be read (access is denied), so it counts as not a recipe")
    expect read_file_bytes("recipe") == Legacy.save(3, 2, [])
  })
}

test "a list's first word counts wherever it falls in the file" with scenarios {
  with_workbench(() => {
    write_file("list", "")
    for blanks in [0, 4088, 4089, 4090, 4095, 4096, 8185, 100_000] {
      write_file("new", "{" ".repeat(blanks)}scratched")
      expect_kept("suggest photo list", "new", not_a_list)
      write_file("new", "{" ".repeat(blanks)}scratch")
      expect run_command("suggest photo list -o new") == CommandResult {}
    }
  })
}

test "a second --lines adds to the first, and doesn't excuse a mistake in it" with scenarios {
  with_photo(() => {
    result = write_lines(sky, "bad --lines 3")
    expect result.exit_code == 2 and result.stdout == "" and result.stderr.contains("--lines")
    expect read_file("recipe") is none

    expect write_lines(sky, "4 --lines 3") == CommandResult {
      exit_code: 1,
      stdout: "line 3: 4,0 2x1 from 6,0\n",
      stderr: "line 4 needs a source (1 pixel left)\n",
    }

    expect write_lines(sky, "2 --lines 3 --lines 9")
      == CommandResult { stdout: "line 3: 4,0 2x1 from 6,0\nline 2: 0,0 2x1 from 3,0\n" }
    expect write_lines(sky, "1 --lines 9") == refused("list: there's no repair on the chosen lines")
  })
}

// Each part is a number or a range, or now and then is malformed.
fn random_lines(edit rng: random.Rng) -> Text {
  var parts = List<Text>()
  for _ in 0..=rng.below(2) {
    first = 1 + rng.below(9)
    parts.push(match rng.below(12) {
      0 => ["", "0", "bad", "3-2", "3-"][rng.below(5)]
      1..=4 => "{first}-{first + rng.below(3)}"
      else => "{first}"
    })
  }

  parts.join(",")
}

test "giving --lines several times is the same as giving it once, with commas between" (seed: u64)
    with scenarios {
  var rng = random.new(seed), given = List<Text>()
  for _ in 0..2 + rng.below(3) { given.push(random_lines(edit rng)) }

  job = samples.random_job(seed)
  with_photo(() => {
    write_file("photo", binary_photo(job, model.points(job)))
    write_file("list", samples.list_for(job))
    expect run_command("write photo list -o several --steps --lines={given.join(" --lines=")}")
      == run_command("write photo list -o once --steps --lines={given.join(",")}")
    expect read_file_bytes("several") == read_file_bytes("once")
  })
}

test "a skipped line isn't blamed, whatever its own source, and a chosen one still is"
    with scenarios {
  with_workbench(() => {
    expect run_command("write original list -o recipe --steps --lines 1") == CommandResult {
      exit_code: 1,
      stdout: "line 1: 0,0 1x1 from 3,0\n",
      stderr: "line 1 is waiting: it borrows from line 2, which is skipped (1 pixel left)\n",
    }

    expect run_command("write photo list -o recipe --steps --lines 4") == CommandResult {
      exit_code: 1,
      stderr: "line 4 is waiting: it borrows from line 3, which is skipped (1 pixel left)\n",
    }

    expect run_command("write photo list -o recipe --steps --lines 3-4") == CommandResult {
      exit_code: 1,
      stderr: "line 3 needs a source (1 pixel left)\n"
        + "line 4 is waiting: it borrows from what line 3 can't repair (1 pixel left)\n",
    }
  })
}

test "a repair that waits for a skipped line and a chosen one names the first that it meets"
    with scenarios {
  with_photo(() => {
    list = "repair 0,0 2x1 from 4,0\nrepair 4,0 1x1 from ?\nrepair 5,0 1x1 from ?"
    expect write_lines(list, "1,3").stderr.lines()[0]
      == "line 1 is waiting: it borrows from line 2, which is skipped (2 pixels left)"
    expect write_lines(list, "1,2").stderr.lines()[0]
      == "line 1 is waiting: it borrows from what line 2 can't repair (2 pixels left)"
  })
}

test "whatever is chosen, what a message says of another line is true" with scenarios {
  var said_skipped = 0, said_unable = 0
  with_photo(() => {
    for seed in 0..60 {
      job = samples.skip_some(samples.roomy_job(u64(seed)), u64(seed))
      chosen = job.repairs.filter(repair => not repair.is_skipped)
      if chosen.is_empty() { continue }
      write_file("photo", binary_photo(job, model.points(job)))
      write_file("list", samples.list_for(job))
      lines = chosen.map(repair => "{repair.line}").join(",")
      for message in run_command("write photo list -o recipe --lines {lines}").stderr.lines() {
        for other in job.repairs {
          if message.contains("line {other.line}, which is skipped") {
            expect other.is_skipped
            said_skipped += 1
          }

          if message.contains("line {other.line} can't repair") {
            expect not other.is_skipped and not model.pixels_left(job, other).is_empty()
            said_unable += 1
          }
        }
      }
    }
  })

  // The jobs have to reach the cases that this test is about.
  expect said_skipped > 30 and said_unable > 10
}
