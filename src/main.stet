// patch-order write PHOTO REPAIRS --out FILE [--steps] [--lines LINES]...
// patch-order suggest PHOTO REPAIRS --out FILE [--within N]
// patch-order replay PHOTO RECIPE --out FILE
import cli
import io
import system
import ./delivering { Delivery, deliver }
import ./failures { BadFile, bad_file }
import ./file_kinds
import ./inputs { apply_lines, is_asked_for, parse_job, read_photo, was_read }
import ./legacy { Legacy }
import ./matching { Reach }
import ./pgm
import ./planning
import ./rehearsal
import ./saving
import ./selecting { Lines }
import ./streams
import ./suggesting

// Orders and divides a photo's repairs so that none of them copies a scratch.
type Command =
  | write(photo: cli.File, repairs: cli.File, Write)      // turn a repair list into a recipe
  | suggest(photo: cli.File, repairs: cli.File, Suggest)  // find sources for repairs that need one
  | replay(photo: cli.File, recipe: cli.File, Replay)     // apply a recipe with the old replay

data Write {
  out: cli.File,       // where to save the recipe
  steps: Bool,         // list the recipe's patches
  lines: List<Lines>,  // make only the repairs on these lines of the list, as in 3,7-9,12
}

data Suggest {
  out: cli.File,      // where to save the new list
  reach: Reach = 32,  // the most columns or rows between a repair's old source and its new one
}

data Replay {
  out: cli.File,  // where to save the repaired photo
}

Command is cli.Cli
Write is cli.Cli { out as "-o --out FILE", lines as "--lines LINES" }
Suggest is cli.Cli { out as "-o --out FILE", reach as "--within N" }
Replay is cli.Cli { out as "-o --out FILE" }

// No command overwrites an input, under any name. An input is any file that's read by `io.read`.
// - It takes the system's word for which names are one file, at the time that it asks.
claim before io.save(out, _, _) {
  every io.read(input, _) returned _ { last io.is_same_file(out, input) returned false }
}

// The only other file that's read is the output, and only by the check of its kind, which returns
// none of its bytes. So no input can get around the claim above.
claim before io.save(out, _, _) {
  every io.open(opened) returned _ { opened == out }
}

claim never uses io.open except [saving.check_kind]
claim never uses io.File.read_at except [saving.check_kind]

// A command reads nothing after it saves, and has no other way to read or change a file.
claim before io.read(_, _) { io.save never called }
claim before io.open(_) { io.save never called }
claim never uses files except [io.read, io.is_same_file, io.stat, io.open, io.File.read_at, io.save]

// No command replaces an ordinary file of another kind, whatever that holds.
// - It takes the system's word for what the file is and holds, at the time that it asks.
claim before io.save(out, contents, _) inside saving.save {
  was_no_ordinary_file(out) or streams.was_printed_stream(out) or every file: List<u8> {
    if io.holds(out.display(), file) { file_kinds.may_replace(contents, file) }
  }
}

spec fn was_no_ordinary_file(out: Path) -> Bool {
  last io.stat(out) returned found and found?.kind != some(:file)
}

// Returns 1 if any chosen repair is unfinished. The recipe then has all that could be repaired.
fn write(photo_file: cli.File, repairs_file: cli.File, options: Write) -> u8 {
  // What's delivered is a checked recipe for the list's bytes and the chosen lines, at the photo's
  // size, with its unfinished repairs and any steps that were asked for.
  claim planning.plan.calls.size <= 1
  claim before deliver(out, delivery, _, _) {
    out == options.out and any planning.plan(job, pixels) returned plan {
      (any apply_lines(_, whole, _) returned _ {
        was_read(whole, pixels, photo_file, repairs_file)
          and is_asked_for(job, whole, selecting.add_up(options.lines))
      })
        and plan.is_right_for(job)
        and rehearsal.passes(recipe: plan.recipe, photo: pixels) returned true
        and delivery.contents == plan.recipe
        and delivery.unfinished == plan.unfinished
        and delivery.listing == if options.steps { :steps(plan.steps) } else { :nothing }
    }
  }

  claim if succeeds { deliver returned result }
  claim never uses files except [files.read, deliver]

  // It stops if no repair is chosen.
  claim if apply_lines failed _ { fails and io.save never called }

  photo = read_photo(photo_file)
  list = io.read(repairs_file.path())
  listed = parse_job(repairs_file, list, photo)
  lines = selecting.add_up(options.lines)
  plan = planning.plan(apply_lines(repairs_file, listed, lines), photo.pixels)
  delivery = Delivery {
    kind: :recipe,
    contents: plan.recipe,
    unfinished: plan.unfinished,
    listing: if options.steps { :steps(plan.steps) } else { :nothing },
  }

  clash = "the steps or messages would be printed into the recipe"
  deliver(options.out, delivery, inputs: [photo_file, repairs_file], clash: clash)
}

// Returns 1 if any repair in the new list is unfinished.
fn suggest(photo_file: cli.File, repairs_file: cli.File, options: Suggest) -> u8 {
  // What's delivered is the revision of the list that was named, for the photo that was named, with
  // its unfinished repairs and its sources.
  claim suggesting.revise.calls.size <= 1
  claim before deliver(out, delivery, _, _) {
    out == options.out and any suggesting.revise(list, job, photo, reach) returned revision {
      sources = revision.suggestions
      reach == options.reach
        and (any io.read(path, _) returned bytes { path == repairs_file.path() and bytes == list })
        and was_read(job, photo.pixels, photo_file, repairs_file)
        and (any read_photo(file) returned decoded { file == photo_file and decoded == photo })
        and delivery.contents == revision.list
        and delivery.unfinished == revision.unfinished
        and delivery.listing == if sources.is_empty() { :nothing } else { :sources(sources) }
    }
  }

  claim if succeeds { deliver returned result }
  claim never uses files except [files.read, deliver]

  photo = read_photo(photo_file)
  list = io.read(repairs_file.path())
  revision = suggesting.revise(list, parse_job(repairs_file, list, photo), photo, options.reach)
  sources = revision.suggestions
  delivery = Delivery {
    kind: :list,
    contents: revision.list,
    unfinished: revision.unfinished,
    listing: if sources.is_empty() { :nothing } else { :sources(sources) },
  }

  clash = "the sources or messages would be printed into the new list"
  deliver(options.out, delivery, inputs: [photo_file, repairs_file], clash: clash)
}

fn replay(photo_file: cli.File, recipe_file: cli.File, options: Replay) -> u8 {
  // It succeeds just by saving a photo, after the old replay has accepted the recipe that was
  // named.
  claim if succeeds { result == 0 and io.save returned _ }
  claim before io.save(out, _, _) {
    out == options.out.path() and any io.read(path, _) returned bytes {
      path == recipe_file.path() and Legacy.replay(recipe: bytes) returned _
    }
  }

  var photo = read_photo(photo_file)
  recipe = io.read(recipe_file.path())
  Legacy.replay(recipe, photo.width, photo.height, edit photo.pixels) catch refusal {
    fail bad_file(recipe_file, refusal.message)
  }

  saving.save(options.out, :photo, pgm.encode(photo), inputs: [photo_file, recipe_file])
  0
}

fn run(command: Command) -> u8 {
  // A command prints only by its one delivery.
  claim deliver.calls.size <= 1
  claim never uses Stdout except [deliver]
  claim never uses Stderr except [deliver]

  match command {
    :write(photo, repairs, options) => write(photo, repairs, options)
    :suggest(photo, repairs, options) => suggest(photo, repairs, options)
    :replay(photo, recipe, options) => replay(photo, recipe, options)
  }
}

fn main() -> u8 {
  // It runs the command that was given, on the files that were named, and exits with its code.
  claim after cli.read<Command>(_, _, _, _, _) returned given {
    match given {
      :write(photo, repairs, options) => write(photo, repairs, options) called
      :suggest(photo, repairs, options) => suggest(photo, repairs, options) called
      :replay(photo, recipe, options) => replay(photo, recipe, options) called
    }
  }

  claim every write returned code { result == code }
  claim every suggest returned code { result == code }
  claim every replay returned code { result == code }
  claim if write failed _ or suggest failed _ or replay failed _ { result == 2 }

  command = cli.read<Command>("patch-order") catch e { return cli.report(e) }
  run(command) catch failure {
    message = match failure {
      BadFile(file) => "{file.name}: {file.reason}"
      io.Error(e) => "{e.unquoted()}"
    }

    io.report(2, "patch-order: {system.unquoted_line(message)}")
  }
}
