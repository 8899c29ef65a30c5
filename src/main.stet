// patch-order replay PHOTO RECIPE --out FILE
import cli
import io
import system
import ./legacy { Legacy }
import ./pgm { Photo }

// Orders and divides a photo's repairs so that none of them copies a scratch.
type Command =
  | replay(photo: cli.File, recipe: cli.File, Replay)  // apply a recipe with the old replay

data Replay {
  out: cli.File,  // where to save the repaired photo
}

Command is cli.Cli
Replay is cli.Cli { out as "-o --out FILE" }

// A file that the command can't use, and why.
type BadFile { name: Text, reason: Text }

fn bad_file(file: cli.File, reason: Str) -> BadFile { BadFile { name: file.text(), reason } }

fn read_photo(file: cli.File) -> Photo {
  pgm.decode(io.read(file.path())) catch pgm.Problem(problem) {
    fail bad_file(file, problem.message)
  }
}

fn save(out: cli.File, contents: [u8], inputs: [cli.File]) {
  for input in inputs {
    if io.is_same_file(out.path(), input.path()) {
      fail bad_file(out, "the output would overwrite an input")
    }
  }

  io.save(out.path(), contents)
}

fn replay(photo_file: cli.File, recipe_file: cli.File, options: Replay) -> u8 {
  var photo = read_photo(photo_file)
  recipe = io.read(recipe_file.path())
  Legacy.replay(recipe, photo.width, photo.height, edit photo.pixels) catch refusal {
    fail bad_file(recipe_file, refusal.message)
  }

  save(options.out, pgm.encode(photo), inputs: [photo_file, recipe_file])
  0
}

fn run(command: Command) -> u8 {
  match command {
    :replay(photo, recipe, options) => replay(photo, recipe, options)
  }
}

fn main() -> u8 {
  command = cli.read<Command>("patch-order") catch e { return cli.report(e) }
  run(command) catch failure {
    message = match failure {
      BadFile(file) => "{file.name}: {file.reason}"
      io.Error(e) => "{e.unquoted()}"
    }

    io.report(2, "patch-order: {system.unquoted_line(message)}")
  }
}
