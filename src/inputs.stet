// Turns the files that a command names into a photo and a job, or fails with the one to blame.
import cli
import io
import ./failures { BadFile, bad_file }
import ./jobs { Job, lines_rise }
import ./list_format
import ./pgm { Photo }
import ./selecting { Lines }

pub fn read_photo(file: cli.File) -> Photo {
  pgm.decode(io.read(file.path())) catch pgm.Problem(problem) {
    fail bad_file(file, problem.message)
  }
}

pub fn parse_job(file: cli.File, list: [u8], photo: Photo) -> Job {
  // A list that was read is refused only for the parser's mistake, and with that line's number.
  claim if fails BadFile { reason, .. } {
    any jobs.parse failed jobs.BadLine { line, .. } { reason.starts_with("line {line}: ") }
  }

  jobs.parse(list, photo.width, photo.height) catch jobs.BadLine(bad) {
    fail bad_file(file, "line {bad.line}: {bad.mistake.message}")
  }
}

// Whether a job and its pixels are the ones in these files.
pub spec fn was_read(job: Job, pixels: [u8], photo_file: cli.File, repairs_file: cli.File) -> Bool {
  (any io.read(path, _) returned list {
    path == repairs_file.path() and list_format.is_read_from(job, list)
  })
    and any io.read(path, _) returned bytes {
      path == photo_file.path() and any pgm.decode(file) returned photo {
        file == bytes
          and photo.pixels == pixels
          and photo.width == job.width
          and photo.height == job.height
      }
    }
}

pub spec fn is_asked_for(job: Job, listed: Job, lines: Lines?) -> Bool {
  if lines is some(chosen) { selecting.is_selection(job, listed, chosen) } else { job == listed }
}

// Without --lines, the whole job is done, even if it has no repair.
pub fn apply_lines(file: cli.File, job: Job, lines: Lines?) -> Job {
  proved require lines_rise(job.repairs)
  claim if succeeds { is_asked_for(result, job, lines) }
  claim fails
    == (lines is some(given) and every repair in job.repairs { not given.has(repair.line) })

  chosen = lines else return job
  selected = selecting.select(job, chosen)
  if selected.repairs.all(repair => repair.is_skipped) {
    fail bad_file(file, "there's no repair on the chosen lines")
  }

  selected
}
