// A photo as the search for a source sees it, with the grays of its marked pixels left out.
import ./damage_map
import ./geometry { Length }
import ./grid { Grid }
import ./jobs { Job }
import ./match_rules { gray, is_clean_strip, is_visible }
import ./pgm { Photo, White }

// How far a rim reaches around an area, and so how far outside the photo the search may look.
pub const margin = 2

// This stands in for the gray of a pixel that's marked, or outside the photo.
pub const hidden = -1

pub type MaskedPhoto {
  pub readonly width: Length,
  pub readonly height: Length,
  pub readonly white: White,
  grays: List<List<i16>>,  // These have a hidden margin on every side.
  runs: List<List<u16>>,   // For each pixel, how many in a row are unmarked, from it rightward.
  pub readonly original: ProofOnly<Photo>,
  pub readonly job: ProofOnly<Job>,
}
  claim @width == @job.width, @height == @job.height, @white == @original.white
  claim @width == @original.width, @height == @original.height
  claim @grays.size == @height + 2 * margin,
    every row, grays in @grays {
      grays.size == @width + 2 * margin and every column, value in grays {
        value == shown(@original, @job, column - margin, row - margin)
      }
    }
  claim @runs.size == @height,
    every y, runs in @runs {
      runs.size == @width and every left, run in runs {
        (every x in left..left + run { is_visible(@job, x, y) })
          and not is_visible(@job, left + run, y)
      }
    }

pub spec fn shown(photo: Photo, job: Job, x: Int, y: Int) -> Int {
  if gray(photo, job, x, y) is some(value) { value } else { hidden }
}

pub fn MaskedPhoto.new(photo: Photo, job: Job) -> MaskedPhoto {
  require photo.width == job.width, photo.height == job.height
  claim identical(result.original, photo), identical(result.job, job)

  marked = damage_map.marked_damage(job)
  grays = List.filled_by(photo.height + 2 * margin, row => {
    List.filled_by(photo.width + 2 * margin, column => {
      visible_gray(photo, marked, column - margin, row - margin)
    })
  })

  runs = marked.rows.map(row => unmarked_runs(row))
  MaskedPhoto {
    width: photo.width,
    height: photo.height,
    white: photo.white,
    grays,
    runs,
    original: proof_only(photo),
    job: proof_only(job),
  }
}

fn visible_gray(photo: Photo, marked: Grid<Bool>, x: Int, y: Int) -> i16 {
  is_visible = 0 <= x < photo.width and 0 <= y < photo.height and not marked.rows[y][x]
  if is_visible { photo.pixels[y * photo.width + x] } else { hidden }
}

spec fn is_run(marked: [Bool], left: Int, run: Int) -> Bool {
  0 <= left <= left + run <= marked.size
    and (every x in left..left + run { not marked[x] })
    and (left + run == marked.size or marked[left + run])
}

fn unmarked_runs(marked: [Bool]) -> List<u16> {
  claim result.size == marked.size, every left, run in result { is_run(marked, left, run) }

  var runs = List.filled(marked.size, u16(0)), run: u16 = 0
  for x in reverse 0..marked.size {
    invariant runs.size == marked.size, is_run(marked, x, run)

    run = if marked[x] { 0 } else { run + 1 }
    runs[x] = run
  }

  runs
}

// Returns the grays of `count` pixels, from x,y rightward. They may reach into the margin.
pub fn MaskedPhoto.grays_from(self, x: Int, y: Int, count: Size) -> [i16] {
  claim result.size == count,
    every at, value in result { value == shown(@original, @job, x + at, y) }

  @grays[y + margin][x + margin..x + margin + count]
}

pub fn MaskedPhoto.gray_at(self, x: Int, y: Int) -> i16 {
  claim result == shown(@original, @job, x, y)

  @grays[y + margin][x + margin]
}

// For `count` pixels from x,y rightward, returns how many in a row are unmarked, starting at each.
pub fn MaskedPhoto.runs_from(self, x: Int, y: Int, count: Size) -> [u16] {
  claim result.size == count,
    every at, run in result {
      every width: Length { (run >= width) == is_clean_strip(@job, x + at, y, width) }
    }

  @runs[y][x..x + count]
}
