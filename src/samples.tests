// Draws jobs, photos and files for tests to try. The same seed always gives the same one.
import random
import ./geometry { Point, Rectangle }
import ./jobs { Job, Repair }
import ./pgm { Photo }

// A small and crowded job, in which repairs often overlap and borrow from each other.
pub fn random_job(seed: u64) -> Job {
  var rng = random.new(seed)
  width = 1 + rng.below(12)
  height = 1 + rng.below(8)
  var repairs = List<Repair>(), scratches = List<Rectangle>()
  for line in 1..=rng.below(8) {
    area = random_area(edit rng, width, height)
    from = Point { x: rng.below(width - area.width + 1), y: rng.below(height - area.height + 1) }
    repairs.push(Repair { area, from, line })
  }

  // Half of the jobs have no scratch, so that long chains of repairs can be finished.
  scratch_count = if rng.below(2) == 0 { 0 } else { 1 + rng.below(4) }
  for _ in 0..scratch_count { scratches.push(random_area(edit rng, width, height)) }

  // A third of the jobs leave some sources open.
  if rng.below(3) == 0 {
    for edit repair in repairs {
      if rng.below(3) == 0 { repair.from = none }
    }
  }

  Job { width, height, repairs, scratches }
}

// A job with more and smaller repairs, so that most are whole and some form long chains or rings.
pub fn roomy_job(seed: u64) -> Job {
  var rng = random.new(seed), repairs = List<Repair>()
  for line in 1..=rng.below(20) {
    (width, height) = (1 + rng.below(3), 1 + rng.below(3))
    area = Rectangle { x: rng.below(14), y: rng.below(8), width, height }
    from = Point { x: rng.below(14), y: rng.below(8) }
    repairs.push(Repair { area, from, line })
  }

  Job { width: 16, height: 10, repairs, scratches: [] }
}

// A job with small repairs and room around them, so that most have many candidates.
pub fn sparse_job(seed: u64) -> Job {
  var rng = random.new(seed), repairs = List<Repair>(), scratches = List<Rectangle>()
  for line in 1..=1 + rng.below(4) {
    (width, height) = (1 + rng.below(3), 1 + rng.below(3))
    area = Rectangle { x: rng.below(15 - width), y: rng.below(11 - height), width, height }
    from = Point { x: rng.below(15 - width), y: rng.below(11 - height) }
    repairs.push(Repair { area, from: if rng.below(2) == 0 { none } else { from }, line })
  }

  for _ in 0..rng.below(3) { scratches.push(random_area(edit rng, 14, 10)) }
  Job { width: 14, height: 10, repairs, scratches }
}

fn random_area(edit rng: random.Rng, photo_width: Int, photo_height: Int) -> Rectangle {
  width = 1 + rng.below(photo_width.ceil_div(2))
  height = 1 + rng.below(photo_height.ceil_div(2))
  x = rng.below(photo_width - width + 1)
  y = rng.below(photo_height - height + 1)
  Rectangle { x, y, width, height }
}

// Skips each of a job's repairs with a chance of one in three.
pub fn skip_some(job: Job, seed: u64) -> Job {
  var rng = random.new(~seed)
  repairs = job.repairs.map(repair => Repair { ..repair, is_skipped: rng.below(3) == 0 })
  Job { ..job, repairs }
}

// Writes out a job whose repairs are on lines 1, 2, 3 and so on.
pub fn list_for(job: Job) -> Text {
  var list = ""
  for Repair { area, from, .. } in job.repairs {
    source = if from is some(point) { "{point.x},{point.y}" } else { "?" }
    list.add("repair {area_text(area)} from {source}\n")
  }

  for scratch in job.scratches { list.add("scratch {area_text(scratch)}\n") }
  list
}

fn area_text(area: Rectangle) -> Text { "{area.x},{area.y} {area.width}x{area.height}" }

// A low white level makes ties common.
pub fn random_photo(job: Job, seed: u64) -> Photo {
  var rng = random.new(~seed)
  white = [1, 3, 255][rng.below(3)]
  pixels = List.filled_by(job.width * job.height, _ => u8(rng.below(white + 1)))
  Photo { width: job.width, height: job.height, white, encoding: :binary, pixels }
}

// A file that's made of the beginnings of each kind, near misses, and what may come before a word.
pub fn random_file(seed: u64) -> List<u8> {
  pieces: List<Text> = [
    "PPR1",
    "PPR",
    "P2",
    "P5",
    "P6",
    "repair",
    "scratch",
    "rep",
    "s",
    "\u{feff}",
    "\0",
    "#",
    "# repair\n",
    " ",
    "\t",
    "\n",
    "\r",
    "\u{b}",
    "\u{c}",
    " ".repeat(4090),
    "#{"-".repeat(9000)}\n",
  ]
  var rng = random.new(seed), file = List<u8>()
  for _ in 0..rng.below(5) { file.extend(pieces[rng.below(pieces.size)]) }
  file
}
