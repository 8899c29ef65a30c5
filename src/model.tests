// A slow and obvious version of the rules, which shares no logic with the program, and small
// crowded jobs to try it on.
import random
import ./geometry { Point, Rectangle }
import ./jobs { Job, Repair }
import ./pgm { Photo }

pub fn random_job(seed: u64) -> Job {
  var rng = random.new(seed)
  width = 1 + rng.below(12)
  height = 1 + rng.below(8)
  var repairs = List<Repair>(), scratches = List<Rectangle>()
  for line in 1..=rng.below(8) {
    area = random_area(edit rng, width, height)
    from = Point { x: rng.below(width - area.width + 1), y: rng.below(height - area.height + 1) }
    repairs.push(Repair { area, from, line })
  }

  // Half of the jobs have no scratch, so that long chains of repairs can be finished.
  scratch_count = if rng.below(2) == 0 { 0 } else { 1 + rng.below(4) }
  for _ in 0..scratch_count { scratches.push(random_area(edit rng, width, height)) }

  // A third of the jobs leave some sources open.
  if rng.below(3) == 0 {
    for edit repair in repairs {
      if rng.below(3) == 0 { repair.from = none }
    }
  }

  Job { width, height, repairs, scratches }
}

// Skips each of a job's repairs with a chance of one in three.
pub fn skip_some(job: Job, seed: u64) -> Job {
  var rng = random.new(~seed)
  repairs = job.repairs.map(repair => Repair { ..repair, is_skipped: rng.below(3) == 0 })
  Job { ..job, repairs }
}

// Writes out a job whose repairs are on lines 1, 2, 3 and so on.
pub fn list_for(job: Job) -> Text {
  var list = ""
  for Repair { area, from, .. } in job.repairs {
    source = if from is some(point) { "{point.x},{point.y}" } else { "?" }
    list.add("repair {area_text(area)} from {source}\n")
  }

  for scratch in job.scratches { list.add("scratch {area_text(scratch)}\n") }
  list
}

fn area_text(area: Rectangle) -> Text { "{area.x},{area.y} {area.width}x{area.height}" }

// A job with more and smaller repairs, so that most are whole and some form long chains or rings.
pub fn roomy_job(seed: u64) -> Job {
  var rng = random.new(seed), repairs = List<Repair>()
  for line in 1..=rng.below(20) {
    (width, height) = (1 + rng.below(3), 1 + rng.below(3))
    area = Rectangle { x: rng.below(14), y: rng.below(8), width, height }
    from = Point { x: rng.below(14), y: rng.below(8) }
    repairs.push(Repair { area, from, line })
  }

  Job { width: 16, height: 10, repairs, scratches: [] }
}

fn random_area(edit rng: random.Rng, photo_width: Int, photo_height: Int) -> Rectangle {
  width = 1 + rng.below(photo_width.ceil_div(2))
  height = 1 + rng.below(photo_height.ceil_div(2))
  x = rng.below(photo_width - width + 1)
  y = rng.below(photo_height - height + 1)
  Rectangle { x, y, width, height }
}

// Returns the photo's pixels in reading order.
pub fn points(job: Job) -> List<Point> {
  List.filled_by(job.width * job.height, at => Point { x: at % job.width, y: at / job.width })
}

fn is_in(area: Rectangle, point: Point) -> Bool {
  0 <= point.x - area.x < area.width and 0 <= point.y - area.y < area.height
}

pub fn last_repair(job: Job, point: Point) -> Repair? {
  try job.repairs.last_where(repair => is_in(repair.area, point))
}

pub fn is_open(job: Job, point: Point) -> Bool {
  last_repair(job, point) is some(repair) and repair.from is none
}

pub fn is_skipped(job: Job, point: Point) -> Bool {
  last_repair(job, point) is some(repair) and repair.is_skipped
}

pub fn chosen_source(job: Job, point: Point) -> Point? {
  Repair { area, from: some(from), .. } = try last_repair(job, point) else return none
  Point { x: from.x + (point.x - area.x), y: from.y + (point.y - area.y) }
}

// Returns the undamaged pixel outside every repair that a pixel's sources lead to, if there is one.
pub fn clean_origin(job: Job, start: Point) -> Point? {
  var point = start
  for _ in 0..=job.width * job.height {
    if is_open(job, point) or is_skipped(job, point) { return none }
    point = chosen_source(job, point) else {
      return if job.scratches.any(scratch => is_in(scratch, point)) { none } else { point }
    }
  }

  none
}

// Returns the pixels that belong to a repair, once later ones have taken theirs.
fn own_pixels(job: Job, repair: Repair) -> List<Point> {
  points(job).filter(point => last_repair(job, point) == repair)
}

pub fn pixels_left(job: Job, repair: Repair) -> List<Point> {
  if repair.is_skipped { return [] }
  own_pixels(job, repair).filter(point => clean_origin(job, point) is none)
}

pub fn pixels_written(job: Job, repair: Repair) -> List<Point> {
  own_pixels(job, repair).filter(point => clean_origin(job, point) is not none)
}

// Whether a pixel that can't be repaired has its own repair's source to blame.
pub fn is_at_fault(job: Job, point: Point) -> Bool {
  source = chosen_source(job, point) else return true
  last_repair(job, source) is none or comes_back(job, point)
}

pub fn comes_back(job: Job, start: Point) -> Bool {
  var point = start
  for _ in 0..job.width * job.height {
    if is_skipped(job, point) { return false }
    point = chosen_source(job, point) else return false
    if point == start { return true }
  }

  false
}

// For each repair's line, returns the lines of those that it borrows from, directly or not.
pub fn lenders(job: Job) -> Map<Int, Set<Int>> {
  var found = Map<Int, Set<Int>>()
  for repair in job.repairs {
    sources = pixels_written(job, repair).filter_map(point => chosen_source(job, point))
    found[repair.line] = Set.of(sources.filter_map(source => last_repair(job, source)?.line))
  }

  for middle in found.keys() {
    for line in found.keys() {
      if found[line].has(middle) { found[line] = found[line].union(found[middle]) }
    }
  }

  found
}

// A job with small repairs and room around them, so that most have many candidates.
pub fn sparse_job(seed: u64) -> Job {
  var rng = random.new(seed), repairs = List<Repair>(), scratches = List<Rectangle>()
  for line in 1..=1 + rng.below(4) {
    (width, height) = (1 + rng.below(3), 1 + rng.below(3))
    area = Rectangle { x: rng.below(15 - width), y: rng.below(11 - height), width, height }
    from = Point { x: rng.below(15 - width), y: rng.below(11 - height) }
    repairs.push(Repair { area, from: if rng.below(2) == 0 { none } else { from }, line })
  }

  for _ in 0..rng.below(3) { scratches.push(random_area(edit rng, 14, 10)) }
  Job { width: 14, height: 10, repairs, scratches }
}

// A low white level makes ties common.
pub fn random_photo(job: Job, seed: u64) -> Photo {
  var rng = random.new(~seed)
  white = [1, 3, 255][rng.below(3)]
  pixels = List.filled_by(job.width * job.height, _ => u8(rng.below(white + 1)))
  Photo { width: job.width, height: job.height, white, encoding: :binary, pixels }
}

pub fn is_marked(job: Job, point: Point) -> Bool {
  last_repair(job, point) is not none or job.scratches.any(scratch => is_in(scratch, point))
}

// Counts the columns or rows that lie between two stretches of the same length.
fn count_between(first: Int, second: Int, length: Int) -> Int {
  var count = 0
  for _ in min(first, second) + length..max(first, second) { count += 1 }
  count
}

// Returns the winning candidate, its total and the rim's number of pixels.
pub fn best_source(photo: Photo, job: Job, repair: Repair, within: Int) -> (Point, Int, Int)? {
  area = repair.area
  start = repair.from else Point { x: area.x, y: area.y }
  (marked, unmarked) = (
    points(job).filter(point => is_marked(job, point)),
    points(job).filter(point => not is_marked(job, point)),
  )
  grays = Map.of(unmarked, point => {
    ((Int(point.x), Int(point.y)), Int(photo.pixels[point.y * job.width + point.x]))
  })

  rim = unmarked.filter(point => {
    -2 <= point.x - area.x < area.width + 2 and -2 <= point.y - area.y < area.height + 2
  })

  candidates = points(job).filter(corner => {
    corner.x + area.width <= job.width
      and corner.y + area.height <= job.height
      and count_between(start.x, corner.x, area.width) <= within
      and count_between(start.y, corner.y, area.height) <= within
      and not marked.any(point => is_in(Rectangle { ..area, x: corner.x, y: corner.y }, point))
  })

  ranks = candidates.map(corner => {
    total = rim.sum(point => {
      other = grays.get((corner.x + point.x - area.x, corner.y + point.y - area.y))
      if other is some(gray) { (grays[(point.x, point.y)] - gray).abs() } else { photo.white }
    })

    (total, (corner.x - start.x).pow(2) + (corner.y - start.y).pow(2), corner.y, corner.x)
  })

  (total, _, y, x) = try ranks.sorted().first()
  (Point { x, y }, total, rim.size)
}

// Whether a file's first word outside comments, if it has one, is one that a list begins with.
pub fn looks_like_a_list(file: [u8]) -> Bool {
  for line in (file.strip_prefix("\u{feff}") else file).split('\n') {
    if line.cut('#').0.words().first() is some(word) {
      return word == "repair" or word == "scratch"
    }
  }

  true
}

// A file that's made of the beginnings of each kind, near misses, and what may come before a word.
pub fn random_file(seed: u64) -> List<u8> {
  pieces: List<Text> = [
    "PPR1",
    "PPR",
    "P2",
    "P5",
    "P6",
    "repair",
    "scratch",
    "rep",
    "s",
    "\u{feff}",
    "\0",
    "#",
    "# repair\n",
    " ",
    "\t",
    "\n",
    "\r",
    "\u{b}",
    "\u{c}",
    " ".repeat(4090),
    "#{"-".repeat(9000)}\n",
  ]
  var rng = random.new(seed), file = List<u8>()
  for _ in 0..rng.below(5) { file.extend(pieces[rng.below(pieces.size)]) }
  file
}
