// A slow and obvious version of the rules, which shares no logic with the program.
import ./geometry { Point, Rectangle }
import ./jobs { Job, Repair }
import ./pgm { Photo }

// Returns the photo's pixels in reading order.
pub fn points(job: Job) -> List<Point> {
  List.filled_by(job.width * job.height, at => Point { x: at % job.width, y: at / job.width })
}

fn is_in(area: Rectangle, point: Point) -> Bool {
  0 <= point.x - area.x < area.width and 0 <= point.y - area.y < area.height
}

pub fn last_repair(job: Job, point: Point) -> Repair? {
  try job.repairs.last_where(repair => is_in(repair.area, point))
}

pub fn is_open(job: Job, point: Point) -> Bool {
  last_repair(job, point) is some(repair) and repair.from is none
}

pub fn is_skipped(job: Job, point: Point) -> Bool {
  last_repair(job, point) is some(repair) and repair.is_skipped
}

pub fn source_of(job: Job, point: Point) -> Point? {
  Repair { area, from: some(from), .. } = try last_repair(job, point) else return none
  Point { x: from.x + (point.x - area.x), y: from.y + (point.y - area.y) }
}

// Returns the undamaged pixel outside every repair that a pixel's sources lead to, if there is one.
pub fn clean_origin(job: Job, start: Point) -> Point? {
  var point = start
  for _ in 0..=job.width * job.height {
    if is_open(job, point) or is_skipped(job, point) { return none }
    point = source_of(job, point) else {
      return if job.scratches.any(scratch => is_in(scratch, point)) { none } else { point }
    }
  }

  none
}

// Returns the pixels that belong to a repair, once later ones have taken theirs.
fn own_pixels(job: Job, repair: Repair) -> List<Point> {
  points(job).filter(point => last_repair(job, point) == repair)
}

pub fn pixels_left(job: Job, repair: Repair) -> List<Point> {
  if repair.is_skipped { return [] }
  own_pixels(job, repair).filter(point => clean_origin(job, point) is none)
}

pub fn pixels_written(job: Job, repair: Repair) -> List<Point> {
  own_pixels(job, repair).filter(point => clean_origin(job, point) is not none)
}

// Whether a pixel that can't be repaired has its own repair's source to blame.
pub fn is_at_fault(job: Job, point: Point) -> Bool {
  source = source_of(job, point) else return true
  last_repair(job, source) is none or comes_back(job, point)
}

pub fn comes_back(job: Job, start: Point) -> Bool {
  var point = start
  for _ in 0..job.width * job.height {
    if is_skipped(job, point) { return false }
    point = source_of(job, point) else return false
    if point == start { return true }
  }

  false
}

// For each repair's line, returns the lines of those that it borrows from, directly or not.
pub fn lenders(job: Job) -> Map<Int, Set<Int>> {
  var found = Map<Int, Set<Int>>()
  for repair in job.repairs {
    sources = pixels_written(job, repair).filter_map(point => source_of(job, point))
    found[repair.line] = Set.of(sources.filter_map(source => last_repair(job, source)?.line))
  }

  for middle in found.keys() {
    for line in found.keys() {
      if found[line].has(middle) { found[line] = found[line].union(found[middle]) }
    }
  }

  found
}

pub fn is_marked(job: Job, point: Point) -> Bool {
  last_repair(job, point) is not none or job.scratches.any(scratch => is_in(scratch, point))
}

// Counts the columns or rows that lie between two stretches of the same length.
fn count_between(first: Int, second: Int, length: Int) -> Int {
  var count = 0
  for _ in min(first, second) + length..max(first, second) { count += 1 }
  count
}

// Returns the winning candidate, its total and the rim's number of pixels.
pub fn best_source(photo: Photo, job: Job, repair: Repair, within: Int) -> (Point, Int, Int)? {
  area = repair.area
  start = repair.from else Point { x: area.x, y: area.y }
  (marked, unmarked) = (
    points(job).filter(point => is_marked(job, point)),
    points(job).filter(point => not is_marked(job, point)),
  )
  grays = Map.of(unmarked, point => {
    ((Int(point.x), Int(point.y)), Int(photo.pixels[point.y * job.width + point.x]))
  })

  rim = unmarked.filter(point => {
    -2 <= point.x - area.x < area.width + 2 and -2 <= point.y - area.y < area.height + 2
  })

  candidates = points(job).filter(corner => {
    corner.x + area.width <= job.width
      and corner.y + area.height <= job.height
      and count_between(start.x, corner.x, area.width) <= within
      and count_between(start.y, corner.y, area.height) <= within
      and not marked.any(point => is_in(Rectangle { ..area, x: corner.x, y: corner.y }, point))
  })

  ranks = candidates.map(corner => {
    total = rim.sum(point => {
      other = grays.get((corner.x + point.x - area.x, corner.y + point.y - area.y))
      if other is some(gray) { (grays[(point.x, point.y)] - gray).abs() } else { photo.white }
    })

    (total, (corner.x - start.x).pow(2) + (corner.y - start.y).pow(2), corner.y, corner.x)
  })

  (total, _, y, x) = try ranks.sorted().first()
  (Point { x, y }, total, rim.size)
}

// Whether a file's first word outside comments, if it has one, is one that a list begins with.
pub fn looks_like_a_list(file: [u8]) -> Bool {
  for line in (file.strip_prefix("\u{feff}") else file).split('\n') {
    if line.cut('#').0.words().first() is some(word) {
      return word == "repair" or word == "scratch"
    }
  }

  true
}
