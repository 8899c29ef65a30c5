// Which source a repair should be given. The claims on `matching.best_source` hold it to these
// definitions, so they mustn't call any of its code.
import ./geometry { Point, Rectangle }
import ./jobs { Job, Repair }
import ./matching { Match }
import ./pgm { Photo }
import ./rules { is_marked }

// Whether a pixel is inside the photo, and isn't marked.
pub spec fn is_visible(job: Job, x: Int, y: Int) -> Bool {
  0 <= x < job.width and 0 <= y < job.height and not is_marked(job, x, y)
}

pub spec fn is_clean_strip(job: Job, left: Int, y: Int, width: Int) -> Bool {
  every x in left..left + width { is_visible(job, x, y) }
}

// Whether the rectangle of this area's size at `left`,`top` has only visible pixels.
pub spec fn is_clean(job: Job, area: Rectangle, left: Int, top: Int) -> Bool {
  every y in top..top + area.height {
    every x in left..left + area.width { is_visible(job, x, y) }
  }
}

pub spec fn start_of(repair: Repair) -> Point {
  repair.from else Point { x: repair.area.x, y: repair.area.y }
}

// The number of columns or rows between two stretches of the same length.
spec fn gap(first: Int, second: Int, length: Int) -> Int {
  max(max(first, second) - (min(first, second) + length), 0)
}

pub spec fn is_candidate(job: Job, repair: Repair, reach: Int, x: Int, y: Int) -> Bool {
  area = repair.area
  0 <= x <= job.width - area.width
    and 0 <= y <= job.height - area.height
    and is_clean(job, area, x, y)
    and gap(start_of(repair).x, x, area.width) <= reach
    and gap(start_of(repair).y, y, area.height) <= reach
}

pub spec fn visible_in_row(job: Job, y: Int, left: Int, right: Int) -> List<(Int, Int)> {
  range_list(left, right).filter(x => is_visible(job, x, y)).map(x => (x, y))
}

pub spec fn rim_above(job: Job, area: Rectangle, end: Int) -> List<(Int, Int)> {
  range_list(area.y - 2, end)
    .flat_map(y => { visible_in_row(job, y, area.x - 2, area.x + area.width + 2) })
}

// The visible pixels within two of a repair's area. Its own pixels are marked, so they're left out.
pub spec fn rim(job: Job, area: Rectangle) -> List<(Int, Int)> {
  rim_above(job, area, area.y + area.height + 2)
}

// A pixel has a gray only if it's visible.
pub spec fn gray(photo: Photo, job: Job, x: Int, y: Int) -> u8? {
  if is_visible(job, x, y) { photo.pixels.get(y * photo.width + x) } else { none }
}

// What a pixel of the rim scores against the one that's this far across and down from it.
pub spec fn score(photo: Photo, job: Job, pixel: (Int, Int), across: Int, down: Int) -> Int {
  (x, y) = pixel
  match (gray(photo, job, x, y), gray(photo, job, x + across, y + down)) {
    (some(own), some(other)) => (Int(own) - Int(other)).abs()
    else => photo.white
  }
}

pub spec fn total(photo: Photo, job: Job, area: Rectangle, x: Int, y: Int) -> Int {
  rim(job, area).sum(pixel => score(photo, job, pixel, x - area.x, y - area.y))
}

spec fn squared_distance(start: Point, x: Int, y: Int) -> Int {
  (x - start.x) * (x - start.x) + (y - start.y) * (y - start.y)
}

// Whether `winner` is the candidate at x,y, or is preferred to it.
pub spec fn holds_against(
  photo: Photo,
  job: Job,
  repair: Repair,
  winner: Match,
  x: Int,
  y: Int,
) -> Bool {
  (start, from) = (start_of(repair), winner.from)
  other_total = total(photo, job, repair.area, x, y)
  (distance, other_distance) =
    (squared_distance(start, from.x, from.y), squared_distance(start, x, y))
  if winner.total != other_total { return winner.total < other_total }
  if distance != other_distance { return distance < other_distance }
  if from.y != y { from.y < y } else { from.x <= x }
}

// Whether a match is a candidate, and has its true total and the rim's true size.
pub spec fn is_scored(photo: Photo, job: Job, repair: Repair, reach: Int, found: Match) -> Bool {
  is_candidate(job, repair, reach, found.from.x, found.from.y)
    and found.total == total(photo, job, repair.area, found.from.x, found.from.y)
    and found.rim_size == rim(job, repair.area).size
}

// Whether the rectangle at x,y is no candidate, or no better than `best`.
pub spec fn is_no_better(
  photo: Photo,
  job: Job,
  repair: Repair,
  reach: Int,
  best: Match?,
  x: Int,
  y: Int,
) -> Bool {
  if is_candidate(job, repair, reach, x, y) {
    best is some(winner) and holds_against(photo, job, repair, winner, x, y)
  }
}

// Whether `best` is the winning candidate, or is none because there are no candidates.
pub spec fn is_best(photo: Photo, job: Job, repair: Repair, reach: Int, best: Match?) -> Bool {
  (if best is some(found) { is_scored(photo, job, repair, reach, found) })
    and every y in 0..job.height {
      every x in 0..job.width { is_no_better(photo, job, repair, reach, best, x, y) }
    }
}

// Whether two photos differ in nothing but the grays of marked pixels.
pub spec fn look_alike(first: Photo, second: Photo, job: Job) -> Bool {
  first.width == job.width
    and second.width == job.width
    and first.height == job.height
    and second.height == job.height
    and first.white == second.white
    and every y in 0..job.height {
      every x in 0..job.width {
        is_marked(job, x, y)
          or first.pixels.get(y * job.width + x) == second.pixels.get(y * job.width + x)
      }
    }
}

// Only one answer is the best, and it's the same whatever grays the marked pixels have.
pub proof fn best_ignores_marked_grays(
  first: Photo,
  second: Photo,
  job: Job,
  repair: Repair,
  reach: Int,
  first_best: Match?,
  second_best: Match?,
) {
  require look_alike(first, second, job)
  claim if is_best(first, job, repair, reach, first_best)
      and is_best(second, job, repair, reach, second_best) {
    first_best == second_best
  }

  if first_best is some(found) {
    total_ignores_marked_grays(first, second, job, repair.area, found.from)
  }
}

proof fn total_ignores_marked_grays(
  first: Photo,
  second: Photo,
  job: Job,
  area: Rectangle,
  at: Point,
) {
  require look_alike(first, second, job)
  claim total(first, job, area, at.x, at.y) == total(second, job, area, at.x, at.y)
}
