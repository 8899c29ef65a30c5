// Finds the clean source whose surroundings best match those of a repair's area.
import ./geometry { Length, Point, Rectangle, max_side }
import ./jobs { Repair }
import ./masking { MaskedPhoto, hidden, margin }
import ./match_rules { is_best, is_no_better, is_scored, rim_above, score, visible_in_row }
import ./sweeping { Sweep }

// The most columns or rows that may lie between where a search starts and a candidate.
pub type Reach = Int where 0 <= it <= max_side

// `total` is the sum of the scores of the rim's pixels, so the lower the better.
pub data Match { from: Point, total: Size, rim_size: Size }

// Returns the rim's mean score, with halves rounded up, or none if the rim is empty.
pub fn Match.mismatch(self) -> Int? {
  claim (result is none) == (@rim_size == 0)
  claim if result is some(mean) {
    (2 * mean - 1) * @rim_size <= 2 * @total < (2 * mean + 1) * @rim_size
  }

  if @rim_size == 0 { return none }
  (2 * @total + @rim_size) / (2 * @rim_size)
}

// Returns none if there's no candidate. The repair's area has to be marked in the photo.
pub fn best_source(photo: MaskedPhoto, repair: Repair, reach: Reach) -> Match? {
  spec original = photo.original
  spec job = photo.job
  claim is_best(original, job, repair, reach, result)

  area = repair.area
  start = repair.from else area.corner()
  (left, right) = positions(start.x, area.width, photo.width, reach)
  (top, bottom) = positions(start.y, area.height, photo.height, reach)
  rim = rim_of(photo, area)
  first = Rectangle { ..area, x: left, y: top }
  var sweep = Sweep(photo, first, count: right - left), best: Match? = none
  for y in top..bottom {
    best = best_in_row(photo, repair, proof_only(reach), rim, left, y, sweep.next_row(), best)
  }

  best
}

// Whether `best` is the winner among the candidates that come before x,y in reading order.
spec fn is_best_before(
  photo: MaskedPhoto,
  repair: Repair,
  reach: Int,
  best: Match?,
  x: Int,
  y: Int,
) -> Bool {
  (if best is some(found) {
    is_scored(photo.original, photo.job, repair, reach, found)
      and (found.from.y < y or found.from.y == y and found.from.x < x)
  })
    and (every row in 0..y {
      every column in 0..photo.job.width {
        is_no_better(photo.original, photo.job, repair, reach, best, column, row)
      }
    })
    and every column in 0..x {
      is_no_better(photo.original, photo.job, repair, reach, best, column, y)
    }
}

// Returns the better of `so_far` and the candidates in one row. `is_clean` says which of the row's
// positions are candidates, from `left` on.
fn best_in_row(
  photo: MaskedPhoto,
  repair: Repair,
  reach: ProofOnly<Reach>,
  rim: [Point],
  left: Size,
  y: Size,
  is_clean: [Bool],
  so_far: Match?,
) -> Match? {
  spec original = photo.original
  spec job = photo.job
  proved require pairs(rim) == match_rules.rim(job, repair.area)
  proved require every point in rim { match_rules.is_visible(job, point.x, point.y) }
  proved require every x: Int {
    match_rules.is_candidate(job, repair, reach, x, y)
      == (0 <= x - left < is_clean.size and is_clean[x - left])
  }

  proved require is_best_before(photo, repair, reach, so_far, 0, y)
  claim is_best_before(photo, repair, reach, result, 0, y + 1)

  area = repair.area
  start = repair.from else area.corner()
  var best = so_far, first: Size = 0
  while first < is_clean.size {
    // Scoring is the slow part, so it's only done along stretches of candidates.
    if not is_clean[first] {
      first += 1
      continue
    }

    end = stretch_end(is_clean, first)
    totals = score_row(photo, rim, left + first - area.x, y - area.y, count: end - first)
    for offset, total in totals {
      invariant is_best_before(photo, repair, reach, best, left + first + offset, y)

      // Nearly every position loses on its total alone, which is quick to see.
      if best is some(leader) and total > leader.total {
        prove match_rules.holds_against(original, job, repair, leader, left + first + offset, y)

        continue
      }

      rival = Match { from: Point { x: left + first + offset, y }, total, rim_size: rim.size }

      // Either the leader holds against the rival, or the rival holds against all that the leader
      // did.
      prove if best is some(leader) and not beats(rival, leader, start) {
        match_rules.holds_against(original, job, repair, leader, left + first + offset, y)
      }

      prove every row in 0..job.height {
        every x in 0..job.width {
          if is_no_better(original, job, repair, reach, best, x, row)
              and (if best is some(leader) { beats(rival, leader, start) }) {
            is_no_better(original, job, repair, reach, rival, x, row)
          }
        }
      }

      if best is some(leader) and not beats(rival, leader, start) { continue }
      if is_clean[first + offset] { best = rival }
    }

    first = end
  }

  best
}

// Scoring this many positions in vain takes about as long as starting on another stretch.
const max_gap = 64

// Returns the end of the stretch that begins with the candidate at `first`, and has no long gap.
fn stretch_end(is_clean: [Bool], first: Size) -> Size {
  require first < is_clean.size
  claim first < result <= is_clean.size

  var end = first + 1
  while is_clean[end..].first_items(max_gap).find_last_where(it => it) is some(last) {
    end += last + 1
  }

  end
}

// Returns the range of positions that a candidate can have along one side of the photo.
fn positions(start: Int, length: Length, side: Length, reach: Reach) -> (Int, Int) {
  (max(start - length - reach, 0), min(start + length + reach, side - length) + 1)
}

// Candidates are tried in reading order, so a full tie stays with the highest and leftmost.
fn beats(rival: Match, leader: Match, start: Point) -> Bool {
  rival.total < leader.total
    or (rival.total == leader.total
      and squared_distance(rival.from, start) < squared_distance(leader.from, start))
}

fn squared_distance(a: Point, b: Point) -> Int {
  (a.x - b.x) * (a.x - b.x) + (a.y - b.y) * (a.y - b.y)
}

spec fn pairs(points: [Point]) -> List<(Int, Int)> {
  points.map(point => (Int(point.x), Int(point.y)))
}

// The area's own pixels are marked, so that leaves just those of the frame around it.
fn rim_of(photo: MaskedPhoto, area: Rectangle) -> List<Point> {
  claim pairs(result) == match_rules.rim(photo.job, area)
  claim every point in result { match_rules.is_visible(photo.job, point.x, point.y) }

  var rim = List<Point>()
  for y in area.y - margin..area.bottom() + margin {
    invariant pairs(rim) == rim_above(photo.job, area, y)

    for x in area.x - margin..area.right() + margin {
      invariant pairs(rim)
        == rim_above(photo.job, area, y) + visible_in_row(photo.job, y, area.x - 2, x)

      if photo.gray_at(x, y) != hidden { rim.push(Point { x, y }) }
    }
  }

  rim
}

spec fn total_of(photo: MaskedPhoto, rim: [Point], across: Int, down: Int) -> Int {
  pairs(rim).sum(pixel => score(photo.original, photo.job, pixel, across, down))
}

// Returns the totals of `count` rectangles in a row, of which the first is this far across and down
// from the area. Scoring them side by side lets the processor do several at once.
simd fn score_row(
  photo: MaskedPhoto,
  rim: [Point],
  across: Int,
  down: Int,
  count: Size,
) -> List<u32> {
  proved require every point in rim { match_rules.is_visible(photo.job, point.x, point.y) }
  claim result.size == count,
    every at, total in result { total == total_of(photo, rim, across + at, down) }

  var totals = List.filled(count, u32(0))
  for done, point in rim {
    gray = photo.gray_at(point.x, point.y)
    others = photo.grays_from(point.x + across, point.y + down, count)
    for at in 0..count {
      invariant totals.size == count,
        every column, total in totals {
          total
            == total_of(photo, rim[..done], across + column, down)
              + if column < at {
                score(photo.original, photo.job, (point.x, point.y), across + column, down)
              } else {
                0
              }
        }

      other = others[at]
      totals[at] += if other == hidden { u32(photo.white) } else { u32((i32(gray) - other).abs()) }
    }
  }

  totals
}
