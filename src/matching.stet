// Finds the clean source whose surroundings best match those of a repair's area.
import ./geometry { Length, Point, Rectangle, max_side }
import ./jobs { Repair }
import ./masking { MaskedPhoto, hidden, margin }
import ./match_rules { is_best, is_no_better, is_scored, rim_above, score, visible_in_row }
import ./sweeping { Sweep }

// The most columns or rows that may lie between where a search starts and a candidate.
pub type Reach = Int where 0 <= it <= max_side

// `total` is the sum of the scores of the rim's pixels, so the lower the better.
pub data Match { from: Point, total: Size, rim_size: Size }

// Returns the rim's mean score, with halves rounded up, or none if the rim is empty.
pub fn Match.mismatch(self) -> Int? {
  claim (result is none) == (@rim_size == 0)
  claim if result is some(mean) {
    (2 * mean - 1) * @rim_size <= 2 * @total < (2 * mean + 1) * @rim_size
  }

  if @rim_size == 0 { return none }
  (2 * @total + @rim_size) / (2 * @rim_size)
}

// What stays the same throughout the search for one repair's source.
type Search {
  photo: read MaskedPhoto,
  repair: Repair,
  reach: Reach,
  start: Point,
  rim: List<Point>,
}
  claim @start == match_rules.start_of(@repair)
  claim pairs(@rim) == match_rules.rim(@photo.job, @repair.area)
  claim every point in @rim { match_rules.is_visible(@photo.job, point.x, point.y) }

// Returns none if there's no candidate. The repair's area has to be marked in the photo.
pub fn best_source(photo: MaskedPhoto, repair: Repair, reach: Reach) -> Match? {
  claim is_best(photo.original, photo.job, repair, reach, result)

  area = repair.area
  start = repair.from else area.corner()
  search = Search { photo, repair, reach, start, rim: rim_of(photo, area) }
  (left, right) = positions(start.x, area.width, photo.width, reach)
  (top, bottom) = positions(start.y, area.height, photo.height, reach)
  top_left = Rectangle { ..area, x: left, y: top }
  var sweep = Sweep(photo, top_left, count: right - left), best: Match? = none
  for y in top..bottom { best = search.best_in_row(left, y, sweep.next_row(), best) }

  best
}

spec fn Search.has_candidate(self, x: Int, y: Int) -> Bool {
  match_rules.is_candidate(@photo.job, @repair, @reach, x, y)
}

// Whether `best` is the winner among the candidates that come before x,y in reading order.
spec fn Search.is_best_before(self, best: Match?, x: Int, y: Int) -> Bool {
  (if best is some(found) {
    is_scored(@photo.original, @photo.job, @repair, @reach, found)
      and (found.from.y < y or found.from.y == y and found.from.x < x)
  })
    and (every row in 0..y {
      every column in 0..@photo.job.width {
        is_no_better(@photo.original, @photo.job, @repair, @reach, best, column, row)
      }
    })
    and every column in 0..x {
      is_no_better(@photo.original, @photo.job, @repair, @reach, best, column, y)
    }
}

// Returns the best of `so_far` and the candidates in one row. `usable` says which of the row's
// positions are candidates, from `left` on.
fn Search.best_in_row(self, left: Size, y: Size, usable: [Bool], so_far: Match?) -> Match? {
  proved require every x: Int {
    @has_candidate(x, y) == (0 <= x - left < usable.size and usable[x - left])
  }

  proved require @is_best_before(so_far, 0, y)
  claim @is_best_before(result, 0, y + 1)

  // Scoring is the slow part, so it's only done along stretches of candidates.
  var best = so_far, at: Size = 0
  while at < usable.size {
    if usable[at] {
      end = stretch_end(usable, at)
      best = @best_in_stretch(left + at, y, usable[at..end], best)
      at = end
    } else {
      at += 1
    }
  }

  best
}

// Does the same for one stretch of a row, which begins at `left`.
fn Search.best_in_stretch(self, left: Size, y: Size, usable: [Bool], so_far: Match?) -> Match? {
  proved require every at, is_usable in usable { is_usable == @has_candidate(left + at, y) }
  proved require @is_best_before(so_far, left, y)
  claim @is_best_before(result, left + usable.size, y)

  area = @repair.area
  var best = so_far
  for at, total in score_row(@photo, @rim, left - area.x, y - area.y, count: usable.size) {
    invariant @is_best_before(best, left + at, y)

    // Nearly every position loses on its total alone, which is quick to see.
    if best is some(leader) and total > leader.total { continue }

    rival = Match { from: Point { x: left + at, y }, total, rim_size: @rim.size }

    // A stretch may have short gaps, which were scored with the rest but hold no candidate. It's
    // quicker to test for that last.
    if @beats(rival, best) and usable[at] { best = rival }
  }

  best
}

// Candidates are tried in reading order, so a full tie stays with the highest and leftmost.
fn Search.beats(self, rival: Match, so_far: Match?) -> Bool {
  // Whichever one wins is the best up to and including the rival's position.
  claim if is_scored(@photo.original, @photo.job, @repair, @reach, rival)
      and @is_best_before(so_far, rival.from.x, rival.from.y) {
    @is_best_before(if result { rival } else { so_far }, rival.from.x + 1, rival.from.y)
  }

  leader = so_far else return true
  if rival.total != leader.total { return rival.total < leader.total }
  squared_distance(rival.from, @start) < squared_distance(leader.from, @start)
}

// Scoring this many positions in vain takes about as long as starting on another stretch.
const max_gap = 64

// Returns the end of the stretch that begins with the candidate at `begin`, and has no long gap.
fn stretch_end(usable: [Bool], begin: Size) -> Size {
  require begin < usable.size
  claim begin < result <= usable.size

  var end = begin + 1
  while usable[end..].first_items(max_gap).find_last_where(it => it) is some(last) {
    end += last + 1
  }

  end
}

// Returns the range of positions that a candidate can have along one side of the photo.
fn positions(start: Int, length: Length, side: Length, reach: Reach) -> (Int, Int) {
  (max(start - length - reach, 0), min(start + length + reach, side - length) + 1)
}

fn squared_distance(a: Point, b: Point) -> Int {
  (a.x - b.x) * (a.x - b.x) + (a.y - b.y) * (a.y - b.y)
}

spec fn pairs(points: [Point]) -> List<(Int, Int)> {
  points.map(point => (Int(point.x), Int(point.y)))
}

// The area's own pixels are marked, so that leaves just those of the frame around it.
fn rim_of(photo: MaskedPhoto, area: Rectangle) -> List<Point> {
  claim pairs(result) == match_rules.rim(photo.job, area)
  claim every point in result { match_rules.is_visible(photo.job, point.x, point.y) }

  var rim = List<Point>()
  for y in area.y - margin..area.bottom() + margin {
    invariant pairs(rim) == rim_above(photo.job, area, y)

    for x in area.x - margin..area.right() + margin {
      invariant pairs(rim)
        == rim_above(photo.job, area, y) + visible_in_row(photo.job, y, area.x - 2, x)

      if photo.gray_at(x, y) != hidden { rim.push(Point { x, y }) }
    }
  }

  rim
}

spec fn total_of(photo: MaskedPhoto, rim: [Point], across: Int, down: Int) -> Int {
  pairs(rim).sum(pixel => score(photo.original, photo.job, pixel, across, down))
}

// Returns the totals of `count` rectangles in a row, of which the first is this far across and down
// from the area. Scoring them side by side lets the processor do several at once.
simd fn score_row(
  photo: MaskedPhoto,
  rim: [Point],
  across: Int,
  down: Int,
  count: Size,
) -> List<u32> {
  proved require every point in rim { match_rules.is_visible(photo.job, point.x, point.y) }
  claim result.size == count,
    every at, total in result { total == total_of(photo, rim, across + at, down) }

  var totals = List.filled(count, u32(0))
  for done, point in rim {
    gray = photo.gray_at(point.x, point.y)
    others = photo.grays_from(point.x + across, point.y + down, count)
    for at in 0..count {
      invariant totals.size == count,
        every column, total in totals {
          total
            == total_of(photo, rim[..done], across + column, down)
              + if column < at {
                score(photo.original, photo.job, (point.x, point.y), across + column, down)
              } else {
                0
              }
        }

      other = others[at]
      totals[at] += if other == hidden { u32(photo.white) } else { u32((i32(gray) - other).abs()) }
    }
  }

  totals
}
