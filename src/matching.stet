// Finds the clean source whose surroundings best match those of a repair's area.
import ./geometry { Length, Point, Rectangle, max_side }
import ./jobs { Repair }
import ./masking { MaskedPhoto, hidden, margin }

// The most columns or rows that may lie between where a search starts and a candidate.
pub type Reach = Int where 0 <= it <= max_side

// `total` is the sum of the scores of the rim's pixels, so the lower the better.
pub data Match { from: Point, total: Size, rim_size: Size }

// Returns the rim's mean score, with halves rounded up, or none if the rim is empty.
pub fn Match.mismatch(self) -> Int? {
  if @rim_size == 0 { return none }
  (2 * @total + @rim_size) / (2 * @rim_size)
}

// Returns none if there's no candidate. The repair's area has to be marked in the photo.
pub fn best_source(photo: MaskedPhoto, repair: Repair, reach: Reach) -> Match? {
  area = repair.area
  start = repair.from else area.corner()
  (left, right) = positions(start.x, area.width, photo.width, reach)
  (top, bottom) = positions(start.y, area.height, photo.height, reach)
  rim = rim_of(photo, area)
  var best: Match? = none
  for y in top..bottom {
    // Scoring is the slow part, so it skips the ends of the row that have no candidate.
    var first = left, end = right
    while first < end and not photo.is_clean(Rectangle { ..area, x: first, y }) { first += 1 }
    while first < end and not photo.is_clean(Rectangle { ..area, x: end - 1, y }) { end -= 1 }
    if first == end { continue }

    for offset, total in score_row(photo, rim, first - area.x, y - area.y, count: end - first) {
      rival = Match { from: Point { x: first + offset, y }, total, rim_size: rim.size }
      if best is some(leader) and not beats(rival, leader, start) { continue }
      if photo.is_clean(Rectangle { ..area, x: first + offset, y }) { best = rival }
    }
  }

  best
}

// Returns the range of positions that a candidate can have along one side of the photo.
fn positions(start: Int, length: Length, side: Length, reach: Reach) -> (Int, Int) {
  (max(start - length - reach, 0), min(start + length + reach, side - length) + 1)
}

// Candidates are tried in reading order, so a full tie stays with the highest and leftmost.
fn beats(rival: Match, leader: Match, start: Point) -> Bool {
  rival.total < leader.total
    or (rival.total == leader.total
      and squared_distance(rival.from, start) < squared_distance(leader.from, start))
}

fn squared_distance(a: Point, b: Point) -> Int {
  (a.x - b.x) * (a.x - b.x) + (a.y - b.y) * (a.y - b.y)
}

// The area's own pixels are marked, so that leaves just those of the frame around it.
fn rim_of(photo: MaskedPhoto, area: Rectangle) -> List<Point> {
  var rim = List<Point>()
  for y in area.y - margin..area.bottom() + margin {
    for x in area.x - margin..area.right() + margin {
      if photo.gray_at(x, y) != hidden { rim.push(Point { x, y }) }
    }
  }

  rim
}

// Returns the totals of `count` rectangles in a row, of which the first is this far across and down
// from the area. Scoring them side by side lets the processor do several at once.
simd fn score_row(
  photo: MaskedPhoto,
  rim: [Point],
  across: Int,
  down: Int,
  count: Size,
) -> List<u32> {
  var totals = List.filled(count, u32(0))
  for point in rim {
    gray = photo.gray_at(point.x, point.y)
    others = photo.grays_from(point.x + across, point.y + down, count)
    for at in 0..count {
      other = others[at]
      totals[at] += if other == hidden { u32(photo.white) } else { u32((i32(gray) - other).abs()) }
    }
  }

  totals
}
