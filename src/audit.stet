// Checks a recipe's patches and its reports. It's proved to pass only those that keep the rules in
// rules.stet, and nothing here depends on how they were found.
import ./damage_map { marked_damage, shows_damage }
import ./geometry { Patch, Point, Rectangle }
import ./grid { Grid }
import ./jobs { Job, Repair, lines_rise }
import ./rules {
  copies_only_clean, follows_winners, has_clean_source, is_accounted_for, is_reported, is_unwritten,
  keeps_rules, left_above, left_in_row, pixels_left, reports_truly, writes_once,
}
import ./tracing { Unfinished }
import ./winners { Winners }

// Steps through the patches with a map of the damage.
pub fn passes(winners: Winners, patches: [Patch], unfinished: [Unfinished]) -> Bool {
  proved require lines_rise(winners.job.repairs)
  claim if result { keeps_rules(winners.job, patches, unfinished) }

  job = winners.job
  var damage = marked_damage(job)
  for step, patch in patches {
    // The map shows the damage that's left, and the patches so far have kept the rules.
    invariant shows_damage(damage, job, patches[..step]),
      copies_only_clean(job, patches[..step]),
      writes_once(patches[..step]),
      every done in patches[..step] { follows_winners(job, done) }

    if not patch.fits(job.width, job.height) { return false }
    if not can_copy(job, damage, patch, proof_only(patches[..step])) { return false }
    if not can_write(job, damage, patch.area, proof_only(patches[..step])) { return false }
    if not matches_winners(winners, patch) { return false }
    damage.fill(patch.area, false)
  }

  reported = Set.of(unfinished.map(report => report.line))
  for y in 0..job.height {
    invariant every row in 0..y {
      every x in 0..job.width { is_accounted_for(job, patches, unfinished, x, row) }
    }

    for x in 0..job.width {
      invariant every column in 0..x { is_accounted_for(job, patches, unfinished, column, y) }

      if not is_settled(
        winners,
        damage,
        reported,
        Point { x, y },
        proof_only(patches),
        proof_only(unfinished),
      ) {
        return false
      }
    }
  }

  counts = count_left(winners, damage, proof_only(patches))
  reports_match_counts(job, unfinished, counts, proof_only(patches))
}

fn can_copy(job: Job, damage: Grid<Bool>, patch: Patch, done: ProofOnly<[Patch]>) -> Bool {
  require patch.fits(job.width, job.height)
  proved require shows_damage(damage, job, done)
  claim if result { has_clean_source(job, done, patch) }

  source = patch.source()
  for y in source.y..source.bottom() {
    for x in source.x..source.right() {
      if damage.rows[y][x] { return false }
    }
  }

  true
}

// A pixel that's still damaged hasn't been written yet.
fn can_write(job: Job, damage: Grid<Bool>, area: Rectangle, done: ProofOnly<[Patch]>) -> Bool {
  require area.fits(job.width, job.height)
  proved require shows_damage(damage, job, done)
  claim if result { is_unwritten(done, area) }

  for y in area.y..area.bottom() {
    for x in area.x..area.right() {
      if not damage.rows[y][x] { return false }
    }
  }

  true
}

// Whether the winner of each of a patch's pixels asks for that copy, and isn't skipped.
fn matches_winners(winners: Winners, patch: Patch) -> Bool {
  require patch.fits(winners.job.width, winners.job.height)
  claim if result { follows_winners(winners.job, patch) }

  every y in patch.area.y..patch.area.bottom() {
    every x in patch.area.x..patch.area.right() {
      winners.indexes.rows[y][x] is some(winner)
        and not winners.job.repairs[winner].is_skipped
        and has_same_shift(patch, winners.job.repairs[winner])
    }
  }
}

fn has_same_shift(patch: Patch, repair: Repair) -> Bool {
  repair.from is some(from)
    and patch.from.x - patch.area.x == from.x - repair.area.x
    and patch.from.y - patch.area.y == from.y - repair.area.y
}

// Whether a pixel needs nothing more, is skipped, or has been reported and has no clean source.
fn is_settled(
  winners: Winners,
  damage: Grid<Bool>,
  reported: Set<Size>,
  point: Point,
  patches: ProofOnly<[Patch]>,
  unfinished: ProofOnly<[Unfinished]>,
) -> Bool {
  proved require shows_damage(damage, winners.job, patches)
  proved require every line in reported { is_reported(unfinished, line) }
  claim if result {
    is_accounted_for(winners.job, patches, unfinished, point.x, point.y)
  }

  if not damage.at(point) { return true }
  winner = winners.indexes.at(point) else return true
  repair = winners.job.repairs[winner]
  if repair.is_skipped { return true }
  reported.has(repair.line) and (repair.from is none or damage.at(repair.patch().source_of(point)))
}

// Returns the number of pixels that each repair has left.
fn count_left(winners: Winners, damage: Grid<Bool>, patches: ProofOnly<[Patch]>) -> List<Int> {
  proved require shows_damage(damage, winners.job, patches)
  claim are_counts_left(result, winners.job, patches)

  job = winners.job
  var counts = List.filled(job.repairs.size, 0)
  for y in 0..job.height {
    invariant counts.size == job.repairs.size,
      every index, count in counts { count == left_above(job, patches, index, y) }

    for x in 0..job.width {
      invariant counts.size == job.repairs.size,
        every index, count in counts {
          count == left_above(job, patches, index, y) + left_in_row(job, patches, index, y, x)
        }

      if damage.rows[y][x] and winners.indexes.rows[y][x] is some(winner) { counts[winner] += 1 }
    }
  }

  counts
}

spec fn are_counts_left(counts: [Int], job: Job, patches: [Patch]) -> Bool {
  counts.size == job.repairs.size
    and every index, count in counts { count == pixels_left(job, patches, index) }
}

// Whether the reports are in the list's order, and each is of a repair that isn't skipped, with the
// number of pixels that it has left. That number can't be 0.
fn reports_match_counts(
  job: Job,
  unfinished: [Unfinished],
  counts: [Int],
  patches: ProofOnly<[Patch]>,
) -> Bool {
  proved require lines_rise(job.repairs)  // This lets a binary search find a line.
  proved require are_counts_left(counts, job, patches)
  claim if result { reports_truly(job, patches, unfinished) }

  for at, report in unfinished {
    if at > 0 and unfinished[at - 1].line >= report.line { return false }
    index = job.repairs.partition_point(repair => repair.line < report.line)
    if job.repairs.get(index)?.line != report.line { return false }
    if job.repairs[index].is_skipped { return false }
    if report.pixels_left == 0 or report.pixels_left != counts[index] { return false }
  }

  true
}
