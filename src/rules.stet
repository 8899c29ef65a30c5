// The rules that a recipe has to keep, and an audit that's proved to pass only patches that keep
// them. Nothing here depends on how the patches were found.
import ./choices { Choices, is_last_choice, is_requested }
import ./geometry { Patch, Point, Rectangle }
import ./grid { Grid }
import ./jobs { Job, Repair }
import ./tracing { Unfinished }

pub spec fn is_marked(job: Job, x: Int, y: Int) -> Bool {
  is_requested(job.repairs, x, y) or any scratch in job.scratches { scratch.covers(x, y) }
}

pub spec fn is_patched(patches: [Patch], x: Int, y: Int) -> Bool {
  any patch in patches { patch.area.covers(x, y) }
}

// Whether a pixel is still marked as damaged once these patches are done.
pub spec fn is_damaged(job: Job, done: [Patch], x: Int, y: Int) -> Bool {
  is_marked(job, x, y) and not is_patched(done, x, y)
}

// No patch copies a pixel that's outside the photo, or still marked as damaged at that step.
pub spec fn copies_only_clean(job: Job, patches: [Patch]) -> Bool {
  every step, patch in patches {
    patch.fits(job.width, job.height) and has_clean_source(job, patches[..step], patch)
  }
}

pub spec fn has_clean_source(job: Job, done: [Patch], patch: Patch) -> Bool {
  every y in patch.from.y..patch.from.y + patch.area.height {
    every x in patch.from.x..patch.from.x + patch.area.width { not is_damaged(job, done, x, y) }
  }
}

// No pixel is written twice.
pub spec fn writes_once(patches: [Patch]) -> Bool {
  every step, patch in patches { is_unwritten(patches[..step], patch.area) }
}

spec fn is_unwritten(done: [Patch], area: Rectangle) -> Bool {
  every y in area.y..area.y + area.height {
    every x in area.x..area.x + area.width { not is_patched(done, x, y) }
  }
}

// Every pixel that this patch writes is in a repair area, and is copied from where the last repair
// that covers it says. That repair isn't skipped.
pub spec fn follows_choices(job: Job, patch: Patch) -> Bool {
  every y in patch.area.y..patch.area.y + patch.area.height {
    every x in patch.area.x..patch.area.x + patch.area.width {
      any index, repair in job.repairs {
        is_last_choice(job.repairs, index, x, y)
          and not repair.is_skipped
          and repair.from is some(from)
          and patch.from.x - patch.area.x == from.x - repair.area.x
          and patch.from.y - patch.area.y == from.y - repair.area.y
      }
    }
  }
}

// Unless its repair is skipped, a requested pixel is left only if that repair's line is reported,
// and its source is open, or still damaged after the last patch.
pub spec fn reports_the_rest(job: Job, patches: [Patch], unfinished: [Unfinished]) -> Bool {
  every y in 0..job.height {
    every x in 0..job.width { is_accounted_for(job, patches, unfinished, x, y) }
  }
}

pub spec fn is_accounted_for(
  job: Job,
  patches: [Patch],
  unfinished: [Unfinished],
  x: Int,
  y: Int,
) -> Bool {
  every index, repair in job.repairs {
    if is_left(job, patches, index, x, y) and not repair.is_skipped {
      is_reported(unfinished, repair.line)
        and if repair.from is some(from) {
          is_damaged(job, patches, x - repair.area.x + from.x, y - repair.area.y + from.y)
        }
    }
  }
}

pub spec fn is_reported(unfinished: [Unfinished], line: Int) -> Bool {
  any report in unfinished { report.line == line }
}

// Whether a pixel belongs to the repair at `index`, and no patch writes it.
pub spec fn is_left(job: Job, patches: [Patch], index: Int, x: Int, y: Int) -> Bool {
  is_last_choice(job.repairs, index, x, y) and not is_patched(patches, x, y)
}

spec fn left_in_row(job: Job, patches: [Patch], index: Int, y: Int, end: Int) -> Int {
  range_list(0, end).count(x => is_left(job, patches, index, x, y))
}

spec fn left_above(job: Job, patches: [Patch], index: Int, end: Int) -> Int {
  range_list(0, end).sum(y => left_in_row(job, patches, index, y, job.width))
}

spec fn pixels_left(job: Job, patches: [Patch], index: Int) -> Int {
  left_above(job, patches, index, job.height)
}

// Each report is of a repair that has pixels left and isn't skipped, and says how many. They're in
// the list's order, and none comes twice.
pub spec fn reports_truly(job: Job, patches: [Patch], unfinished: [Unfinished]) -> Bool {
  (every report in unfinished { is_true_report(job, patches, report) })
    and every later in 1..unfinished.size { unfinished[later - 1].line < unfinished[later].line }
}

spec fn is_true_report(job: Job, patches: [Patch], report: Unfinished) -> Bool {
  report.pixels_left > 0 and any index, repair in job.repairs {
    repair.line == report.line
      and not repair.is_skipped
      and report.pixels_left == pixels_left(job, patches, index)
  }
}

pub spec fn keeps_rules(job: Job, patches: [Patch], unfinished: [Unfinished]) -> Bool {
  copies_only_clean(job, patches)
    and writes_once(patches)
    and every patch in patches { follows_choices(job, patch) }
    and reports_the_rest(job, patches, unfinished)
    and reports_truly(job, patches, unfinished)
}

// A repair is reported only if one of its own pixels is left.
pub proof fn a_report_has_a_pixel(job: Job, patches: [Patch], unfinished: [Unfinished], line: Int) {
  require reports_truly(job, patches, unfinished), is_reported(unfinished, line)
  claim any index, repair in job.repairs {
    repair.line == line and any y in 0..job.height {
      any x in 0..job.width { is_left(job, patches, index, x, y) }
    }
  }
}

// Steps through the patches with a map of the damage.
pub fn audit(choices: Choices, patches: [Patch], unfinished: [Unfinished]) -> Bool {
  claim if result { keeps_rules(choices.job, patches, unfinished) }

  job = choices.job
  var damage = marked_damage(job)
  for step, patch in patches {
    // The map shows the damage that's left, and the patches so far have kept the rules.
    invariant shows_damage(damage, job, patches[..step]),
      copies_only_clean(job, patches[..step]),
      writes_once(patches[..step]),
      every done in patches[..step] { follows_choices(job, done) }

    if not patch.fits(job.width, job.height) { return false }
    if not can_copy(job, damage, patch, proof_only(patches[..step])) { return false }
    if not can_write(job, damage, patch.area, proof_only(patches[..step])) { return false }
    if not is_chosen(choices, patch) { return false }
    damage.fill(patch.area, false)
  }

  reported = Set.of(unfinished.map(report => report.line))
  for y in 0..job.height {
    invariant every row in 0..y {
      every x in 0..job.width { is_accounted_for(job, patches, unfinished, x, row) }
    }

    for x in 0..job.width {
      invariant every column in 0..x { is_accounted_for(job, patches, unfinished, column, y) }

      if not is_settled(
        choices,
        damage,
        reported,
        Point { x, y },
        proof_only(patches),
        proof_only(unfinished),
      ) {
        return false
      }
    }
  }

  are_true(job, unfinished, count_left(choices, damage, proof_only(patches)), proof_only(patches))
}

pub spec fn shows_damage(damage: Grid<Bool>, job: Job, done: [Patch]) -> Bool {
  damage.width == job.width and damage.height == job.height and every y in 0..job.height {
    every x in 0..job.width { damage.rows[y][x] == is_damaged(job, done, x, y) }
  }
}

pub fn marked_damage(job: Job) -> Grid<Bool> {
  claim shows_damage(result, job, [])

  var damage = Grid.filled(job.width, job.height, false)
  areas = job.repairs.map(repair => repair.area) + job.scratches
  for index, area in areas {
    invariant every y in 0..job.height {
      every x in 0..job.width {
        damage.rows[y][x] == any done in areas[..index] { done.covers(x, y) }
      }
    }

    damage.fill(area, true)
  }

  damage
}

fn can_copy(job: Job, damage: Grid<Bool>, patch: Patch, done: ProofOnly<[Patch]>) -> Bool {
  require patch.fits(job.width, job.height)
  proved require shows_damage(damage, job, done)
  claim if result { has_clean_source(job, done, patch) }

  source = patch.source()
  for y in source.y..source.bottom() {
    for x in source.x..source.right() {
      if damage.rows[y][x] { return false }
    }
  }

  true
}

// A pixel that's still damaged hasn't been written yet.
fn can_write(job: Job, damage: Grid<Bool>, area: Rectangle, done: ProofOnly<[Patch]>) -> Bool {
  require area.fits(job.width, job.height)
  proved require shows_damage(damage, job, done)
  claim if result { is_unwritten(done, area) }

  for y in area.y..area.bottom() {
    for x in area.x..area.right() {
      if not damage.rows[y][x] { return false }
    }
  }

  true
}

fn is_chosen(choices: Choices, patch: Patch) -> Bool {
  require patch.fits(choices.job.width, choices.job.height)
  claim if result { follows_choices(choices.job, patch) }

  every y in patch.area.y..patch.area.bottom() {
    every x in patch.area.x..patch.area.right() {
      choices.winners.rows[y][x] is some(winner)
        and not choices.job.repairs[winner].is_skipped
        and has_same_shift(patch, choices.job.repairs[winner])
    }
  }
}

fn has_same_shift(patch: Patch, repair: Repair) -> Bool {
  repair.from is some(from)
    and patch.from.x - patch.area.x == from.x - repair.area.x
    and patch.from.y - patch.area.y == from.y - repair.area.y
}

// Whether a pixel needs nothing more, is skipped, or has been reported and has no clean source.
fn is_settled(
  choices: Choices,
  damage: Grid<Bool>,
  reported: Set<Size>,
  point: Point,
  patches: ProofOnly<[Patch]>,
  unfinished: ProofOnly<[Unfinished]>,
) -> Bool {
  proved require shows_damage(damage, choices.job, patches)
  proved require every line in reported { is_reported(unfinished, line) }
  claim if result {
    is_accounted_for(choices.job, patches, unfinished, point.x, point.y)
  }

  if not damage.at(point) { return true }
  winner = choices.winners.at(point) else return true
  repair = choices.job.repairs[winner]
  if repair.is_skipped { return true }
  reported.has(repair.line) and (repair.from is none or damage.at(repair.patch().source_of(point)))
}

// Returns the number of pixels that each repair has left.
fn count_left(choices: Choices, damage: Grid<Bool>, patches: ProofOnly<[Patch]>) -> List<Int> {
  proved require shows_damage(damage, choices.job, patches)
  claim are_counts_left(result, choices.job, patches)

  job = choices.job
  var counts = List.filled(job.repairs.size, 0)
  for y in 0..job.height {
    invariant counts.size == job.repairs.size,
      every index, count in counts { count == left_above(job, patches, index, y) }

    for x in 0..job.width {
      invariant counts.size == job.repairs.size,
        every index, count in counts {
          count == left_above(job, patches, index, y) + left_in_row(job, patches, index, y, x)
        }

      if damage.rows[y][x] and choices.winners.rows[y][x] is some(winner) { counts[winner] += 1 }
    }
  }

  counts
}

spec fn are_counts_left(counts: [Int], job: Job, patches: [Patch]) -> Bool {
  counts.size == job.repairs.size
    and every index, count in counts { count == pixels_left(job, patches, index) }
}

fn are_true(
  job: Job,
  unfinished: [Unfinished],
  counts: [Int],
  patches: ProofOnly<[Patch]>,
) -> Bool {
  proved require are_counts_left(counts, job, patches)
  claim if result { reports_truly(job, patches, unfinished) }

  for at, report in unfinished {
    if at > 0 and unfinished[at - 1].line >= report.line { return false }
    index = job.repairs.partition_point(repair => repair.line < report.line)
    if job.repairs.get(index)?.line != report.line { return false }
    if job.repairs[index].is_skipped { return false }
    if report.pixels_left == 0 or report.pixels_left != counts[index] { return false }
  }

  true
}
