// The rules that a recipe has to keep. The claims on `audit.passes` hold it to these definitions,
// so they mustn't call any of its code.
import ./geometry { Patch, Rectangle }
import ./jobs { Job }
import ./tracing { Unfinished }
import ./winners { is_last_over, is_requested }

pub spec fn is_marked(job: Job, x: Int, y: Int) -> Bool {
  is_requested(job.repairs, x, y) or any scratch in job.scratches { scratch.covers(x, y) }
}

pub spec fn is_patched(patches: [Patch], x: Int, y: Int) -> Bool {
  any patch in patches { patch.area.covers(x, y) }
}

// Whether a pixel is still marked as damaged once these patches are done.
pub spec fn is_damaged(job: Job, done: [Patch], x: Int, y: Int) -> Bool {
  is_marked(job, x, y) and not is_patched(done, x, y)
}

// No patch copies a pixel that's outside the photo, or still marked as damaged at that step.
pub spec fn copies_only_clean(job: Job, patches: [Patch]) -> Bool {
  every step, patch in patches {
    patch.fits(job.width, job.height) and has_clean_source(job, patches[..step], patch)
  }
}

pub spec fn has_clean_source(job: Job, done: [Patch], patch: Patch) -> Bool {
  every y in patch.from.y..patch.from.y + patch.area.height {
    every x in patch.from.x..patch.from.x + patch.area.width { not is_damaged(job, done, x, y) }
  }
}

// No pixel is written twice.
pub spec fn writes_once(patches: [Patch]) -> Bool {
  every step, patch in patches { is_unwritten(patches[..step], patch.area) }
}

pub spec fn is_unwritten(done: [Patch], area: Rectangle) -> Bool {
  every y in area.y..area.y + area.height {
    every x in area.x..area.x + area.width { not is_patched(done, x, y) }
  }
}

// Every pixel that this patch writes is in a repair area, and is copied from where the last repair
// that covers it says. That repair isn't skipped.
pub spec fn follows_winners(job: Job, patch: Patch) -> Bool {
  every y in patch.area.y..patch.area.y + patch.area.height {
    every x in patch.area.x..patch.area.x + patch.area.width {
      any index, repair in job.repairs {
        is_last_over(job.repairs, index, x, y)
          and not repair.is_skipped
          and repair.from is some(from)
          and patch.from.x - patch.area.x == from.x - repair.area.x
          and patch.from.y - patch.area.y == from.y - repair.area.y
      }
    }
  }
}

// Unless its repair is skipped, a requested pixel is left only if that repair's line is reported,
// and its source is open, or still damaged after the last patch.
pub spec fn reports_the_rest(job: Job, patches: [Patch], unfinished: [Unfinished]) -> Bool {
  every y in 0..job.height {
    every x in 0..job.width { is_accounted_for(job, patches, unfinished, x, y) }
  }
}

pub spec fn is_accounted_for(
  job: Job,
  patches: [Patch],
  unfinished: [Unfinished],
  x: Int,
  y: Int,
) -> Bool {
  every index, repair in job.repairs {
    if is_left(job, patches, index, x, y) and not repair.is_skipped {
      is_reported(unfinished, repair.line)
        and if repair.from is some(from) {
          is_damaged(job, patches, x - repair.area.x + from.x, y - repair.area.y + from.y)
        }
    }
  }
}

pub spec fn is_reported(unfinished: [Unfinished], line: Int) -> Bool {
  any report in unfinished { report.line == line }
}

// Whether a pixel belongs to the repair at `index`, and no patch writes it.
pub spec fn is_left(job: Job, patches: [Patch], index: Int, x: Int, y: Int) -> Bool {
  is_last_over(job.repairs, index, x, y) and not is_patched(patches, x, y)
}

pub spec fn left_in_row(job: Job, patches: [Patch], index: Int, y: Int, end: Int) -> Int {
  range_list(0, end).count(x => is_left(job, patches, index, x, y))
}

pub spec fn left_above(job: Job, patches: [Patch], index: Int, end: Int) -> Int {
  range_list(0, end).sum(y => left_in_row(job, patches, index, y, job.width))
}

pub spec fn pixels_left(job: Job, patches: [Patch], index: Int) -> Int {
  left_above(job, patches, index, job.height)
}

// Each report is of a repair that has pixels left and isn't skipped, and says how many. They're in
// the list's order, and none comes twice.
pub spec fn reports_truly(job: Job, patches: [Patch], unfinished: [Unfinished]) -> Bool {
  (every report in unfinished { is_true_report(job, patches, report) })
    and every later in 1..unfinished.size { unfinished[later - 1].line < unfinished[later].line }
}

spec fn is_true_report(job: Job, patches: [Patch], report: Unfinished) -> Bool {
  report.pixels_left > 0 and any index, repair in job.repairs {
    repair.line == report.line
      and not repair.is_skipped
      and report.pixels_left == pixels_left(job, patches, index)
  }
}

pub spec fn keeps_rules(job: Job, patches: [Patch], unfinished: [Unfinished]) -> Bool {
  copies_only_clean(job, patches)
    and writes_once(patches)
    and every patch in patches { follows_winners(job, patch) }
    and reports_the_rest(job, patches, unfinished)
    and reports_truly(job, patches, unfinished)
}

// A repair is reported only if one of its own pixels is left.
pub proof fn a_report_has_a_pixel(job: Job, patches: [Patch], unfinished: [Unfinished], line: Int) {
  require reports_truly(job, patches, unfinished), is_reported(unfinished, line)
  claim any index, repair in job.repairs {
    repair.line == line and any y in 0..job.height {
      any x in 0..job.width { is_left(job, patches, index, x, y) }
    }
  }
}
