// What the rules mean for the finished photo. They're about single steps, and these proofs show
// that keeping them rules out the harm that a restorer would see.
import ./geometry { Patch }
import ./jobs { Job, Repair }
import ./rules {
  copies_only_clean, follows_winners, is_damaged, is_marked, is_patched, is_reported, keeps_rules,
  writes_once,
}
import ./tracing { Unfinished }
import ./winners { is_last_over, is_requested }

// Which pixel of the first photo is shown at x,y once these patches are applied in turn.
pub spec fn origin(patches: [Patch], x: Int, y: Int) -> (Int, Int) {
  Patch { area, from } = patches.last() else return (x, y)
  earlier = patches[..patches.size - 1]
  if area.covers(x, y) {
    origin(earlier, x - area.x + from.x, y - area.y + from.y)
  } else {
    origin(earlier, x, y)
  }
}

// `origin` copies a whole rectangle at once, but the old replay goes a pixel at a time. That makes
// no difference, since no patch reads a pixel that it also writes.
pub proof fn no_patch_overlaps_its_source(job: Job, patches: [Patch], step: Int, x: Int, y: Int) {
  require copies_only_clean(job, patches), writes_once(patches)
  require every patch in patches { follows_winners(job, patch) }
  require 0 <= step < patches.size, patches[step].area.covers(x, y)

  (area, from) = (patches[step].area, patches[step].from)
  claim not (from.x <= x < from.x + area.width and from.y <= y < from.y + area.height)
}

pub proof fn nothing_else_changes(job: Job, patches: [Patch], x: Int, y: Int) {
  require every patch in patches { follows_winners(job, patch) }
  require not is_requested(job.repairs, x, y)
  claim origin(patches, x, y) == (x, y)

  if patches.size > 0 { nothing_else_changes(job, patches[..patches.size - 1], x, y) }
}

// However many times it was copied on the way, a repaired pixel's gray never came from damage.
pub proof fn no_scratch_spreads(job: Job, patches: [Patch], x: Int, y: Int) {
  require copies_only_clean(job, patches), not is_damaged(job, patches, x, y)
  claim not is_marked(job, origin(patches, x, y).0, origin(patches, x, y).1)

  if patches.last() is some(Patch { area, from }) {
    earlier = patches[..patches.size - 1]
    if area.covers(x, y) {
      no_scratch_spreads(job, earlier, x - area.x + from.x, y - area.y + from.y)
    } else {
      no_scratch_spreads(job, earlier, x, y)
    }
  }
}

// A repaired pixel ends up the same as the source that the last repair over it names.
pub proof fn last_repair_shows(job: Job, patches: [Patch], index: Int, x: Int, y: Int) {
  require copies_only_clean(job, patches), every patch in patches { follows_winners(job, patch) }
  require is_last_over(job.repairs, index, x, y), is_patched(patches, x, y)

  repair = job.repairs[index]
  claim repair.from is some(from) and {
    (source_x, source_y) = (x - repair.area.x + from.x, y - repair.area.y + from.y)
    origin(patches, x, y) == origin(patches, source_x, source_y)
      and not is_damaged(job, patches, source_x, source_y)
  }

  from = repair.from else return
  (source_x, source_y) = (x - repair.area.x + from.x, y - repair.area.y + from.y)
  earlier = patches[..patches.size - 1]
  last = patches[patches.size - 1]
  if is_patched(earlier, x, y) { last_repair_shows(job, earlier, index, x, y) }

  // If the last patch writes the source again, it writes what was already there.
  if last.area.covers(source_x, source_y) {
    prove every lender in 0..job.repairs.size {
      if is_last_over(job.repairs, lender, source_x, source_y) {
        origin(patches, source_x, source_y) == origin(earlier, source_x, source_y)
      }
    } by {
      if is_last_over(job.repairs, lender, source_x, source_y) {
        last_repair_shows(job, earlier, lender, source_x, source_y)
      }
    }
  }
}

// A pixel that was asked for is repaired, or else the last repair over it is skipped or reported.
pub proof fn nothing_is_left_unsaid(
  job: Job,
  patches: [Patch],
  unfinished: [Unfinished],
  x: Int,
  y: Int,
) {
  require keeps_rules(job, patches, unfinished), is_requested(job.repairs, x, y)
  claim is_patched(patches, x, y) or any index, repair in job.repairs {
    is_last_over(job.repairs, index, x, y)
      and (repair.is_skipped or is_reported(unfinished, repair.line))
  }

  some_repair_is_last(job.repairs, x, y)
}

proof fn some_repair_is_last(repairs: [Repair], x: Int, y: Int) {
  require is_requested(repairs, x, y)
  claim any index in 0..repairs.size { is_last_over(repairs, index, x, y) }

  if not repairs[repairs.size - 1].area.covers(x, y) {
    some_repair_is_last(repairs[..repairs.size - 1], x, y)
  }
}

// No other way of ordering or dividing the repairs could have mended a pixel that's left.
pub proof fn no_recipe_repairs_more(
  job: Job,
  patches: [Patch],
  unfinished: [Unfinished],
  rival: [Patch],
  x: Int,
  y: Int,
) {
  require keeps_rules(job, patches, unfinished)
  require copies_only_clean(job, rival), every patch in rival { follows_winners(job, patch) }
  claim if is_patched(rival, x, y) { is_patched(patches, x, y) }

  if rival.last() is some(Patch { area, from }) {
    earlier = rival[..rival.size - 1]
    if area.covers(x, y) {
      no_recipe_repairs_more(
        job,
        patches,
        unfinished,
        earlier,
        x - area.x + from.x,
        y - area.y + from.y,
      )
    } else {
      no_recipe_repairs_more(job, patches, unfinished, earlier, x, y)
    }
  }
}
