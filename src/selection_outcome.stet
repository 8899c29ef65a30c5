// What choosing a few lines means for the restorer. These proofs speak of the whole list's job, and
// rule out the harm that skipping some of it could do.
import ./geometry { Patch }
import ./jobs { Job }
import ./list_format { is_read_from }
import ./outcome { origin }
import ./rules { copies_only_clean, follows_winners, is_patched, keeps_rules }
import ./selecting { Lines, is_selection }
import ./tracing { Unfinished }
import ./winners { is_last_over }

// A pixel changes only if the last repair over it in the whole list was chosen.
pub proof fn only_chosen_areas_change(
  job: Job,
  lines: Lines,
  selected: Job,
  patches: [Patch],
  x: Int,
  y: Int,
) {
  require is_selection(selected, job, lines)
  require every patch in patches { follows_winners(selected, patch) }
  claim origin(patches, x, y) == (x, y) or any index, repair in job.repairs {
    lines.has(repair.line) and is_last_over(job.repairs, index, x, y)
  }

  if patches.size > 0 {
    only_chosen_areas_change(job, lines, selected, patches[..patches.size - 1], x, y)
  }
}

// No patch copies damage that any line marks, whether or not that line was chosen.
pub proof fn skipped_damage_is_not_copied(job: Job, lines: Lines, selected: Job, patches: [Patch]) {
  require is_selection(selected, job, lines), copies_only_clean(selected, patches)
  claim copies_only_clean(job, patches)
}

pub proof fn only_chosen_lines_are_reported(
  job: Job,
  lines: Lines,
  selected: Job,
  patches: [Patch],
  unfinished: [Unfinished],
) {
  require is_selection(selected, job, lines), keeps_rules(selected, patches, unfinished)
  claim every report in unfinished { lines.has(report.line) }
}

// With every repair chosen, `write` plans the very job that it would without --lines.
pub proof fn choosing_all_changes_nothing(list: [u8], job: Job, lines: Lines, selected: Job) {
  require is_read_from(job, list), is_selection(selected, job, lines)
  require every repair in job.repairs { lines.has(repair.line) }
  claim selected == job
}
