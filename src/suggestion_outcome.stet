// What the rules for choosing a source mean for the restorer. These proofs rule out the harm that a
// wrong suggestion would do.
import ./geometry { Patch }
import ./jobs { Job }
import ./list_format { is_read_from }
import ./match_rules { best_ignores_marked_grays, look_alike }
import ./pgm { Photo }
import ./rules { is_marked, is_reported, keeps_rules }
import ./suggesting { Revision, Suggestion, are_best, has_sources, is_suggested }
import ./tracing { Unfinished }

// In the new list, a repair that was given a source copies no marked pixel. So whatever recipe
// `write` makes of that list, it doesn't report the repair as unfinished.
pub proof fn write_completes_a_suggestion(
  job: Job,
  photo: Photo,
  reach: Int,
  reports: [Unfinished],
  revision: Revision,
  patches: [Patch],
  unfinished: [Unfinished],
  index: Int,
) {
  require are_best(revision.suggestions, reports, job, photo, reach)
  require is_read_from(revision.job, revision.list),
    has_sources(revision.job, job, revision.suggestions)
  require keeps_rules(revision.job, patches, unfinished)
  require 0 <= index < job.repairs.size, is_suggested(revision.suggestions, job.repairs[index])

  repair = revision.job.repairs[index]
  claim repair.from is some(from) and every y in from.y..from.y + repair.area.height {
    every x in from.x..from.x + repair.area.width { not is_marked(revision.job, x, y) }
  }

  claim not is_reported(unfinished, repair.line)

  if is_reported(unfinished, repair.line) {
    rules.a_report_has_a_pixel(revision.job, patches, unfinished, repair.line)
  }
}

// Two photos that differ only in their marked pixels get the same suggestions.
pub proof fn marked_grays_change_nothing(
  list: [u8],
  job: Job,
  reach: Int,
  reports: [Unfinished],
  first: Photo,
  second: Photo,
  for_first: [Suggestion],
  for_second: [Suggestion],
  suggestion: Suggestion,
) {
  require is_read_from(job, list), look_alike(first, second, job)
  require are_best(for_first, reports, job, first, reach),
    are_best(for_second, reports, job, second, reach)
  require for_first.has(suggestion)
  claim for_second.has(suggestion)

  repair = job.repairs.first_where(it => it.line == suggestion.line) else return
  other = for_second.first_where(it => it.line == suggestion.line)?.source
  best_ignores_marked_grays(first, second, job, repair, reach, suggestion.source, other)
}
