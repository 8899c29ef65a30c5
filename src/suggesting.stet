// Gives a clean source to each repair that needs one.
import parallel
import ./file_kinds
import ./jobs { Job, Repair, lines_rise }
import ./list_format { is_read_from }
import ./masking { MaskedPhoto }
import ./match_rules { is_best }
import ./matching { Match, Reach }
import ./pgm { Photo }
import ./rewriting { Edit }
import ./tracing { Cause, Unfinished, unfinished_in }

// The source that was found for the repair on this line.
pub data Suggestion { line: Size, source: Match }

// A new list and its job, the sources that are new in it, and what `write` would leave of it.
pub data Revision {
  list: List<u8>,
  job: Job,
  suggestions: List<Suggestion>,
  unfinished: List<Unfinished>,
}

// Whether these reports say that a repair needs a source, or a different one.
pub spec fn is_in_need(reports: [Unfinished], repair: Repair) -> Bool {
  any report in reports {
    report.line == repair.line and report.cause is not :waiting(_, _)
  }
}

pub spec fn is_suggested(suggestions: [Suggestion], repair: Repair) -> Bool {
  any suggestion in suggestions { suggestion.line == repair.line }
}

// Whether just the repairs in need that have a candidate were given a source, in the list's order,
// and each was given the best.
pub spec fn are_best(
  suggestions: [Suggestion],
  reports: [Unfinished],
  job: Job,
  photo: Photo,
  reach: Int,
) -> Bool {
  (every suggestion in suggestions {
    any repair in job.repairs {
      repair.line == suggestion.line
        and is_in_need(reports, repair)
        and is_best(photo, job, repair, reach, suggestion.source)
    }
  })
    and (every repair in job.repairs {
      if is_in_need(reports, repair) and not is_suggested(suggestions, repair) {
        is_best(photo, job, repair, reach, none)
      }
    })
    and are_in_order(suggestions)
}

spec fn are_in_order(suggestions: [Suggestion]) -> Bool {
  every later in 0..suggestions.size {
    every earlier in 0..later { suggestions[earlier].line < suggestions[later].line }
  }
}

// Whether `revised` is the same job, apart from having these sources.
pub spec fn has_sources(revised: Job, job: Job, suggestions: [Suggestion]) -> Bool {
  revised.width == job.width
    and revised.height == job.height
    and revised.scratches == job.scratches
    and revised.repairs.size == job.repairs.size
    and every index, repair in job.repairs {
      Repair { area, from, line, is_skipped } = revised.repairs[index]
      area == repair.area
        and line == repair.line
        and is_skipped == repair.is_skipped
        and (from == repair.from or is_suggested(suggestions, repair))
        and every suggestion in suggestions {
          if suggestion.line == line { from == suggestion.source.from }
        }
    }
}

pub fn revise(list: [u8], job: Job, photo: Photo, reach: Reach) -> Revision {
  proved require is_read_from(job, list)
  claim are_best(result.suggestions, unfinished_in(job), job, photo, reach)
  claim rewriting.is_edited(list, result.list, result.suggestions.map(it => it.to_edit()))
  claim is_read_from(result.job, result.list), has_sources(result.job, job, result.suggestions)
  claim file_kinds.is_of_kind(result.list, :list)
  claim result.unfinished == unfinished_in(result.job)

  suggestions = find_sources(job, photo, unfinished_in(job), reach)
  new_list = rewriting.apply(list, suggestions.map(it => it.to_edit()))

  // No list should fail to read back, so that's a bug, and panics before anything is saved.
  revised = jobs.parse(new_list, job.width, job.height) catch _ {
    panic("the new list has a mistake")
  }

  if revised.scratches != job.scratches
      or revised.repairs != with_sources(job.repairs, suggestions) {
    panic("the new list doesn't say what was found")
  }

  proof file_kinds.a_list_that_reads_is_a_list(revised, new_list)
  unfinished = unfinished_in(revised)
  Revision { list: new_list, job: revised, suggestions, unfinished }
}

pub fn Suggestion.to_edit(self) -> Edit { Edit { line: @line, from: @source.from } }

table needs_source(cause: Cause) -> Bool {
  :open or :scratch(_) or :circle(_) => true
  :waiting(_, _)                     => false
}

fn find_sources(job: Job, photo: Photo, reports: [Unfinished], reach: Reach) -> List<Suggestion> {
  proved require lines_rise(job.repairs)
  claim are_best(result, reports, job, photo, reach)

  in_need = Set.of(reports.filter(it => needs_source(it.cause)).map(it => it.line))
  masked = MaskedPhoto(photo, job)
  found = parallel.map(job.repairs, repair => {
    if in_need.has(repair.line) { matching.best_source(masked, repair, reach) } else { none }
  })

  prove every repair in job.repairs { in_need.has(repair.line) == is_in_need(reports, repair) }

  var suggestions = List<Suggestion>()
  for index, best in found {
    invariant every suggestion in suggestions {
      any done in 0..index {
        job.repairs[done].line == suggestion.line and found[done] == suggestion.source
      }
    }

    if best is some(source) {
      suggestions.push(Suggestion { line: job.repairs[index].line, source })
    }
  }

  suggestions
}

fn with_sources(repairs: [Repair], suggestions: [Suggestion]) -> List<Repair> {
  sources = Map.of(suggestions, it => (it.line, it.source.from))
  repairs.map(repair => Repair { ..repair, from: sources.get(repair.line) else repair.from })
}
