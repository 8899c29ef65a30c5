// Gives a clean source to each repair that needs one.
import parallel
import ./choices { Choices }
import ./jobs { Job, Repair }
import ./masking { MaskedPhoto }
import ./matching { Match, Reach }
import ./pgm { Photo }
import ./rewriting { Edit }
import ./tracing { Cause, Unfinished }

// The source that was found for the repair on this line.
pub data Suggestion { line: Size, source: Match }

// A new list, the sources that are new in it, and what `write` would leave of it.
pub data Revision { list: List<u8>, suggestions: List<Suggestion>, unfinished: List<Unfinished> }

// `job` has to be what `list` says.
pub fn revise(list: [u8], job: Job, photo: Photo, reach: Reach) -> Revision {
  suggestions = find_sources(job, photo, in_need(job), reach)
  revised =
    rewriting.apply(list, suggestions.map(it => Edit { line: it.line, from: it.source.from }))
  revised_job = jobs.parse(revised, job.width, job.height) catch _ {
    panic("the new list has a mistake")
  }

  Revision { list: revised, suggestions, unfinished: unfinished_in(revised_job) }
}

fn unfinished_in(job: Job) -> List<Unfinished> { tracing.trace(Choices(job)).unfinished }

table needs_source(cause: Cause) -> Bool {
  :open or :scratch(_) or :circle(_) => true
  :waiting(_)                        => false
}

// Returns the repairs that `write` would report as needing a source, or a different one.
fn in_need(job: Job) -> List<Repair> {
  lines = Set.of(unfinished_in(job).filter(it => needs_source(it.cause)).map(it => it.line))
  job.repairs.filter(repair => lines.has(repair.line))
}

fn find_sources(job: Job, photo: Photo, repairs: [Repair], reach: Reach) -> List<Suggestion> {
  masked = MaskedPhoto(photo, job)
  var suggestions = List<Suggestion>()
  for index, best in parallel.map(repairs, repair => matching.best_source(masked, repair, reach)) {
    if best is some(source) {
      suggestions.push(Suggestion { line: repairs[index].line, source })
    }
  }

  suggestions
}
