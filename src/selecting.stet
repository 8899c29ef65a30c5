// The lines that the restorer chose to try on their own, written as in `3,7-9,12`.
import ./jobs { Job, Repair }

type LineNumber = Int where 1 <= it <= 999_999_999

// Both ends are included.
data Span { first: LineNumber, last: LineNumber } where first <= last

// The spans may overlap, and be in any order.
pub type Lines { spans: List<Span> }

pub Lines is Shown {
  fn text(self) -> Text { @spans.map(span => "{span.first}-{span.last}").join(",") }
}

pub Lines is FromText {
  misfit = "must be line numbers or ranges, as in 3,7-9,12, from 1 to 999999999"

  fn read(text: Str) -> Lines? { parse(text) }
}

fn parse(text: [u8]) -> Lines? {
  var spans = List<Span>()
  for part in text.split(',') { spans.push(try parse_span(part)) }
  Lines { spans }
}

fn parse_span(text: [u8]) -> Span? {
  (start, end) = text.cut('-')
  first = try LineNumber.of(try start.parse_digits(10))
  last = try LineNumber.of(try (end else start).parse_digits(10))
  if first <= last { Span { first, last } } else { none }
}

// Skips each repair that isn't on one of these lines. The repairs have to be in the list's order.
pub fn select(job: Job, lines: Lines) -> Job {
  spans = lines.spans.sorted_by(span => span.first)
  var repairs = List<Repair>(), next = 0
  for repair in job.repairs {
    // If the first span that hasn't ended doesn't have this line, no later one can.
    while next < spans.size and spans[next].last < repair.line { next += 1 }
    is_chosen = next < spans.size and spans[next].first <= repair.line
    repairs.push(Repair { ..repair, is_skipped: not is_chosen })
  }

  Job { ..job, repairs }
}
