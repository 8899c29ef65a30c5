// The lines that the restorer chose to try on their own, written as in `3,7-9,12`.
import ./jobs { Job, Repair, lines_rise }

type LineNumber = Int where 1 <= it <= 999_999_999

// Both ends are included.
data Span { first: LineNumber, last: LineNumber } where first <= last

// The spans may overlap, and be in any order.
pub type Lines { spans: List<Span> }

pub spec fn Lines.has(self, line: Int) -> Bool {
  any span in @spans { span.first <= line <= span.last }
}

// Whether one of the parts between commas is this number, or this range.
spec fn says_span(part: [u8], first: Int, last: Int) -> Bool {
  1 <= first <= last <= 999_999_999 and match part.cut('-') {
    (number, none) => number.parse_digits(10) == first and last == first
    (left, some(right)) => left.parse_digits(10) == first and right.parse_digits(10) == last
  }
}

spec fn is_span(part: [u8]) -> Bool {
  any first: Int {
    any last: Int { says_span(part, first, last) }
  }
}

spec fn says_spans(parts: [List<u8>], spans: [Span]) -> Bool {
  spans.size == parts.size
    and every index, span in spans { says_span(parts[index], span.first, span.last) }
}

pub Lines is Shown {
  fn text(self) -> Text { @spans.map(span => "{span.first}-{span.last}").join(",") }
}

pub Lines is FromText {
  misfit = "must be line numbers or ranges, as in 3,7-9,12, from 1 to 999999999"

  fn read(text: Str) -> Lines? { parse(text) }
}

fn parse(text: [u8]) -> Lines? {
  spec parts = text.parts(',')
  claim (result is not none) == every part in parts { is_span(part) }
  claim if result is some(lines) { says_spans(parts, lines.spans) }

  var spans = List<Span>()
  for part in text.split(',') { spans.push(try parse_span(part)) }

  Lines { spans }
}

fn parse_span(text: [u8]) -> Span? {
  claim if result is some(span) {
    says_span(text, span.first, span.last)
  } else {
    not is_span(text)
  }

  (start, end) = text.cut('-')
  first = try LineNumber.of(try start.parse_digits(10))
  last = try LineNumber.of(try (end else start).parse_digits(10))
  if first <= last { Span { first, last } } else { none }
}

// Returns all the lines that were given, or none if --lines was left out.
pub fn add_up(given: [Lines]) -> Lines? {
  claim (result is none) == given.is_empty()
  claim if result is some(all) {
    every line: Int {
      all.has(line) == any lines in given { lines.has(line) }
    }
  }

  if given.is_empty() { return none }
  Lines { spans: given.flat_map(lines => lines.spans) }
}

// Whether `selected` is the same job, with just those repairs skipped that aren't on these lines.
pub spec fn is_selection(selected: Job, job: Job, lines: Lines) -> Bool {
  selected.width == job.width
    and selected.height == job.height
    and selected.scratches == job.scratches
    and selected.repairs.size == job.repairs.size
    and every index, repair in job.repairs {
      selected.repairs[index] == Repair { ..repair, is_skipped: not lines.has(repair.line) }
    }
}

pub fn select(job: Job, lines: Lines) -> Job {
  proved require lines_rise(job.repairs)
  claim is_selection(result, job, lines)

  spans = lines.spans.sorted_by(span => span.first)
  var repairs = List<Repair>(), next = 0
  for index, repair in job.repairs {
    invariant every span in spans[..next] {
      every later in job.repairs[index..] { span.last < later.line }
    }

    // If the first span that hasn't ended doesn't have this line, no later one can.
    while next < spans.size and spans[next].last < repair.line { next += 1 }
    is_chosen = next < spans.size and spans[next].first <= repair.line
    repairs.push(Repair { ..repair, is_skipped: not is_chosen })
  }

  Job { ..job, repairs }
}
