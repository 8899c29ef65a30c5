import ./helpers { patch }
import ./jobs

// The first repair borrows from the second, and the third takes one of the first's pixels.
const list = "repair 0,0 3x1 from 4,0\nrepair 4,0 2x1 from 8,0\nrepair 2,0 1x1 from 9,0"

const first = patch(0, 0, 2, 1, from: (4, 0))
const second = patch(4, 0, 2, 1, from: (8, 0))
const third = patch(2, 0, 1, 1, from: (9, 0))

// With this scratch, the first two repairs each have one pixel left.
const scratched = "{list}\nscratch 8,0 1x1"
const partial = [patch(5, 0, 1, 1, from: (9, 0)), patch(1, 0, 1, 1, from: (5, 0)), third]

// The audit doesn't look at a report's cause.
fn report(line: Size, pixels_left: Size = 1) -> Unfinished {
  Unfinished { line, pixels_left, cause: :waiting(2, :unfinished) }
}

fn accepts(
  repairs: Str,
  patches: [Patch],
  reported: [Unfinished] = [],
  skipped_line: Size? = none,
) -> Bool {
  job = jobs.parse(repairs, 10, 1)
  marked = job.repairs.map(repair => Repair { ..repair, is_skipped: repair.line == skipped_line })
  passes(Winners(Job { ..job, repairs: marked }), patches, reported)
}

test "the audit passes any order that keeps the rules" {
  expect accepts(list, [second, first, third])
  expect accepts(list, [third, second, first])
}

test "it refuses a patch that copies damage" {
  expect not accepts(list, [first, second, third])
  expect not accepts("{list}\nscratch 8,0 1x1", [second, first, third])
  expect not accepts("repair 1,0 2x1 from 0,0", [patch(1, 0, 2, 1, from: (0, 0))])
}

test "it refuses a patch outside the repair areas or the photo" {
  expect not accepts(list, [second, first, third, patch(each(3, 10), 0, 1, 1, from: (9, 0))])
  expect not accepts("scratch 3,0 1x1", [patch(3, 0, 1, 1, from: (9, 0))])
}

test "it refuses an earlier repair in place of a later one" {
  expect not accepts(list, [second, third, patch(0, 0, 3, 1, from: (4, 0))])
  expect not accepts(list, [second, patch(0, 0, 3, 1, from: (4, 0))])
}

test "it refuses a pixel that's written twice, even with the same gray" {
  expect not accepts(list, [second, first, third, each(third, patch(1, 0, 1, 1, from: (5, 0)))])
}

test "it lets a pixel be left only if it's reported, and has no clean source" {
  expect accepts(scratched, partial, reported: [report(1), report(2)])
  expect not accepts(scratched, partial, reported: [report(each(1, 2))])
  expect not accepts(list, [second, third], reported: [report(1, pixels_left: 2)])
}

test "it lets a repair with an open source be left if it's reported, and never be written" {
  open = "repair 2,0 1x1 from 9,0\nrepair 2,0 1x1 from ?"
  expect accepts(open, [], reported: [report(2)])
  expect not accepts(open, [])
  expect not accepts(open, [third])
}

test "it refuses a report of a complete repair, or of a line that has none" {
  extra = report(each(3, 4, 99), pixels_left: each(0, 1))
  expect not accepts(scratched, partial, reported: [report(1), report(2), extra])
  expect not accepts(list, [second, first, third], reported: [extra])
}

test "it refuses a report of a repair that a later one hides" {
  hidden = "repair 2,0 1x1 from 2,0\nrepair 2,0 1x1 from 9,0"
  expect accepts(hidden, [third])
  expect not accepts(hidden, [third], reported: [report(1)])
}

test "it refuses reports that are repeated, out of order or miscounted" {
  expect not accepts(scratched, partial, reported: [report(1), report(2), report(each(1, 2))])
  expect not accepts(scratched, partial, reported: [report(2), report(1)])
  expect not accepts(scratched, partial, reported: [report(1), report(2, pixels_left: each(0, 2))])
}

test "it lets a skipped repair be left, and never be written or reported" {
  expect accepts(list, [second, first], skipped_line: 3)
  expect not accepts(list, [second, first, third], skipped_line: 3)
  expect not accepts(list, [second, first], reported: [report(3)], skipped_line: 3)
}

test "it refuses a patch that copies a skipped repair's area, or shows through it" {
  expect accepts(list, [third], reported: [report(1, pixels_left: 2)], skipped_line: 2)
  expect not accepts(list, [first, third], skipped_line: 2)
  expect not accepts(list, [second, patch(0, 0, 3, 1, from: (4, 0))], skipped_line: 3)
}
