import random
import ./helpers { patch }
import ./jobs { Job }
import ./model
import ./samples
import ./tracing

fn steps_for(job: Job) -> List<Step> {
  winners = Winners(job)
  order(winners, tracing.trace(winners).repairable)
}

fn patches_for(lines: [Str]) -> List<Patch> {
  steps_for(jobs.parse(lines.join("\n"), 30, 10)).map(step => step.patch)
}

test "repairs that have nothing to do with each other stay whole and in order" {
  expect patches_for([
    "repair 8,5 2x2 from 20,0",
    "repair 0,0 2x3 from 20,0",
    "repair 2,0 2x3 from 22,0",
  ])
    == [
      patch(8, 5, 2, 2, from: (20, 0)),
      patch(0, 0, 2, 3, from: (20, 0)),
      patch(2, 0, 2, 3, from: (22, 0)),
    ]
}

test "a repair goes whole after the one that it borrows from" {
  expect patches_for(["repair 0,0 4x4 from 8,0", "repair 10,2 4x4 from 20,0"])
    == [patch(10, 2, 4, 4, from: (20, 0)), patch(0, 0, 4, 4, from: (8, 0))]
}

test "when two repairs borrow from each other, one is divided around the other" {
  expect patches_for(["repair 2,0 4x2 from 8,0", "repair 10,0 4x2 from 0,0"]) == [
    patch(10, 0, 2, 2, from: (0, 0)),
    patch(2, 0, 4, 2, from: (8, 0)),
    patch(12, 0, 2, 2, from: (2, 0)),
  ]
}

test "a repair that overlaps its own source is written in strips, from the clean end" {
  expect patches_for(["repair 0,0 5x3 from 2,0"]) == [
    patch(3, 0, 2, 3, from: (5, 0)),
    patch(1, 0, 2, 3, from: (3, 0)),
    patch(0, 0, 1, 3, from: (2, 0)),
  ]
}

test "a later repair wins even when it has to be written first" {
  expect patches_for(["repair 0,0 4x2 from 4,0", "repair 3,0 4x2 from 20,0"])
    == [patch(3, 0, 4, 2, from: (20, 0)), patch(0, 0, 3, 2, from: (4, 0))]
}

test "a scratch under the hidden part of a repair doesn't matter" {
  expect patches_for(["repair 0,0 4x1 from 10,0", "repair 2,0 2x1 from 20,0", "scratch 13,0 1x1"])
    == [patch(0, 0, 2, 1, from: (10, 0)), patch(2, 0, 2, 1, from: (20, 0))]
}

test "an earlier repair doesn't show through a later one that can't be made" {
  expect patches_for(["repair 0,0 4x1 from 10,0", "repair 2,0 2x1 from 20,0", "scratch 20,0 2x1"])
    == [patch(0, 0, 2, 1, from: (10, 0))]
}

test "the steps copy only clean pixels, and bring each one from where the model says" {
  for seed in 0..3000 {
    job = samples.random_job(u64(seed))
    points = model.points(job)

    // This has the clean pixels, each with the place that its gray first came from.
    var origins = Map<Point, Point>()
    for point in points {
      if model.clean_origin(job, point) == point { origins[point] = point }
    }

    for step in steps_for(job) {
      Patch { area, from } = step.patch
      before = copy origins
      for y in 0..area.height {
        for x in 0..area.width {
          point = Point { x: area.x + x, y: area.y + y }
          expect model.last_repair(job, point)?.line == step.line
          expect not origins.has(point)
          origins[point] = before.get(Point { x: from.x + x, y: from.y + y })
            else panic("a damaged pixel was copied")
        }
      }
    }

    for point in points { expect origins.get(point) == model.clean_origin(job, point) }
  }
}

fn varied_jobs() -> List<Job> {
  List.filled_by(1500, seed => samples.random_job(u64(seed)))
    + List.filled_by(700, seed => samples.roomy_job(u64(seed)))
}

fn is_rectangle(points: [Point]) -> Bool {
  xs = points.map(point => point.x).sorted()
  ys = points.map(point => point.y).sorted()
  points.size > 0 and points.size == (xs[xs.size - 1] - xs[0] + 1) * (ys[ys.size - 1] - ys[0] + 1)
}

// Whether `second` carries `first` on to the right or downward, so that one patch could do for
// both.
fn continues(first: Rectangle, second: Rectangle) -> Bool {
  (second.x == first.x + first.width and second.y == first.y and second.height == first.height)
    or (second.y == first.y + first.height and second.x == first.x and second.width == first.width)
}

test "a repair that doesn't borrow from itself is cut only around the pixels that it loses" {
  var whole_borrowers = 0, trimmed = 0
  for job in varied_jobs() {
    steps = steps_for(job)
    lenders = model.lenders(job)
    for repair in job.repairs {
      if lenders[repair.line].has(repair.line) { continue }
      areas = steps.filter(step => step.line == repair.line).map(step => step.patch.area)
      if is_rectangle(model.pixels_written(job, repair)) {
        expect areas.size == 1
        if not lenders[repair.line].is_empty() { whole_borrowers += 1 }
      } else if areas.size > 0 {
        expect not areas.any(first => areas.any(second => continues(first, second)))
        trimmed += 1
      }
    }
  }

  // The jobs have to reach the cases that this test is about.
  expect whole_borrowers > 500 and trimmed > 500
}

test "a repair stays whole however long it is" {
  expect steps_for(jobs.parse("repair 0,0 65535x1 from 0,1", 65_535, 2)).size == 1
  expect steps_for(jobs.parse("repair 0,0 1x65535 from 1,0", 2, 65_535)).size == 1
  expect steps_for(jobs.parse("repair 0,0 400x400 from 400,0", 800, 400)).size == 1
}

test "if no repair borrows from another, they keep the list's order" {
  var with_several = 0
  for job in varied_jobs() {
    if model.lenders(job).any((line, lenders) => lenders.any(lender => lender != line)) { continue }
    lines = steps_for(job).map(step => step.line)
    expect lines.is_sorted()
    if Set.of(lines).size > 1 { with_several += 1 }
  }

  expect with_several > 100
}

test "so do a thousand of them, wherever they are in the photo" (seed: u64) {
  var columns = List.filled_by(1000, x => x), rng = random.new(seed)
  rng.shuffle(edit columns)
  list = columns.map(x => "repair {x},0 1x2 from {999 - x},2").join("\n")
  expect steps_for(jobs.parse(list, 1000, 4)).map(step => step.patch)
    == columns.map(x => patch(x, 0, 1, 2, from: (999 - x, 2)))
}

test "a repair that overlaps its source along a row or a column takes strips as wide as the shift" {
  shift = each(-3, -2, -1, 1, 2, 3)
  from = each("{3 + shift},3", "3,{3 + shift}")
  steps = steps_for(jobs.parse("repair 3,3 6x6 from {from}", 12, 12))
  expect steps.size == 6 / shift.abs()
  expect steps.all(step => step.patch.area.width * step.patch.area.height == 6 * shift.abs())
}
