import ./helpers { patch }
import ./jobs { Job }
import ./model
import ./tracing

fn steps_for(job: Job) -> List<Step> {
  choices = Choices(job)
  order(choices, tracing.trace(choices).repairable)
}

fn patches_for(lines: [Str]) -> List<Patch> {
  steps_for(jobs.parse(lines.join("\n"), 30, 10)).map(step => step.patch)
}

test "repairs that have nothing to do with each other stay whole and in order" {
  expect patches_for([
    "repair 8,5 2x2 from 20,0",
    "repair 0,0 2x3 from 20,0",
    "repair 2,0 2x3 from 22,0",
  ])
    == [
      patch(8, 5, 2, 2, from: (20, 0)),
      patch(0, 0, 2, 3, from: (20, 0)),
      patch(2, 0, 2, 3, from: (22, 0)),
    ]
}

test "a repair goes whole after the one that it borrows from" {
  expect patches_for(["repair 0,0 4x4 from 8,0", "repair 10,2 4x4 from 20,0"])
    == [patch(10, 2, 4, 4, from: (20, 0)), patch(0, 0, 4, 4, from: (8, 0))]
}

test "when two repairs borrow from each other, one is divided around the other" {
  expect patches_for(["repair 2,0 4x2 from 8,0", "repair 10,0 4x2 from 0,0"]) == [
    patch(10, 0, 2, 2, from: (0, 0)),
    patch(2, 0, 4, 2, from: (8, 0)),
    patch(12, 0, 2, 2, from: (2, 0)),
  ]
}

test "a repair that overlaps its own source is written in strips, from the clean end" {
  expect patches_for(["repair 0,0 5x3 from 2,0"]) == [
    patch(3, 0, 2, 3, from: (5, 0)),
    patch(1, 0, 2, 3, from: (3, 0)),
    patch(0, 0, 1, 3, from: (2, 0)),
  ]
}

test "a later choice wins even when it has to be written first" {
  expect patches_for(["repair 0,0 4x2 from 4,0", "repair 3,0 4x2 from 20,0"])
    == [patch(3, 0, 4, 2, from: (20, 0)), patch(0, 0, 3, 2, from: (4, 0))]
}

test "a scratch under the hidden part of a repair doesn't matter" {
  expect patches_for(["repair 0,0 4x1 from 10,0", "repair 2,0 2x1 from 20,0", "scratch 13,0 1x1"])
    == [patch(0, 0, 2, 1, from: (10, 0)), patch(2, 0, 2, 1, from: (20, 0))]
}

test "an earlier repair doesn't show through a later one that can't be made" {
  expect patches_for(["repair 0,0 4x1 from 10,0", "repair 2,0 2x1 from 20,0", "scratch 20,0 2x1"])
    == [patch(0, 0, 2, 1, from: (10, 0))]
}

test "the steps copy only clean pixels, and bring each one from where the model says" {
  for seed in 0..3000 {
    job = model.random_job(u64(seed))
    points = model.points(job)

    // This has the clean pixels, each with the place that its gray first came from.
    var origins = Map<Point, Point>()
    for point in points {
      if model.clean_origin(job, point) == point { origins[point] = point }
    }

    for step in steps_for(job) {
      Patch { area, from } = step.patch
      before = copy origins
      for y in 0..area.height {
        for x in 0..area.width {
          point = Point { x: area.x + x, y: area.y + y }
          expect model.last_repair(job, point)?.line == step.line
          origins[point] = before.get(Point { x: from.x + x, y: from.y + y })
            else panic("a damaged pixel was copied")
        }
      }
    }

    for point in points { expect origins.get(point) == model.clean_origin(job, point) }
  }
}
