import ./jobs
import ./model
import ./samples

fn unfinished(list: Str) -> List<Unfinished> { trace(Winners(jobs.parse(list, 10, 1))).unfinished }

fn at(x: Int) -> Point { Point { x, y: 0 } }

test "a scratch under the source stops only the pixels that would copy it" {
  expect unfinished("repair 0,0 4x1 from 5,0\nscratch 6,0 2x1")
    == [Unfinished { line: 1, pixels_left: 2, cause: :scratch(at(6)) }]
}

test "a scratch that's repaired can be borrowed from" {
  expect unfinished("scratch 2,0 2x1\nrepair 0,0 2x1 from 2,0\nrepair 2,0 2x1 from 8,0") == []
}

test "repairs that swap areas are a circle, and one that borrows from them only waits" {
  expect unfinished("repair 0,0 1x1 from 2,0\nrepair 2,0 2x1 from 4,0\nrepair 4,0 2x1 from 2,0")
    == [
      Unfinished { line: 1, pixels_left: 1, cause: :waiting(2, :unfinished) },
      Unfinished { line: 2, pixels_left: 2, cause: :circle(at(2)) },
      Unfinished { line: 3, pixels_left: 2, cause: :circle(at(4)) },
    ]
}

test "a repair that is its own source is a circle" {
  expect unfinished("repair 3,0 2x1 from 3,0")
    == [Unfinished { line: 1, pixels_left: 2, cause: :circle(at(3)) }]
}

test "a repair that both waits and copies a scratch is blamed for the scratch" {
  expect unfinished("repair 0,0 2x1 from 4,0\nrepair 4,0 1x1 from 5,0\nscratch 5,0 1x1")[0]
    == Unfinished { line: 1, pixels_left: 2, cause: :scratch(at(5)) }
}

test "a repair with an open source can't be made, and one that borrows from it waits" {
  expect unfinished("repair 0,0 2x1 from 3,0\nrepair 4,0 2x1 from ?\nrepair 9,0 1x1 from 5,0") == [
    Unfinished { line: 1, pixels_left: 1, cause: :waiting(2, :unfinished) },
    Unfinished { line: 2, pixels_left: 2, cause: :open },
    Unfinished { line: 3, pixels_left: 1, cause: :waiting(2, :unfinished) },
  ]
}

test "every pixel is repairable or counted as left, as the model says" {
  skips = each(false, true)
  for seed in 0..2000 {
    listed = samples.random_job(u64(seed))
    job = if skips { samples.skip_some(listed, u64(seed)) } else { listed }
    traced = trace(Winners(job))
    requested = model.points(job).filter(point => model.last_repair(job, point) is not none)
    expect traced.repairable.sorted_by(point => (point.y, point.x))
      == requested.filter(point => model.clean_origin(job, point) is not none)

    for repair in job.repairs {
      left = model.pixels_left(job, repair)
      reports = traced.unfinished.filter(report => report.line == repair.line)
      expect reports.map(report => report.pixels_left)
        == if left.is_empty() { [] } else { [left.size] }
      for report in reports {
        expect not (report.cause is :waiting(line, _) and line == repair.line)
        expect left.any(point => is_cause(job, point, report.cause))
        if report.cause is :waiting(_, _) {
          expect not left.any(point => model.is_at_fault(job, point))
        }
      }
    }
  }
}

// The pixel has to be one that can't be repaired.
fn is_cause(job: jobs.Job, point: Point, cause: Cause) -> Bool {
  source = model.source_of(job, point) else return cause is :open
  match cause {
    :open => false
    :scratch(pixel) => pixel == source and model.last_repair(job, source) is none
    :circle(pixel) => pixel == point and model.comes_back(job, point)
    :waiting(line, lender) => {
      model.last_repair(job, source)?.line == line
        and model.is_skipped(job, source) == (lender is :skipped)
    }
  }
}
