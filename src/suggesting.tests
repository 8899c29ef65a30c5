import ./model
import ./planning
import ./samples

test "just the repairs that need a source get the model's, and are then complete" {
  var given = 0, refused = 0, kept_waiting = 0
  for seed in 0..400 {
    job = if seed % 4 == 0 { samples.sparse_job(u64(seed)) } else { samples.random_job(u64(seed)) }
    photo = samples.random_photo(job, u64(seed))
    reach = [0, 1, 32][seed % 3]
    var expected = copy job.repairs, lines = List<Size>()
    for edit repair in expected {
      left = model.pixels_left(job, repair)
      if not left.any(point => model.is_at_fault(job, point)) {
        if not left.is_empty() { kept_waiting += 1 }
      } else if model.best_source(photo, job, repair, reach) is some((from, _, _)) {
        repair.from = from
        lines.push(repair.line)
        given += 1
      } else {
        refused += 1
      }
    }

    revised = Job { ..job, repairs: expected }
    revision = revise(samples.list_for(job), job, photo, reach)
    expect revision.list == samples.list_for(revised)
    expect revision.suggestions.map(it => it.line) == lines
    expect revision.unfinished == planning.plan(revised, photo.pixels).unfinished
    expect not revision.unfinished.any(it => lines.has(it.line))
  }

  // The jobs have to reach the cases that this test is about.
  expect given > 200 and refused > 50 and kept_waiting > 50
}
