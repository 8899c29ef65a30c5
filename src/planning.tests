import ./legacy { Legacy }
import ./model
import ./samples

// No two pixels have the same gray, so each shows where it came from.
fn check_against_model(job: Job) {
  points = model.points(job)
  var pixels = List.filled_by(points.size, number => u8(number))
  planned = plan(job, pixels)
  Legacy.replay(planned.recipe, job.width, job.height, edit pixels)
  expect pixels.map(gray => points[gray])
    == points.map(point => model.clean_origin(job, point) else point)
}

test "the old replay turns a recipe into the model's photo" (seed: u64) {
  check_against_model(samples.random_job(seed))
}

test "it does so when some repairs are skipped" (seed: u64) {
  check_against_model(
    samples.skip_some(each(samples.random_job(seed), samples.roomy_job(seed)), seed)
  )
}
