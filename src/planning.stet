// Turns a job into a recipe that has passed the audit and the old replay.
import ./audit
import ./jobs { Job, lines_rise }
import ./ordering { Step }
import ./recipe
import ./rehearsal
import ./rules
import ./tracing { Unfinished }
import ./winners { Winners }

pub data Plan { recipe: List<u8>, steps: List<Step>, unfinished: List<Unfinished> }

// Whether a plan's recipe has just its steps, and they keep the rules for this job.
pub spec fn Plan.is_right_for(self, job: Job) -> Bool {
  patches = @steps.map(step => step.patch)
  recipe.has_header(@recipe, job.width, job.height, patches.size)
    and recipe.has_patches(@recipe, patches)
    and rules.keeps_rules(job, patches, @unfinished)
}

// No job should fail either check, so a failure is a bug, and panics before anything is saved.
pub fn plan(job: Job, photo: [u8]) -> Plan {
  proved require lines_rise(job.repairs)
  claim result.is_right_for(job)
  claim result.unfinished == tracing.unfinished_in(job)
  claim every report in result.unfinished { report.cause.is_right_about_skipping(job) }
  claim result.steps == ordering.order(Winners(job), tracing.trace(Winners(job)).repairable)
  claim rehearsal.passes(recipe: result.recipe, photo: photo) returned true
  claim rehearsal.was_replayed(result.recipe, job)

  winners = Winners(job)
  traced = tracing.trace(winners)
  steps = ordering.order(winners, traced.repairable)
  patches = steps.map(step => step.patch)
  if not audit.passes(winners, patches, traced.unfinished) {
    panic("the ordered patches break a rule")
  }

  bytes = recipe.encode(job.width, job.height, patches)
  if not rehearsal.passes(bytes, photo, winners, traced.repairable) {
    panic("the old replay doesn't give the photo that was asked for")
  }

  Plan { recipe: bytes, steps, unfinished: traced.unfinished }
}
