// What the restorer is told about a recipe or a new list.
import ./ordering { Step }
import ./suggesting { Suggestion }
import ./tracing { Unfinished }

pub fn describe_step(step: Step) -> Text {
  area = step.patch.area
  "line {step.line}: {area.corner()} {area.width}x{area.height} from {step.patch.from}"
}

pub fn describe_suggestion(suggestion: Suggestion) -> Text {
  fit = if suggestion.source.mismatch() is some(mean) { "mismatch {mean}" } else { "no rim" }
  "line {suggestion.line}: from {suggestion.source.from} ({fit})"
}

pub fn describe_unfinished(repair: Unfinished) -> Text {
  // It names the repair's line, and says how many pixels are left.
  claim result.starts_with("line {repair.line} ")
  claim result.ends_with(" ({repair.pixels_left.with_noun("pixel")} left)")

  // A line that it waits for is either called skipped or blamed, as the cause says.
  claim if repair.cause is :waiting(line, lender) {
    if lender is :skipped {
      result.starts_with(
        "line {repair.line} is waiting: it borrows from line {line}, which is skipped ("
      )
    } else {
      result.starts_with(
        "line {repair.line} is waiting: it borrows from what line {line} can't repair ("
      )
    }
  }

  reason = match repair.cause {
    :open => "needs a source"
    :scratch(point) => "needs a different source: it would copy the scratch at {point}"
    :circle(point) => "needs a different source: the sources of {point} go round in a circle"
    :waiting(line, :skipped) => "is waiting: it borrows from line {line}, which is skipped"
    :waiting(line, :unfinished) => "is waiting: it borrows from what line {line} can't repair"
  }

  "line {repair.line} {reason} ({repair.pixels_left.with_noun("pixel")} left)"
}
