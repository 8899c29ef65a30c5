// Finds which pixels can be repaired. A pixel's source may be under repair too, so this follows
// each chain of sources until it reaches a clean pixel, a scratch, an open source or a skipped
// repair, or comes back to itself.
import ./geometry { Point }
import ./grid { Grid }
import ./jobs { Job, Repair }
import ./winners { Winners }

pub type Cause =
  | open                         // It has no source yet.
  | scratch(Point)               // It copies this pixel, which is damaged and has no repair.
  | circle(Point)                // The sources of this pixel of its own lead back to that pixel.
  | waiting(line: Size, Lender)  // It borrows from that line's repair, which leaves the damage.

// Why a repair that's borrowed from leaves that part damaged.
pub type Lender = skipped | unfinished

// Whether any line that a cause names has a repair, which is skipped just if the cause says so.
pub spec fn Cause.is_right_about_skipping(self, job: Job) -> Bool {
  if self is :waiting(line, lender) {
    any repair in job.repairs {
      repair.line == line and repair.is_skipped == (lender is :skipped)
    }
  }
}

// A repair that can't be made in full.
pub data Unfinished { line: Size, pixels_left: Size, cause: Cause }

pub data Trace {
  repairable: List<Point>,  // If a pixel's source is here too, the source comes first.
  unfinished: List<Unfinished>,
}

type State = clean | scratched | open | skipped | untraced | on_chain | stuck
type Setback { pixels_left: Size = 0, cause: Cause? = none }

type Tracer {
  winners: read Winners,
  states: Grid<State>,
  setbacks: List<Setback>,  // There's one for each repair.
  chain: List<Point> = [],
  repairable: List<Point> = [],
}
  claim every setback in @setbacks {
    if setback.cause is some(cause) { cause.is_right_about_skipping(@winners.job) }
  }

pub fn trace(winners: Winners) -> Trace {
  claim every report in result.unfinished { report.cause.is_right_about_skipping(winners.job) }

  job = winners.job
  var states = Grid.filled(job.width, job.height, State.clean)
  for scratch in job.scratches { states.fill(scratch, :scratched) }
  for repair in job.repairs { states.fill(repair.area, first_state(repair)) }

  var tracer = Tracer { winners, states, setbacks: List.filled(job.repairs.size, Setback {}) }
  for y in 0..job.height {
    for x in 0..job.width { tracer.follow(Point { x, y }) }
  }

  var unfinished = List<Unfinished>()
  for index, Setback { pixels_left, cause } in tracer.setbacks {
    if cause is some(known) {
      unfinished.push(Unfinished { line: job.repairs[index].line, pixels_left, cause: known })
    }
  }

  Trace { repairable: take tracer.repairable, unfinished }
}

pub fn unfinished_in(job: Job) -> List<Unfinished> { trace(Winners(job)).unfinished }

fn first_state(repair: Repair) -> State {
  if repair.is_skipped { :skipped } else if repair.from is none { :open } else { :untraced }
}

// Settles every pixel on the chain that begins at `start`, from its far end.
fn Tracer.follow(edit self, start: Point) {
  var end = start
  while @states.at(end) is :untraced {
    @states.set(end, :on_chain)
    @chain.push(end)
    end = @winners.source_of(end)
  }

  if @states.at(end) is :open { @give_up(end, :open) }
  var is_in_circle = @states.at(end) is :on_chain
  while @chain.pop() is some(point) {
    source = @winners.source_of(point)
    if @states.at(source) is :clean {
      @states.set(point, :clean)
      @repairable.push(point)
    } else if @states.at(source) is :scratched {
      @give_up(point, :scratch(source))
    } else if is_in_circle {
      @give_up(point, :circle(point))
      is_in_circle = point != end
    } else {
      lender = @winners.job.repairs[@winners.index_at(source)]
      @give_up(point, :waiting(lender.line, if lender.is_skipped { :skipped } else { :unfinished }))
    }
  }
}

// A repair keeps its first cause, unless a later one shows that its own source has to change. It's
// never left waiting for itself, since a source is settled before the pixel that waits for it.
fn Tracer.give_up(edit self, point: Point, cause: Cause) {
  proved require cause.is_right_about_skipping(@winners.job)

  @states.set(point, :stuck)
  edit setback = @setbacks[@winners.index_at(point)]
  setback.pixels_left += 1
  replaces = match setback.cause {
    none => true
    some(first) => first is :waiting(_, _) and cause is not :waiting(_, _)
  }

  if replaces { setback.cause = cause }
}
