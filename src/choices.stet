// Settles which repair each pixel belongs to. Where repairs overlap, it's the later one.
import ./geometry { Point }
import ./grid { Grid }
import ./jobs { Job, Repair }

pub spec fn is_requested(repairs: [Repair], x: Int, y: Int) -> Bool {
  any repair in repairs { repair.area.covers(x, y) }
}

// Whether the repair at `index` covers this pixel, and no later one does.
pub spec fn is_last_choice(repairs: [Repair], index: Int, x: Int, y: Int) -> Bool {
  0 <= index < repairs.size
    and repairs[index].area.covers(x, y)
    and every later in index + 1..repairs.size { not repairs[later].area.covers(x, y) }
}

pub spec fn is_winner(repairs: [Repair], winner: u32?, x: Int, y: Int) -> Bool {
  if winner is some(index) {
    is_last_choice(repairs, index, x, y)
  } else {
    not is_requested(repairs, x, y)
  }
}

// `winners` has each pixel's index in the job's repairs, or none if no repair covers it.
pub type Choices { pub readonly job: Job, pub readonly winners: Grid<u32?> }
  claim @winners.width == @job.width, @winners.height == @job.height
  claim every y in 0..@job.height {
    every x in 0..@job.width { is_winner(@job.repairs, @winners.rows[y][x], x, y) }
  }

pub fn Choices.new(take job: Job) -> Choices {
  claim result.job == old job

  var winners = Grid<u32?>.filled(job.width, job.height, none)
  for index, repair in job.repairs { winners.fill(repair.area, u32(index)) }

  Choices { job, winners }
}

// Returns the index of the repair that a pixel belongs to. The pixel has to be in a repair area.
pub fn Choices.winner(self, point: Point) -> Size {
  @winners.at(point) else panic("the pixel is in a repair area")
}

// Returns the pixel that the restorer chose to copy here. That choice can't be open.
pub fn Choices.source_of(self, point: Point) -> Point {
  @job.repairs[@winner(point)].patch().source_of(point)
}
