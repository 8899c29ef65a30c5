// Settles which repair each pixel belongs to. Where repairs overlap, the later one wins.
import ./geometry { Point }
import ./grid { Grid }
import ./jobs { Job, Repair }

pub spec fn is_requested(repairs: [Repair], x: Int, y: Int) -> Bool {
  any repair in repairs { repair.area.covers(x, y) }
}

// Whether the repair at `index` covers this pixel, and no later one does.
pub spec fn is_last_over(repairs: [Repair], index: Int, x: Int, y: Int) -> Bool {
  0 <= index < repairs.size
    and repairs[index].area.covers(x, y)
    and every later in index + 1..repairs.size { not repairs[later].area.covers(x, y) }
}

pub spec fn is_winner(repairs: [Repair], winner: u32?, x: Int, y: Int) -> Bool {
  if winner is some(index) {
    is_last_over(repairs, index, x, y)
  } else {
    not is_requested(repairs, x, y)
  }
}

// `indexes` has each pixel's index in the job's repairs, or none if no repair covers it.
pub type Winners { pub readonly job: Job, pub readonly indexes: Grid<u32?> }
  claim @indexes.width == @job.width, @indexes.height == @job.height
  claim every y in 0..@job.height {
    every x in 0..@job.width { is_winner(@job.repairs, @indexes.rows[y][x], x, y) }
  }

pub fn Winners.new(take job: Job) -> Winners {
  claim result.job == old job

  var indexes = Grid<u32?>.filled(job.width, job.height, none)
  for index, repair in job.repairs { indexes.fill(repair.area, u32(index)) }

  Winners { job, indexes }
}

// Returns the index of the repair that a pixel belongs to. The pixel has to be in a repair area.
pub fn Winners.index_at(self, point: Point) -> Size {
  @indexes.at(point) else panic("the pixel is in a repair area")
}

// Returns the pixel that the winning repair copies here. Its source can't be open.
pub fn Winners.source_of(self, point: Point) -> Point {
  @job.repairs[@index_at(point)].patch().source_of(point)
}
