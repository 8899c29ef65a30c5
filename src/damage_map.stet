// A map of which pixels are marked as damaged.
import ./geometry { Patch }
import ./grid { Grid }
import ./jobs { Job }
import ./rules { is_damaged }

pub spec fn shows_damage(damage: Grid<Bool>, job: Job, done: [Patch]) -> Bool {
  damage.width == job.width and damage.height == job.height and every y in 0..job.height {
    every x in 0..job.width { damage.rows[y][x] == is_damaged(job, done, x, y) }
  }
}

pub fn marked_damage(job: Job) -> Grid<Bool> {
  claim shows_damage(result, job, [])

  var damage = Grid.filled(job.width, job.height, false)
  areas = job.repairs.map(repair => repair.area) + job.scratches
  for index, area in areas {
    invariant every y in 0..job.height {
      every x in 0..job.width {
        damage.rows[y][x] == any done in areas[..index] { done.covers(x, y) }
      }
    }

    damage.fill(area, true)
  }

  damage
}
