// Tries a recipe with the old replay before it's saved.
import ./geometry { Point }
import ./jobs { Job }
import ./legacy { Legacy }
import ./winners { Winners }

// Whether the old replay has accepted this recipe, for a photo of the job's size.
pub spec fn was_replayed(recipe: [u8], job: Job) -> Bool {
  Legacy.replay(recipe: recipe, width: job.width, height: job.height) returned _
}

// Whether the old replay gives each repairable pixel its source's gray, and changes no other.
//
// Many of a photo's pixels are the same gray, which could hide a wrong copy. So this also numbers
// the pixels, and replays a picture for each byte of those numbers. Between them, the pictures show
// exactly where every pixel came from.
pub fn passes(recipe: [u8], photo: [u8], winners: Winners, repairable: [Point]) -> Bool {
  require photo.size == winners.job.width * winners.job.height
  claim if result {
    was_replayed(recipe, winners.job) and Legacy.replay never failed
  }

  if not replays_as_traced(recipe, copy photo, winners, repairable) { return false }
  var shift = 0
  while photo.size > 1 << shift {
    picture = List.filled_by(photo.size, number => u8.wrap(number >> shift))
    if not replays_as_traced(recipe, picture, winners, repairable) { return false }
    shift += 8
  }

  true
}

fn replays_as_traced(
  recipe: [u8],
  take picture: List<u8>,
  winners: Winners,
  repairable: [Point],
) -> Bool {
  width = winners.job.width
  var expected = copy picture
  for point in repairable {
    source = winners.source_of(point)
    expected[point.y * width + point.x] = expected[source.y * width + source.x]
  }

  Legacy.replay(recipe, width, winners.job.height, edit picture) catch _ { return false }
  picture == expected
}
