// Finds which rectangles of one size are clean, a row of them at a time, from the top down. Each
// takes a fixed time, however large it is.
import ./geometry { Rectangle }
import ./masking { MaskedPhoto }
import ./match_rules { is_clean, is_clean_strip }

// `first` is the top left rectangle. The rows from its top to just above `bottom` have been seen.
// For each position across, `tops` has the row below the last one that had a marked pixel, or 0.
pub type Sweep {
  pub readonly photo: read MaskedPhoto,
  pub readonly first: Rectangle,
  pub readonly bottom: Int,
  pub readonly tops: List<u16>,
}
  claim @first.y <= @bottom,
    every at, top in @tops {
      top <= @bottom
        and (top == 0 or not is_clean_strip(@photo.job, @first.x + at, top - 1, @first.width))
        and every y in max(top, @first.y)..@bottom {
          is_clean_strip(@photo.job, @first.x + at, y, @first.width)
        }
    }

// The top of the rectangles that `next_row` will try.
pub spec fn Sweep.next_top(self) -> Int { @bottom + 1 - @first.height }

// Starts at a row of `count` rectangles, each one pixel to the right of the last.
pub fn Sweep.new(photo: MaskedPhoto, first: Rectangle, count: Size) -> Sweep {
  claim identical(result.photo.job, photo.job), result.first == first, result.tops.size == count
  claim result.next_top() == first.y

  var sweep = Sweep { photo, first, bottom: first.y, tops: List.filled(count, u16(0)) }
  for seen in 1..first.height {
    invariant sweep.bottom == first.y + seen - 1

    sweep.descend()
  }

  sweep
}

// Returns whether each rectangle in the next row is clean.
pub fn Sweep.next_row(edit self) -> List<Bool> {
  proved require @next_top() >= @first.y
  claim identical(@photo.job, old @photo.job), @first == old @first, @tops.size == old @tops.size
  claim @bottom == old @bottom + 1
  claim result.size == @tops.size,
    every at, found in result {
      found == is_clean(@photo.job, @first, @first.x + at, (old self).next_top())
    }

  @descend()
  y = u16(@bottom - @first.height)
  @tops.map(top => top <= y)
}

// Takes in one more of the photo's rows.
simd fn Sweep.descend(edit self) {
  claim identical(@photo.job, old @photo.job), @first == old @first, @tops.size == old @tops.size
  claim @bottom == old @bottom + 1

  runs = @photo.runs_from(@first.x, @bottom, @tops.size)
  @bottom += 1
  (width, below) = (u16(@first.width), u16(@bottom))
  for at, edit top in @tops {
    top = if runs[at] < width { below } else { top }
  }
}
