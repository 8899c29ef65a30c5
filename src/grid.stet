// A value for each pixel of a photo.
import ./geometry { Length, Point, Rectangle }

pub type Grid<T: Plain> {
  pub readonly width: Length,
  pub readonly height: Length,
  pub readonly rows: List<List<T>>,
}
  claim @rows.size == @height, every row in @rows { row.size == @width }

pub fn Grid.filled(width: Length, height: Length, value: T) -> Grid<T> {
  claim result.width == width, result.height == height
  claim every y in 0..height {
    every x in 0..width { identical(result.rows[y][x], value) }
  }

  Grid { width, height, rows: List.filled(height, List.filled(width, value)) }
}

pub fn Grid.at(self, point: Point) -> T { @rows[point.y][point.x] }

pub fn Grid.set(edit self, point: Point, value: T) { @rows[point.y][point.x] = value }

pub fn Grid.fill(edit self, area: Rectangle, value: T) {
  require area.fits(@width, @height)
  claim @width == old @width, @height == old @height
  claim every y in 0..@height {
    every x in 0..@width {
      identical(@rows[y][x], if area.covers(x, y) { value } else { (old @rows)[y][x] })
    }
  }

  for y in area.y..area.bottom() { @rows[y][area.x..area.right()].fill(value) }
}
