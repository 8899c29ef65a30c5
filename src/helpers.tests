import ./geometry { Coordinate, Length, Patch, Point, Rectangle }

pub fn patch(
  x: Coordinate,
  y: Coordinate,
  width: Length,
  height: Length,
  from: (Coordinate, Coordinate),
) -> Patch {
  Patch { area: Rectangle { x, y, width, height }, from: Point { x: from.0, y: from.1 } }
}

// A plain photo that's all one gray.
pub fn flat(width: Int, height: Int) -> Text {
  "P2 {width} {height} 9{" 5".repeat(width * height)}"
}
