// Points and rectangles in a photo. The top left pixel is 0,0, and y runs down.

// The recipe format keeps each of these in 16 bits.
pub const max_side = 65_535
pub type Coordinate = Int where 0 <= it < max_side
pub type Length = Int where 1 <= it <= max_side

pub data Point { x: Coordinate, y: Coordinate }
pub data Rectangle { x: Coordinate, y: Coordinate, width: Length, height: Length }

// Covers `area` with the rectangle of the same size whose top left pixel is `from`.
pub data Patch { area: Rectangle, from: Point }

pub Point is Shown {
  fn text(self) -> Text { "{@x},{@y}" }
}

pub fn Rectangle.corner(self) -> Point { Point { x: @x, y: @y } }
pub fn Rectangle.right(self) -> Int { @x + @width }
pub fn Rectangle.bottom(self) -> Int { @y + @height }

pub fn Rectangle.fits(self, width: Length, height: Length) -> Bool {
  claim result == @is_inside(width, height)

  @right() <= width and @bottom() <= height
}

pub spec fn Rectangle.is_inside(self, width: Int, height: Int) -> Bool {
  @x + @width <= width and @y + @height <= height
}

pub spec fn Rectangle.covers(self, x: Int, y: Int) -> Bool {
  @x <= x < @x + @width and @y <= y < @y + @height
}

// Returns the pixel that this patch copies to `point`, which has to be in its area.
pub fn Patch.source_of(self, point: Point) -> Point {
  Point { x: point.x - @area.x + @from.x, y: point.y - @area.y + @from.y }
}

pub fn Patch.source(self) -> Rectangle { Rectangle { ..@area, x: @from.x, y: @from.y } }

pub fn Patch.fits(self, width: Length, height: Length) -> Bool {
  claim result == @is_inside(width, height)

  @area.fits(width, height) and @source().fits(width, height)
}

pub spec fn Patch.is_inside(self, width: Int, height: Int) -> Bool {
  @area.is_inside(width, height)
    and @from.x + @area.width <= width
    and @from.y + @area.height <= height
}
