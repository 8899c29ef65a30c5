// Points and rectangles in a photo. The top left pixel is 0,0, and y runs down.

// The recipe format keeps each of these in 16 bits.
pub const max_side = 65_535
pub type Coordinate = Int where 0 <= it < max_side
pub type Length = Int where 1 <= it <= max_side

pub data Point { x: Coordinate, y: Coordinate }
pub data Rectangle { x: Coordinate, y: Coordinate, width: Length, height: Length }

// Covers `area` with the rectangle of the same size whose top left pixel is `from`.
pub data Patch { area: Rectangle, from: Point }
