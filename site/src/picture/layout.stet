// Where things are in the picture. Each city is drawn the right way up, and the lower one is then
// flipped about the waterline.
import ../rules/map { City, Tile }

pub const tile_width = 44.0
pub const tile_height = 36.0
pub const width = 1100.0
pub const waterline = 428.0
pub const height = 2.0 * waterline

// The room above the first row, for the sky and the landmarks.
const headroom = 72.0

pub data Point { x: F64 = 0.0, y: F64 = 0.0 }
pub Point is vector

pub fn Point.distance_to(self, other: Point) -> F64 { (@x - other.x).hypot(@y - other.y) }

pub fn Point.translation(self) -> Text { "translate({@x.to_fixed(1)} {@y.to_fixed(1)})" }

// Where a point of a city shows in the whole picture. Words are placed by this, to stay readable.
pub fn Point.seen_in(self, city: City) -> Point {
  Point { x: @x, y: if city == :above { @y } else { height - @y } }
}

pub fn center(tile: Tile) -> Point {
  Point {
    x: (F64(map.column_of(tile)) - 0.5) * tile_width,
    y: headroom + F64(map.row_of(tile)) * tile_height,
  }
}

pub fn flip_for(city: City) -> Text? {
  if city == :above { none } else { "matrix(1 0 0 -1 0 {height})" }
}
