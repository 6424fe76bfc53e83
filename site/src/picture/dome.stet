// Wraps the flat honeycomb of tiles round the front of a dome.
//
// Shapes are laid out on the *sheet*, where a tile is one unit wide and a row is one unit high.
// There x is 0 down the middle, and y is 0 along the top of the first row. `Dome.project` then
// finds where a point is in the picture.
import ../tiles { Tile }
import ./point { Point }

pub const width = 800.0
pub const height = 760.0

pub const radius = 335.0
pub const rim_center = Point { x: width / 2.0, y: 530.0 }
const rise = 440.0

// How flat a level circle looks, since the cake is seen from a little above.
pub const tilt = 0.17

// How far up the dome the tiles go. The glaze waits above them.
const tiled_height = 0.85

pub data Dome { top_row: F64, rows: F64 }

pub fn Dome.of(cake: [Tile]) -> Dome {
  Dome {
    top_row: F64(cake.count(tile => tile.row == 0)),
    rows: F64(cake.count(tile => tile.column == 0)),
  }
}

pub fn Dome.half_width(self, y: F64) -> F64 { (@top_row + y - 0.5) / 2.0 }

// The middle of a tile, on the sheet.
pub fn Dome.center(self, tile: Tile) -> Point {
  y = F64(tile.row) + 0.5
  Point { x: F64(tile.column) + 0.5 - @half_width(y), y }
}

pub fn Dome.is_at_side(self, center: Point) -> Bool { center.x.abs() + 1.0 > @half_width(center.y) }
pub fn Dome.is_at_rim(self, center: Point) -> Bool { center.y + 1.0 > @rows }

// The lines of the sheet that are at the very top of the cake, and on the plate.
pub fn Dome.pole(self) -> F64 { @rim() * (1.0 - 1.0 / tiled_height) }
pub fn Dome.rim(self) -> F64 { @rows + 0.25 }

pub fn Dome.project(self, at: Point) -> Point {
  // A real dome would squash the outer tiles until they couldn't be read, so this one turns less.
  turn = (at.x / @half_width(at.y)).clamp(-1.5, 1.5) * 0.85
  across = (turn.sin() * 1.27).clamp(-1.0, 1.0)
  level = min(tiled_height * (1.0 - at.y / @rim()), 1.0)
  ring = radius * max(1.0 - level * level, 0.0).pow(0.43)
  nearness = (1.0 - 0.88 * across * across).sqrt()
  rim_center + Point { x: ring * across, y: ring * tilt * nearness - rise * level }
}

// The edge of the cake on the sheet, clockwise from the pole.
pub fn Dome.outline(self) -> List<Point> {
  // The steps are shortest near the pole, where the edge turns fastest.
  heights = List.filled_by(61, i => @pole() + (@rim() - @pole()) * (F64(i) / 60.0).powi(2))
  right = heights.map(y => Point { x: 1.2 * @half_width(y), y })
  bottom =
    List.filled_by(61, i => Point { x: (1.2 - F64(i) / 25.0) * @half_width(@rim()), y: @rim() })
  right + bottom + right.reversed().map(at => Point { x: -at.x, y: at.y })
}
