// Rings the tiles where the hint's word starts.
import browser
import ../tiles { Tile }
import ./brush { Brush }
import ./shapes

pub const ring_color = "#ffe14d"
pub const ring_radius = 0.39

// The preview follows a tile's six sides in the color of the glaze. A ring is round, and lies
// within those, and its dark edge shows on sugar and on any glaze.
pub fn paint(brush: Brush, tiles: [Tile]) {
  rings = brush.path(tiles.map(tile => shapes.circle(brush.dome.center(tile), ring_radius)))
  brush.stroke(rings, "#24101f", 9.0)
  brush.stroke(rings, ring_color, 4.5)
}
