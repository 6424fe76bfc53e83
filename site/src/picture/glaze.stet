// Paints the glaze that has been poured, and the glaze that waits on top.
import browser
import math
import ../flavors { Color }
import ../game { Pour }
import ../tiles { Tile }
import ./brush { Brush }
import ./dome { Dome }
import ./point { Point }
import ./shapes
import ./streams

pub fn paint_pour(brush: Brush, pour: Pour, color: Color) {
  links = streams.links(brush.dome, pour)
  strands = brush.path(links.map(link => shapes.strand(link.from, link.to, 0.2)))
  body = brush.path(pour.fresh.flat_map(tile => coat(brush.dome, tile)))
  brush.fill(strands, color.lighter(-12).css(), drop: 1.5)
  brush.fill(strands, color.css())
  paint_raised(brush, body, color)
}

// The outlines that cover a tile. At the edge of the honeycomb, they go on to the edge of the cake.
fn coat(dome: Dome, tile: Tile) -> List<List<Point>> {
  center = dome.center(tile)
  var centers: List<Point> = [center]
  if tile.column == 0 { centers.push(center - Point { x: 1.0 }) }
  if F64(tile.column + 1) == dome.top_row + F64(tile.row) {
    centers.push(center + Point { x: 1.0 })
  }

  if F64(tile.row + 1) == dome.rows { centers.append(centers.map(at => at + Point { y: 0.6 })) }
  centers.map(shapes.blob)
    + [shapes.drip(center + Point { y: 0.62 }, 0.1 + 0.45 * shapes.scatter(center))]
}

// A shadow and a lit edge give the glaze some thickness.
fn paint_raised(brush: Brush, body: Path2D, color: Color) {
  brush.fill(body, "rgb(60 15 25 / 0.22)", drop: 6.0)
  brush.fill(body, color.lighter(-13).css(), drop: 3.0)
  brush.fill(body, color.lighter(16).css(), drop: -1.5)
  brush.fill(body, color.css())
}

// Each pour leaves a ring on top of the cake, and the newest is in the middle.
pub fn paint_crown(brush: Brush, rings: Size) {
  for number in 0..rings {
    depth = 1.0 - 0.62 * (F64(number) / max(F64(rings - 1), 3.0))
    paint_raised(brush, brush.path([cap(brush.dome, depth)]), flavors.of_pour(number))
  }
}

// The top of the dome, down to this fraction of the way to the tiles.
fn cap(dome: Dome, depth: F64) -> List<Point> {
  bottom = dome.pole() + (0.06 - dome.pole()) * depth
  hem = List.filled_by(121, i => {
    x = (1.2 - F64(i) / 50.0) * dome.half_width(bottom)
    scallop = (math.tau * (x + dome.top_row / 2.0 + 1.0 - depth)).cos()
    Point { x, y: bottom + 0.085 * depth * scallop }
  })

  edge = dome.outline()
  right = edge.filter(at => at.y < bottom and at.x > 0.0)
  left = edge.filter(at => at.y < bottom and at.x < 0.0)
  right + hem + left
}
