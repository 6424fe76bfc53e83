// Paints the glaze that has been poured, and the glaze that waits on top.
import browser
import math
import ../flavors { Color }
import ../game { Pour }
import ../tiles { Tile }
import ./brush { Brush, oval }
import ./dome { Dome }
import ./light
import ./marble
import ./point { Point }
import ./shapes
import ./streams

// `rings` is how many colors are on top of the cake.
pub fn paint(brush: Brush, pours: [Pour], rings: Size) {
  wet = brush.path([cap(brush.dome, 1.0)])

  // New glaze runs out from under the old, which leaves the old one's drips showing.
  for number, pour in reverse pours {
    color = flavors.of_pour(number)
    body = brush.path(pour.fresh.flat_map(tile => coat(brush.dome, tile)))
    paint_raised(brush, body, color)
    brush.clipped_to(
      body,
      () => marble.paint(brush, [:shadow, :tint], centers(brush.dome, pour), color),
    )
    wet.add_path(body)
  }

  brush.clipped_to(wet, () => {
    for number, pour in pours {
      color = flavors.of_pour(number)
      paint_crossings(brush, pour, color)
      marble.paint(brush, [:wisp, :cream], centers(brush.dome, pour), color)
    }
  })

  paint_crown(brush, rings)
  brush.clipped_to(wet, () => light.paint_gloss(brush))
}

fn centers(dome: Dome, pour: Pour) -> List<Point> { pour.fresh.map(tile => dome.center(tile)) }

// Where a pour runs over older glaze, it leaves a trail.
fn paint_crossings(brush: Brush, pour: Pour, color: Color) {
  old_glaze = pour.source.map(tile => brush.dome.center(tile))
  crossings = streams.links(brush.dome, pour).filter(link => {
    link.step > 0 and (old_glaze.has(link.from) or old_glaze.has(link.to))
  })

  brush.fill(
    brush.path(crossings.map(link => shapes.strand(link.from, link.to, 0.17))),
    color.css(),
  )
}

// Glaze that reaches the last row pools on the plate.
pub fn paint_puddles(brush: Brush, pours: [Pour]) {
  for number, pour in reverse pours {
    puddles = Path2D()
    for tile in pour.fresh {
      if F64(tile.row + 1) < brush.dome.rows { continue }
      center = brush.dome.center(tile)
      foot = brush.dome.project(Point { x: center.x * 1.05, y: brush.dome.rim() })
      size = 0.8 + 0.4 * shapes.scatter(center)
      puddles.add_path(
        oval(foot, size * 560.0 / (brush.dome.top_row + brush.dome.rows), size * 19.0)
      )
    }

    paint_raised(brush, puddles, flavors.of_pour(number))
  }
}

// The outlines that cover a tile. At the edge of the honeycomb, they go on to the edge of the cake.
fn coat(dome: Dome, tile: Tile) -> List<List<Point>> {
  center = dome.center(tile)
  var spots: List<Point> = [center]
  if tile.column == 0 { spots.push(center - Point { x: 1.0 }) }
  if F64(tile.column + 1) == dome.top_row + F64(tile.row) { spots.push(center + Point { x: 1.0 }) }

  if F64(tile.row + 1) == dome.rows { spots.append(spots.map(at => at + Point { y: 0.6 })) }
  spots.map(shapes.blob)
    + [shapes.drip(center + Point { y: 0.62 }, 0.1 + 0.45 * shapes.scatter(center))]
}

// A shadow and a lit edge give the glaze some thickness.
fn paint_raised(brush: Brush, body: Path2D, color: Color) {
  brush.fill(body, "rgb(60 15 25 / 0.22)", drop: 6.0)
  brush.fill(body, color.lighter(-13).css(), drop: 3.0)
  brush.fill(body, color.lighter(16).css(), drop: -1.5)
  brush.fill(body, color.css())
}

// Each pour leaves a ring on top of the cake, and the newest is in the middle.
fn paint_crown(brush: Brush, rings: Size) {
  for number in 0..rings {
    depth = 1.0 - 0.62 * (F64(number) / max(F64(rings - 1), 3.0))
    paint_raised(brush, brush.path([cap(brush.dome, depth)]), flavors.of_pour(number))
  }
}

// The top of the dome, down to this fraction of the way to the tiles.
fn cap(dome: Dome, depth: F64) -> List<Point> {
  bottom = dome.pole() + (0.06 - dome.pole()) * depth
  hem = List.filled_by(121, i => {
    x = (1.2 - F64(i) / 50.0) * dome.half_width(bottom)
    scallop = (math.tau * (x + dome.top_row / 2.0 + 1.0 - depth)).cos()
    Point { x, y: bottom + 0.085 * depth * scallop }
  })

  edge = dome.outline()
  right = edge.filter(at => at.y < bottom and at.x > 0.0)
  left = edge.filter(at => at.y < bottom and at.x < 0.0)
  right + hem + left
}
