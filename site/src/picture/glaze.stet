// Paints the glaze that has been poured.
import browser
import ./brush { Brush, oval }
import ./dome { Dome }
import ./layer { Layer, Patch }
import ./marble
import ./point { Point }
import ./shapes

// Returns the part of the picture that's now wet.
pub fn paint(brush: Brush, layers: [Layer]) -> Path2D {
  wet = Path2D()

  // New glaze runs out from under the old, which leaves the old one's drips showing.
  for layer in layers.reversed() {
    body = brush.path(layer.patches.flat_map(patch => coat(brush.dome, patch)))
    brush.fill_raised(body, layer.color)
    brush.clipped_to(body, () => marble.paint(brush, [:shadow, :tint], layer))
    wet.add_path(body)
  }

  brush.clipped_to(wet, () => {
    for layer in layers {
      trails = layer.trails.map(trail => shapes.strand(trail.from, trail.to))
      brush.fill(brush.path(trails), layer.color.css())
      marble.paint(brush, [:wisp, :cream], layer)
    }
  })

  wet
}

// The outlines that cover a tile. At the edge of the honeycomb, they go on to the edge of the cake.
fn coat(dome: Dome, patch: Patch) -> List<List<Point>> {
  center = patch.center
  var spots: List<Point> = [center]
  if dome.is_at_side(center) { spots.push(center + Point { x: center.x.sign() }) }
  if dome.is_at_rim(center) { spots.append(spots.map(at => at + Point { y: 0.6 })) }
  drip = shapes.drip(center + Point { y: 0.4 }, (0.32 + 0.45 * shapes.scatter(center)) * patch.sag)
  (spots.map(shapes.blob) + [drip]).map(outline => {
    outline.map(at => patch.entry.toward(at, patch.spread))
  })
}

// Glaze that reaches the last row pools on the plate.
pub fn paint_puddles(brush: Brush, layers: [Layer]) {
  dome = brush.dome
  for layer in layers.reversed() {
    puddles = Path2D()
    for patch in layer.patches.filter(patch => dome.is_at_rim(patch.center)) {
      foot = dome.project(Point { x: patch.center.x * 1.05, y: dome.rim() }) - Point { y: 4.0 }
      size = (0.8 + 0.4 * shapes.scatter(patch.center)) * patch.sag
      puddles.add_path(oval(foot, size * 280.0 / dome.half_width(dome.rim()), size * 23.0))
    }

    brush.fill_raised(puddles, layer.color)
  }
}
