// The steps that a pour takes from tile to tile, for drawing.
import ../game { Pour }
import ../tiles { Tile }
import ./dome { Dome }
import ./point { Point }

// Glaze runs from a point on the sheet into a tile, on the letter at `step`.
pub data Link { step: Int, from: Point, to: Point, tile: Tile }

// Returns the links in the order that they fill.
pub fn links(dome: Dome, pour: Pour) -> List<Link> {
  var found = List<Link>()
  for step, wave in pour.waves {
    for tile in wave {
      to = dome.center(tile)
      for from in feeders(dome, pour, step, tile) { found.push(Link { step, from, to, tile }) }
    }
  }

  found
}

// Any glaze that touches a tile can start a pour there, so only the highest is shown.
fn feeders(dome: Dome, pour: Pour, step: Int, tile: Tile) -> List<Point> {
  if step > 0 {
    return pour.waves[step - 1].filter(wet => wet.runs_into(tile)).map(wet => dome.center(wet))
  }

  if tile.row == 0 { return [dome.center(tile) - Point { y: 0.95 }] }
  highest = pour.source.filter(wet => wet.runs_into(tile)).min_by(wet => wet.row)
  [dome.center(highest else panic("a stream starts next to the glaze"))]
}
