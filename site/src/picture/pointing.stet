// Finds the tile that's under a point of the picture.
import ../tiles { Tile }
import ./dome { Dome }
import ./point { Point }
import ./shapes

// With a `scale` below 1, only the middle of each tile counts.
pub fn tile_at(cake: [Tile], at: Point, scale: F64) -> Tile? {
  dome = Dome.of(cake)
  cake.first_where(tile => {
    encloses(shapes.hexagon(dome.center(tile), scale).map(corner => dome.project(corner)), at)
  })
}

// A ray from a point inside an outline crosses it an odd number of times.
fn encloses(outline: [Point], at: Point) -> Bool {
  var is_inside = false
  for i, from in outline {
    to = outline[(i + 1) % outline.size]
    if (from.y > at.y) == (to.y > at.y) { continue }
    if from.toward(to, (at.y - from.y) / (to.y - from.y)).x > at.x { is_inside = not is_inside }
  }

  is_inside
}
