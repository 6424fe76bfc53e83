// The top of the cake, where the glaze waits. Each pour leaves a ring there, and the newest color
// is in the middle.
import browser
import math { tau }
import ../flavors
import ./brush { Brush }
import ./dome { Dome }
import ./layer { eased }
import ./point { Point }

// `rings` has a fraction while the newest is still spreading. Returns the part that's wet.
pub fn paint(brush: Brush, rings: F64) -> Path2D {
  for number in 0..rings.ceil().to_int_clamped(0, 1000) {
    depth = 1.0 - 0.62 * F64(number) / max(rings - 1.0, 3.0)
    ring = cap(brush.dome, depth * eased(rings - F64(number)))
    brush.fill_raised(brush.path([ring]), flavors.of_pour(number))
  }

  brush.path([cap(brush.dome, 1.0)])
}

// The thread of fresh glaze that falls while the newest ring spreads.
pub fn paint_refill(brush: Brush, rings: F64) {
  fraction = rings - rings.floor()
  if fraction == 0.0 { return }
  color = flavors.of_pour(rings.to_int_clamped(0, 1000))
  top = brush.dome.project(Point { y: brush.dome.pole() })
  half = 11.0 * (fraction * tau / 2.0).sin()
  thread = Path2D()
  thread.move_to(top.x, 0)
  thread.bezier_curve_to(top.x + half, 30, top.x, top.y, top.x + 3.0 * half, top.y + 3.0)
  thread.line_to(top.x - 3.0 * half, top.y + 3.0)
  thread.bezier_curve_to(top.x, top.y, top.x - half, 30, top.x, 0)
  brush.fill(thread, color.css())
}

// The top of the dome, down to this fraction of the way to the tiles.
fn cap(dome: Dome, depth: F64) -> List<Point> {
  bottom = dome.pole() + (0.06 - dome.pole()) * depth
  hem = List.filled_by(121, i => {
    x = (1.2 - F64(i) / 50.0) * dome.half_width(bottom)
    scallop = (tau * (x + dome.top_row / 2.0 + 1.0 - depth)).cos()
    Point { x, y: bottom + 0.085 * depth * scallop }
  })

  edge = dome.outline().filter(at => at.y < bottom)
  edge.filter(at => at.x > 0.0) + hem + edge.filter(at => at.x < 0.0)
}
