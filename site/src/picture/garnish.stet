// The cherry and the sugar pearls that land on a finished cake.
import browser
import math { pi }
import ./brush { Brush, oval }
import ./point { Point }

const pearl_count = 23

// `landed` goes from 0 to 1 as they fall.
pub fn paint(brush: Brush, landed: F64) {
  if landed <= 0.0 { return }
  shape = brush.dome
  for number in 0..pearl_count {
    along = F64(number) / F64(pearl_count - 1)
    x = (2.08 * along - 1.04) * shape.half_width(shape.rim())
    size = (2.0 * landed - along).clamp(0.0, 1.0)
    paint_pearl(brush, shape.project(Point { x, y: shape.rim() }), 9.0 * size)
  }

  // The cherry bounces once before it comes to rest.
  bounce = (1.0 - landed) * (1.5 * pi * landed).cos().abs()
  paint_cherry(brush, shape.project(Point { y: shape.pole() }) - Point { y: 12.0 + 130.0 * bounce })
}

fn paint_pearl(brush: Brush, at: Point, radius: F64) {
  brush.fill(oval(at, radius, radius), "#b98a3c", drop: 1.5)
  brush.fill(oval(at, radius * 0.9, radius * 0.9), "#f6d98f")
  brush.fill(oval(at - Point { x: 2.5, y: 3.0 }, radius * 0.3, radius * 0.3), "white")
}

fn paint_cherry(brush: Brush, at: Point) {
  skin = brush.pen.create_radial_gradient(at.x - 9.0, at.y - 9.0, 2, at.x, at.y, 32)
  skin.add_color_stop(0, "#ff5364")
  skin.add_color_stop(1, "#8c0721")
  brush.pen.fill_style = skin
  brush.pen.fill(oval(at, 29.0, 26.0))
  brush.fill(oval(at - Point { x: 11.0, y: 10.0 }, 8.0, 4.0, angle: -0.7), "rgb(255 255 255 / 0.8)")

  stalk = Path2D()
  stalk.move_to(at.x + 1.0, at.y - 18.0)
  stalk.quadratic_curve_to(at.x + 2.0, at.y - 54.0, at.x + 26.0, at.y - 66.0)
  brush.pen.line_cap = :round
  brush.stroke(stalk, "#8fae4a", 4.5)
  brush.pen.line_cap = :butt
}
