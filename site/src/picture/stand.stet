// The porcelain stand under the cake.
import browser
import ./brush { Brush, oval }
import ./dome { rim_center }
import ./point { Point }

pub const plate_center = rim_center + Point { y: 16.0 }
const plate_radius = 388.0
const plate_depth = 84.0
const foot_center = plate_center + Point { y: 166.0 }

pub fn paint(brush: Brush) {
  brush.fill(oval(foot_center, 210.0, 34.0), "rgb(20 4 18 / 0.28)", drop: 14.0)
  brush.fill(oval(foot_center, 150.0, 27.0), "#8fb5b3", drop: 8.0)
  fill_porcelain(brush, oval(foot_center, 150.0, 27.0), 150.0)
  fill_porcelain(brush, stem(), 90.0)
  shadow = brush.pen.create_linear_gradient(0, foot_center.y - 70.0, 0, foot_center.y - 15.0)
  shadow.add_color_stop(0, "rgb(30 60 70 / 0.55)")
  shadow.add_color_stop(1, "rgb(30 60 70 / 0)")
  brush.pen.fill_style = shadow
  brush.pen.fill(stem())

  plate = oval(plate_center, plate_radius, plate_depth)
  brush.fill(plate, "#8fb5b3", drop: 13.0)
  fill_porcelain(brush, plate, plate_radius)
  brush.stroke(plate, "#e9c87d", 3.0)
  brush.fill(oval(rim_center, 352.0, 58.0), "rgb(40 60 70 / 0.18)", drop: 12.0)
}

fn stem() -> Path2D {
  (x, top, bottom) = (foot_center.x, plate_center.y + 70.0, foot_center.y)
  path = Path2D()
  path.move_to(x - 110.0, top)
  path.bezier_curve_to(x - 25.0, top + 40.0, x - 25.0, bottom - 35.0, x - 88.0, bottom - 6.0)
  path.quadratic_curve_to(x, bottom + 22.0, x + 88.0, bottom - 6.0)
  path.bezier_curve_to(x + 25.0, bottom - 35.0, x + 25.0, top + 40.0, x + 110.0, top)
  path
}

fn fill_porcelain(brush: Brush, path: Path2D, half_width: F64) {
  x = plate_center.x
  sheen = brush.pen.create_linear_gradient(x - half_width, 0, x + half_width, 0)
  sheen.add_color_stop(0, "#c3dedb")
  sheen.add_color_stop(0.3, "#f1faf7")
  sheen.add_color_stop(1, "#a5c7c5")
  brush.pen.fill_style = sheen
  brush.pen.fill(path)
}
