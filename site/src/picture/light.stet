// The light on the cake, which comes from a window above it and to the left.
import browser
import math { tau }
import ./brush { Brush, oval }
import ./dome { radius, rim_center }
import ./point { Point }

// Darkens the cake toward its far side, which is what makes it look round.
pub fn paint_shade(brush: Brush) {
  lit = rim_center + Point { x: -70.0, y: -250.0 }
  shade =
    brush.pen.create_radial_gradient(lit.x, lit.y, 110, lit.x + 40.0, lit.y + 40.0, radius * 1.4)
  shade.add_color_stop(0, "rgb(90 30 40 / 0)")
  shade.add_color_stop(0.6, "rgb(90 30 40 / 0.08)")
  shade.add_color_stop(1, "rgb(70 15 45 / 0.42)")
  brush.pen.fill_style = shade
  brush.pen.fill(brush.silhouette())
}

// The window's reflection, for the caller to clip to the glaze.
pub fn paint_gloss(brush: Brush) {
  lit = rim_center + Point { x: -110.0, y: -330.0 }
  glow = brush.pen.create_radial_gradient(lit.x, lit.y, 0, lit.x, lit.y, 230)
  glow.add_color_stop(0, "rgb(255 255 255 / 0.26)")
  glow.add_color_stop(1, "rgb(255 255 255 / 0)")
  brush.pen.fill_style = glow
  brush.pen.fill(brush.silhouette())

  brush.fill(
    gleam(brush, across: -0.86, from: 0.04, to: 0.62, width: 0.085),
    "rgb(255 255 255 / 0.42)",
  )
  brush.fill(
    oval(rim_center + Point { x: -78.0, y: -403.0 }, 44.0, 9.0, angle: -0.4),
    "rgb(255 255 255 / 0.75)",
  )
  brush.fill(
    oval(rim_center + Point { x: -18.0, y: -422.0 }, 9.0, 4.5, angle: -0.15),
    "rgb(255 255 255 / 0.75)",
  )
  brush.fill(gleam(brush, across: 0.97, from: 0.1, to: 0.9, width: 0.05), "rgb(255 215 235 / 0.3)")
}

// A sliver that runs down the dome. `across` goes from -1 at the left to 1 at the right, and `from`
// and `to` go from 0 at the pole to 1 at the rim.
fn gleam(
  brush: Brush,
  across: F64 = 0.0,
  from: F64 = 0.0,
  to: F64 = 1.0,
  width: F64 = 0.1,
) -> Path2D {
  shape = brush.dome
  outline = List.filled_by(60, i => {
    angle = tau * F64(i) / 60.0
    down = from + (to - from) * (1.0 - angle.cos()) / 2.0
    y = shape.pole() + (shape.rim() - shape.pole()) * down
    Point { x: (across + width / 2.0 * angle.sin().powi(3)) * shape.half_width(y), y }
  })

  brush.path([outline])
}
