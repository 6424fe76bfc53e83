// The bare cake: its sponge, its sugar tiles and their letters, and the light that falls on it.
import browser
import ../tiles { Tile }
import ./brush { Brush }
import ./dome { radius, rim_center }
import ./point { Point }
import ./shapes

pub const tile_scale = 0.92

pub fn paint_tiles(brush: Brush, cake: [Tile]) {
  brush.fill(brush.silhouette(), "#e3ae6b")
  faces = brush.path(cake.map(tile => shapes.hexagon(brush.dome.center(tile), tile_scale)))
  brush.fill(faces, "#bd8347", drop: 3.5)
  brush.fill(faces, "#fff8ec")
}

// Darkens the cake toward its far side, which is what makes it look round.
pub fn paint_shade(brush: Brush) {
  lit = rim_center + Point { x: -70.0, y: -250.0 }
  shade =
    brush.pen.create_radial_gradient(lit.x, lit.y, 110, lit.x + 40.0, lit.y + 40.0, radius * 1.4)
  shade.add_color_stop(0, "rgb(90 30 40 / 0)")
  shade.add_color_stop(0.6, "rgb(90 30 40 / 0.08)")
  shade.add_color_stop(1, "rgb(70 15 45 / 0.42)")
  brush.pen.fill_style = shade
  brush.pen.fill(brush.silhouette())
}

pub fn paint_letter(brush: Brush, tile: Tile, is_glazed: Bool) {
  pen = brush.pen
  center = brush.dome.center(tile)
  at = brush.dome.project(center)
  half_tile = Point { x: 0.5 }
  across = brush.dome.project(center + half_tile) - brush.dome.project(center - half_tile)
  size = 220.0 / brush.dome.rows

  // A letter leans with its row, and narrows toward the side of the dome.
  squeeze = min(across.length() / size / 1.4, 1.0)
  pen.save()
  pen.transform(squeeze, 0.5 * across.y / across.length(), 0, 1, at.x, at.y)
  pen.font = "700 {size}px ui-rounded, 'Arial Rounded MT Bold', 'Trebuchet MS', sans-serif"
  pen.text_align = :center
  letter = "{Char(tile.letter)}".upper_ascii()
  if is_glazed {
    pen.stroke_style = "rgb(50 10 30 / 0.45)"
    pen.line_width = 5
    pen.stroke_text(letter, 0, size * 0.36 + 1.0)
  }

  pen.fill_style = if is_glazed { "white" } else { "#5b2f25" }
  pen.fill_text(letter, 0, size * 0.36)
  pen.restore()
}
