// The bare cake: its sponge, its sugar tiles and their letters.
import browser
import ../tiles { Tile }
import ./brush { Brush }
import ./point { Point }
import ./shapes

pub const bare_color = "#fff8ec"

pub fn paint_tiles(brush: Brush, cake: [Tile]) {
  brush.fill(brush.silhouette(), "#e3ae6b")
  tops = faces(brush, cake)
  brush.fill(tops, "#bd8347", drop: 3.5)
  brush.fill(tops, bare_color)
}

pub fn faces(brush: Brush, tiles: [Tile]) -> Path2D {
  brush.path(tiles.map(tile => shapes.hexagon(brush.dome.center(tile), 0.91)))
}

// The tiles' edges show faintly through the glaze, since words can still run over them.
pub fn paint_seams(brush: Brush, covered: [Tile]) {
  brush.stroke(faces(brush, covered), "rgb(50 10 30 / 0.13)", 2.0)
}

pub fn paint_letter(brush: Brush, tile: Tile, is_glazed: Bool) {
  pen = brush.pen
  center = brush.dome.center(tile)
  at = brush.dome.project(center)
  half_tile = Point { x: 0.5 }
  across = brush.dome.project(center + half_tile) - brush.dome.project(center - half_tile)
  size = 220.0 / brush.dome.rows

  // A letter leans with its row, and narrows toward the side of the dome.
  squeeze = min(across.length() / size / 1.4, 1.0)
  pen.save()
  pen.transform(squeeze, 0.5 * across.y / across.length(), 0, 1, at.x, at.y)
  pen.font = "700 {size}px ui-rounded, 'Arial Rounded MT Bold', 'Trebuchet MS', sans-serif"
  pen.text_align = :center
  letter = tile.capital()
  if is_glazed {
    pen.stroke_style = "rgb(50 10 30 / 0.6)"
    pen.line_width = 5
    pen.stroke_text(letter, 0, size * 0.36 + 1.0)
  }

  pen.fill_style = if is_glazed { "white" } else { "#5b2f25" }
  pen.fill_text(letter, 0, size * 0.36)
  pen.restore()
}
