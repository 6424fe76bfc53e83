// Paints a whole picture, from the back to the front.
import browser
import ../flavors
import ../game { Game, Pour }
import ./brush { Brush }
import ./dome { Dome }
import ./glaze
import ./light
import ./preview
import ./stand
import ./sugar

// All that a picture shows.
pub data Scene { game: Game, preview: Pour? = none }

pub fn paint(pen: CanvasRenderingContext2D, scene: Scene) {
  cake = scene.game.cake
  brush = Brush { pen, dome: Dome.of(cake) }
  pen.line_join = :round
  stand.paint(brush)
  pours = scene.game.pours
  glaze.paint_puddles(brush, pours)
  sugar.paint_tiles(brush, cake)
  rings = if scene.game.is_finished() { pours.size } else { pours.size + 1 }
  brush.clipped_to(brush.silhouette(), () => glaze.paint(brush, pours, rings))
  light.paint_shade(brush)
  if scene.preview is some(pour) { preview.paint(brush, pour, flavors.of_pour(pours.size)) }
  for tile in cake { sugar.paint_letter(brush, tile, scene.game.glazed.has(tile)) }
}
