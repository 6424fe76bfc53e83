// Paints a whole picture, from the back to the front.
import browser
import ../game { Game }
import ./brush { Brush }
import ./dome { Dome }
import ./stand
import ./sugar

// All that a picture shows.
pub data Scene { game: Game }

pub fn paint(pen: CanvasRenderingContext2D, scene: Scene) {
  cake = scene.game.cake
  brush = Brush { pen, dome: Dome.of(cake) }
  pen.line_join = :round
  stand.paint(brush)
  sugar.paint_tiles(brush, cake)
  sugar.paint_shade(brush)
  for tile in cake { sugar.paint_letter(brush, tile) }
}
