// Paints a whole picture, from the back to the front.
import browser
import ../flavors
import ../game { Game, Pour }
import ../tiles { Tile }
import ./brush { Brush }
import ./crown
import ./dome { Dome }
import ./garnish
import ./glaze
import ./hinted
import ./layer { Layer }
import ./light
import ./preview
import ./stand
import ./sugar

// All that a picture shows. While the newest pour is running, `time` says how far it has got.
pub data Scene { game: Game, preview: Pour? = none, hinted: List<Tile> = [], time: F64? = none }

pub fn paint(pen: CanvasRenderingContext2D, scene: Scene) {
  cake = scene.game.cake
  brush = Brush { pen, dome: Dome.of(cake) }
  layers = scene.layers(brush.dome)
  covered = cake.filter(tile => layers.any(poured => poured.covers(tile)))
  pen.line_join = :round

  stand.paint(brush)
  glaze.paint_puddles(brush, layers)
  sugar.paint_tiles(brush, cake)
  brush.clipped_to(brush.silhouette(), () => {
    wet = glaze.paint(brush, layers)
    if not scene.game.is_finished() { sugar.paint_seams(brush, covered) }
    wet.add_path(crown.paint(brush, scene.rings()))
    brush.clipped_to(wet, () => light.paint_gloss(brush))
  })

  light.paint_shade(brush)
  crown.paint_refill(brush, scene.rings())
  if scene.game.is_finished() { garnish.paint(brush, scene.settled()) }
  if scene.preview is some(pour) { preview.paint(brush, pour, flavors.of_pour(layers.size)) }
  hinted.paint(brush, scene.hinted)
  for tile in cake { sugar.paint_letter(brush, tile, covered.has(tile)) }
}

fn Scene.layers(self, dome: Dome) -> List<Layer> {
  pours = @game.pours
  List.filled_by(pours.size, number => {
    settled = layer.duration(pours[number])
    time = if number == pours.size - 1 { @time else settled } else { settled }
    Layer.at(dome, pours[number], flavors.of_pour(number), time)
  })
}

// How far the newest pour has settled since its last letter, from 0 to 1.
fn Scene.settled(self) -> F64 {
  time = @time else return 1.0
  pour = @game.pours.last() else return 1.0
  ((time - F64(pour.word.size)) / layer.settling_time).clamp(0.0, 1.0)
}

// The next color arrives as the last one settles, unless the cake is finished.
fn Scene.rings(self) -> F64 {
  F64(@game.pours.size) + (if @game.is_finished() { 0.0 } else { @settled() })
}
