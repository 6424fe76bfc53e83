// A picture of a cake to keep, with the words that glazed it.
import browser
import ../flavors
import ../game { Game }
import ./dome
import ./scene { Scene }

const width = 900.0
const pixels_per_unit = 1.5
const line_height = 44.0
const words_per_line = 4

// Returns false if the browser won't draw on the canvas.
pub fn paint(canvas: HTMLCanvasElement, title: Str, game: Game) -> Bool {
  lines = game.pours.size.ceil_div(words_per_line)
  height = dome.height + 150.0 + line_height * F64(lines)
  canvas.width = width * pixels_per_unit
  canvas.height = height * pixels_per_unit
  pen = canvas.get_context("2d") else return false
  pen.scale(pixels_per_unit, pixels_per_unit)
  paint_backdrop(pen, height)

  pen.save()
  pen.translate((width - dome.width) / 2.0, 40)
  scene.paint(pen, Scene { game })
  pen.restore()

  pen.text_align = :center
  pen.font = "italic 600 34px Palatino, Georgia, serif"
  pen.fill_style = "#fff4e4"
  pen.fill_text(title, width / 2.0, dome.height + 90.0, max_width: width - 60.0)
  paint_words(pen, game.words(), dome.height + 144.0)
  true
}

fn paint_backdrop(pen: CanvasRenderingContext2D, height: F64) {
  glow = pen.create_radial_gradient(width / 2.0, 400, 0, width / 2.0, 400, 720)
  glow.add_color_stop(0, "#683159")
  glow.add_color_stop(1, "#24101f")
  pen.fill_style = glow
  pen.fill_rect(0, 0, width, height)
}

// Each word is in the color of its glaze.
fn paint_words(pen: CanvasRenderingContext2D, words: [Text], top: F64) {
  pen.font = "700 26px sans-serif"
  for number, word in words {
    (line, place) = (number / words_per_line, number % words_per_line)
    in_line = min(words.size - line * words_per_line, words_per_line)
    x = width / 2.0 + 200.0 * (F64(place) - F64(in_line - 1) / 2.0)
    pen.fill_style = flavors.of_pour(number).lighter(14).css()
    pen.fill_text(word.upper_ascii(), x, top + line_height * F64(line), max_width: 184)
  }
}
