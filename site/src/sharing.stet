// Ways to show a finished cake to a friend.
import browser
import widgets/toasts
import ./address
import ./game { Game }
import ./picture/postcard
import ./rating { Rating }
import ./session

// These are as near to the flavors as emoji come.
const swatches = ["🔴", "🟠", "🟢", "🟣", "🟩", "🔵", "🟧", "🟥", "🟤", "🟦", "🟪", "🟨"]

fn title() -> Text { "Pour a Word of Glaze: {address.order.name()}" }

// The result gives away none of the words.
pub fn copy_result() {
  (pours, par) = (session.played.pours.size, session.recipe.par())
  effort = rating.effort(pours, session.attempt.hint_count())
  page = window.location.origin + window.location.pathname
  lines = [
    title(),
    "{Rating.of(pours, par).star_text()} {effort}, par {par}",
    mosaic(session.played),
    "{page}{address.link(address.order)}",
  ]

  if await Clipboard.write(lines.join("\n")) {
    toasts.show("Your result is copied, with a link to this cake.", kind: :success)
  } else {
    toasts.show("This browser wouldn't copy your result.", kind: :error)
  }
}

// The cake in emoji, with a line for each row.
fn mosaic(game: Game) -> Text {
  var text = ""
  for tile in game.cake {
    if tile.column == 0 and tile.row > 0 { text.add("\n") }
    number = game.pours.find_where(pour => pour.fresh.has(tile))
    text.add(if number is some(pour) { swatches[pour % swatches.size] } else { "⚪" })
  }

  text
}

pub fn save_picture() {
  canvas = document.create_element("canvas")
  postcard.paint(canvas, title(), session.played)
  name = "glaze-{address.order.tin.name}-{address.order.number}.png"
  if await canvas.blob("image/png") is some(picture) {
    Files.download(File([picture], name))
  } else {
    toasts.show("This browser couldn't make the picture.", kind: :error)
  }
}
