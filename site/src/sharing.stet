// Ways to show a finished cake to a friend.
import browser
import widgets/toasts
import ./address
import ./game { Game }
import ./picture/postcard
import ./session
import ./tiles { Tile }

// These are as near to the flavors as emoji come.
const swatches = ["🔴", "🟠", "🟢", "🟣", "🟩", "🔵", "🟧", "🟥", "🟤", "🟦", "🟪", "🟨"]

// A browser may refuse either of these, and a page test can't make it. So they're behind a port.
pub port Outbox {
  copy_text(text: Str) within forever -> done | refused
  save_postcard(file_name: Str, title: Str, cake: [Tile], words: [Text]) within forever
    -> done | refused
}

pub data BrowserOutbox {}

pub BrowserOutbox is Outbox {
  fn copy_text(self, text: Str) -> Outbox.copy_text {
    claim if result is :done { Clipboard.write(text) returned true }

    if await Clipboard.write(text) { :done } else { :refused }
  }

  fn save_postcard(
    self,
    file_name: Str,
    title: Str,
    cake: [Tile],
    words: [Text],
  ) -> Outbox.save_postcard {
    canvas = document.create_element("canvas")
    if not postcard.paint(canvas, title, game.replay(cake, words)) { return :refused }
    picture = await canvas.blob("image/png") else return :refused
    Files.download(File([picture], file_name))
    :done
  }
}

fn heading() -> Text { "Pour a Word of Glaze: {address.order.name()}" }

// The result gives away none of the words.
pub fn copy_result() {
  page = window.location.origin + window.location.pathname
  lines = [
    heading(),
    session.outcome.shared_line(),
    mosaic(session.played),
    "{page}{address.link(address.order)}",
  ]

  if await Outbox.copy_text(lines.join("\n")) is :done {
    toasts.show("Your result is copied, with a link to this cake.", kind: :success)
  } else {
    toasts.show("This browser wouldn't copy your result.", kind: :error)
  }
}

// The cake in emoji, with a line for each row.
fn mosaic(game: Game) -> Text {
  tiles.to_rows(game.cake).map(row => row.map(tile => swatch(game, tile)).join("")).join("\n")
}

fn swatch(game: Game, tile: Tile) -> Text {
  number = game.pours.find_where(pour => pour.fresh.has(tile)) else return "⚪"
  swatches[number % swatches.size]
}

pub fn save_picture() {
  name = "glaze-{address.order.tin.name}-{address.order.number}.png"
  played = session.played
  if await Outbox.save_postcard(name, heading(), played.cake, played.words()) is not :done {
    toasts.show("This browser couldn't make the picture.", kind: :error)
  }
}
