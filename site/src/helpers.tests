// Helpers for the tests, mostly those of the page.
import codec
import colors
import sha256
import test_tabs { BrowserTab, TestColor, TestFile, css, open_blank_tab, wait }
import ./baker { Tin }
import ./flavors
import ./picture/dome { Dome }
import ./picture/point { Point }
import ./tiles { Tile }

// The classic cake number 1. The baker pours stem, dahlia, plant, border and lily on it.
//
//      S T E M
//     M E M A D
//    P L A H L I
//   B T N T I A L
//  O R D E R L Y Y
pub const first_cake = tiles.from_rows(["stem", "memad", "plahli", "btntial", "orderlyy"])

pub const first_address = "/?tin=classic&cake=1"

pub const not_saved = "Your changes couldn't be saved on this device."
pub const recipe_link = "See the baker's recipe"

// Two ways to cover the first cake. The short one is the baker's.
pub const short_game = "stem dahlia plant border lily"
pub const long_game = "me {short_game}"

// The same games, as the notes have them.
pub const short_words = words_of(short_game)
pub const long_words = words_of(long_game)

// Two ways to cover Classic 34, whose fewest is two under par.
pub const par_game_on_34 = "pestle teapot plate toaster platter"
pub const fewest_game_on_34 = "platter pestle toaster"

// The fewest on Grand 1, which is one under par.
pub const grand_game = "blender platter tables merino stove lira"

// No game is longer than this one, since Grand 144 has 45 tiles and a first word covers at least
// two.
pub const longest_game = """
  is bib be bid sis us bed bad as bead sis as at as at sea see eat eat ye ear ere red us rut rye
  as at rye or dad red air die rue eel ell art tar cut fir stir is it
  """

pub fn words_of(game: Str) -> List<Text> { game.words().list().map(word => Text(word)) }

// Opens a tab with reduced motion, since painting every frame of every pour is slow. `saved` is the
// text that the page finds as it loads, and `window` is a width and a height.
pub fn open_cake(
  tin: Tin,
  number: Int,
  saved: Str? = none,
  window: (Int, Int)? = none,
  has_touch_screen: Bool = false,
) -> BrowserTab {
  tab = open_blank_tab()
  tab.set_reduced_motion(true)
  if has_touch_screen { tab.add_touch_screen() }
  if window is some((width, height)) { tab.resize(width, height) }
  if saved is some(text) { store(tab, text) }
  tab.visit("/?tin={tin.name}&cake={number}")

  // The canvas is painted once it has been measured.
  if window is not none { wait(100ms) }
  tab
}

pub fn open_first_cake(saved: Str? = none) -> BrowserTab { open_cake(:classic, 1, saved: saved) }

// One cake's saved text. It's written without the page's encoder, and has only the fields that it's
// given, as an earlier build's text would. `more` is any other fields, as JSON.
pub fn saved_cake(tin: Tin, number: Int, words: Str = "", best: Str = "", more: Str = "") -> Text {
  var fields: List<Text> = ["\"order\":\{\"tin\":\"{tin.name}\",\"number\":{number}}"]
  if words != "" { fields.push("\"words\":{json_list(words)}") }
  if best != "" { fields.push("\"best\":{json_list(best)}") }
  if more != "" { fields.push(more) }
  "\{{fields.join(",")}}"
}

fn json_list(words: Str) -> Text { "[\"{words.replace(" ", `","`)}\"]" }

pub fn saved_text(cakes: [Text]) -> Text { "\{\"attempts\":[{cakes.join(",")}]}" }

// Saves the text as another tab would. A tab that's asleep doesn't hear of that.
pub fn store(tab: BrowserTab, text: Str?, is_heard: Bool = true) {
  tab.store(:local, "glaze", text, is_heard: is_heard)
}

pub fn stored(tab: BrowserTab) -> Text { tab.stored(:local, "glaze") else "" }

// The damaged text that the page has set aside, if any.
pub fn set_aside(tab: BrowserTab) -> Text? { tab.stored(:local, "glaze.unread") }

pub fn canvas() -> Text { css("main canvas") }

pub fn canvas_scale(tab: BrowserTab) -> F64 { tab.bounding_box(canvas()).width / dome.width }

// Where a tile of the first cake is in the picture.
pub fn position(tile: Tile) -> Point {
  shape = Dome.of(first_cake)
  shape.project(shape.center(tile))
}

// Points of the picture that are on a tile, and clear of its letter.
pub fn spots_of(shape: Dome, tile: Tile) -> List<Point> {
  offsets = [(0.0, -0.36), (0.0, 0.36), (-0.3, -0.2), (0.3, -0.2), (-0.3, 0.2), (0.3, 0.2)]
  offsets.map(((x, y)) => shape.project(shape.center(tile) + Point { x, y }))
}

pub fn color_at(tab: BrowserTab, at: Point) -> colors.Color {
  pixel = tab.color_at(canvas(), at.x, at.y)
  colors.rgb(u8(pixel.r), u8(pixel.g), u8(pixel.b))
}

// Reads the first cake back from the canvas's pixels, with a word for each row. A bare tile is ".",
// one that the preview has tinted is "*", and a glazed one is the number of its pour, from 1.
pub fn picture_now(tab: BrowserTab) -> Text {
  scale = canvas_scale(tab)
  var rows = ""
  for tile in first_cake {
    if tile.column == 0 and tile.row > 0 { rows.add(" ") }
    rows.add(tile_look(tab, tile, scale))
  }

  rows
}

// The same, once the glaze has settled.
pub fn picture(tab: BrowserTab) -> Text {
  tab.set_frame_rate(2)
  wait(4s)
  picture_now(tab)
}

// Letters, arrows and veins cross a tile, so this takes a vote among several points.
fn tile_look(tab: BrowserTab, tile: Tile, scale: F64) -> Text {
  looks = spots_of(Dome.of(first_cake), tile).map(spot => {
    at = spot * scale
    look_of(tab.color_at(canvas(), at.x, at.y))
  })

  looks.max_by(look => looks.count(other => other == look)) else panic("there are spots")
}

fn look_of(color: TestColor) -> Text {
  (r, g, b) = (F64(color.r), F64(color.g), F64(color.b))
  (brightest, dimmest) = (max(r, max(g, b)), min(r, min(g, b)))
  if brightest - dimmest < 36.0 { return "." }
  if dimmest > 0.55 * brightest { return "*" }
  hue = (3.0.sqrt() * (g - b)).atan2(2.0 * r - g - b).to_degrees()
  nearest = [0, 1, 2, 3, 4, 5].min_by(number => {
    ((hue - F64(flavors.of_pour(number).hue) + 180.0).floor_mod(360.0) - 180.0).abs()
  })

  "{(nearest else 0) + 1}"
}

pub fn pour_words(tab: BrowserTab, words: Str) {
  for word in words.words() {
    tab.type("Word", word)
    tab.press("enter")
  }
}

pub fn start_over(tab: BrowserTab) {
  tab.click("Start over")
  tab.click("Scrape it off")
}

// The cake mustn't be bare, or the page wouldn't ask.
pub fn replace_with_best(tab: BrowserTab) {
  tab.click("Show best")
  tab.click("Replace it")
}

// Takes every letter of each hint, and pours its word, until the cake is finished.
pub fn follow_hints(tab: BrowserTab) {
  while tab.count(css(".verdict")) == 0 {
    while tab.is_enabled("Hint") { tab.click("Hint") }
    pour_words(tab, tab.texts(css(".hint b"))[0])
  }
}

// The pours, the par, the best so far if there is one, and the bare tiles.
pub fn score(tab: BrowserTab) -> Text { tab.texts(css(".score dd")).join(" ") }

pub fn pours(tab: BrowserTab) -> Text {
  tab.texts(css("main > .pours li")).join(", ").lower_ascii()
}

pub fn remark(tab: BrowserTab) -> Text { tab.texts(css("#remark")).join("") }

pub fn hint_line(tab: BrowserTab) -> Text { tab.texts(css(".hint")).join("") }

pub fn verdict(tab: BrowserTab) -> Text {
  tab.texts(css(".stars, .verdict h3, .summary")).join(" ")
}

// The verdict's last line.
pub fn said(tab: BrowserTab) -> Text { tab.texts(css(".summary")).join("") }

// The line of the shared text that has the result.
pub fn shared(tab: BrowserTab) -> Text {
  tab.click("Share")
  (tab.copied() else "").lines()[1]
}

pub fn download_picture(tab: BrowserTab) -> TestFile {
  tab.click("Picture")

  // Chromium encodes it in real time, which the test's clock can't skip, so this keeps asking.
  while tab.downloads().is_empty() { tab.hover("Picture") }
  tab.downloads()[0]
}

pub fn open_shelf(tab: BrowserTab) {
  tab.click(css("#cakes"))
  tab.click("My cakes")
  wait(1s)
}

// What My cakes says under each cake.
pub fn shelved(tab: BrowserTab) -> List<Text> {
  open_shelf(tab)
  results = tab.texts(css(".shelf small"))
  tab.press("escape")
  results
}

// My cakes has to be open, and stays open.
pub fn remove_cake(tab: BrowserTab, name: Str) {
  tab.click("Remove {name}")
  tab.click("Remove it")
}

// Stands for a list that's too long to write out in a test.
pub fn fingerprint(lines: [Text]) -> Text { codec.hex(sha256.sha256(lines.join("\n"))[..8]) }

pub fn parse_color(css_color: Str) -> colors.Color {
  colors.parse(css_color) else panic("that isn't a color")
}

// How far apart two colors look, in Oklab. People can just see 0.02, and black is 1 from white.
pub fn difference(a: colors.Color, b: colors.Color) -> F64 {
  (x, y) = (a.to_oklab(), b.to_oklab())
  (x.0 - y.0).hypot((x.1 - y.1).hypot(x.2 - y.2))
}
