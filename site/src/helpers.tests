// Helpers for the page's tests.
import test_tabs { BrowserTab, TestColor, css }
import ./picture/dome { Dome }
import ./picture/point { Point }
import ./tiles { Tile }

// The classic cake number 1. The baker pours stem, dahlia, plant, border and lily on it.
//
//      S T E M
//     M E M A D
//    P L A H L I
//   B T N T I A L
//  O R D E R L Y Y
pub const first_cake = tiles.from_rows(["stem", "memad", "plahli", "btntial", "orderlyy"])

pub fn canvas() -> Text { css("main canvas") }

// Where a point of the first cake's sheet is on the canvas, in the screen's pixels.
pub fn on_canvas(tab: BrowserTab, at: Point) -> Point {
  Dome.of(first_cake).project(at) * (tab.bounding_box(canvas()).width / dome.width)
}

// The color of a tile, just under its letter.
pub fn tile_color(tab: BrowserTab, tile: Tile) -> TestColor {
  at = on_canvas(tab, Dome.of(first_cake).center(tile) + Point { y: 0.36 })
  tab.color_at(canvas(), at.x, at.y)
}

// Sugar is nearly white, even in the shade.
pub fn is_sugar(color: TestColor) -> Bool {
  color.b > 150 and max(color.r, color.g) - color.b < 32 and color.r >= color.b
}

pub fn pour_words(tab: BrowserTab, words: Str) {
  for word in words.words() {
    tab.type("Word", word)
    tab.press("enter")
  }
}

// The pours, the par and the bare tiles.
pub fn score(tab: BrowserTab) -> Text { tab.texts(css(".score dd")).join(" ") }

pub fn pours(tab: BrowserTab) -> Text { tab.texts(css("main .pours li")).join(", ").lower_ascii() }

pub fn remark(tab: BrowserTab) -> Text { tab.texts(css("#remark")).join("") }
