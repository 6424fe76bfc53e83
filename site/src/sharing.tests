// Share, and Picture down to its pixels.
import test_tabs
import ./flavors
import ./helpers {
  canvas_scale, color_at, difference, download_picture, first_address, first_cake, long_game,
  longest_game, open_cake, open_first_cake, parse_color, pour_words, score, shared, short_game,
  spots_of,
}
import ./picture/dome { Dome }
import ./picture/point { Point }
import ./png { Picture }

with test_tabs

test "Share copies the marbling and a link, and none of the words" {
  tab = open_first_cake()
  tab.click("Hint")
  pour_words(tab, short_game)
  tab.click("Share")
  expect tab.is_visible("Your result is copied, with a link to this cake.")
  lines = (tab.copied() else "").lines()
  expect lines[..7] == [
    "Pour a Word of Glaze: Classic No. 1",
    "★★★ 5 pours and 1 hint, par 5",
    "🔴🔴🔴🔴",
    "🔴🔴🔴🟠🟠",
    "🟢🟢🟢🟠🟠🟠",
    "🟣🟢🟢🟢🟠🟠🟩",
    "🟣🟣🟣🟣🟣🟩🟩🟩",
  ]
  expect lines.size == 8 and lines[7].starts_with("http") and lines[7].ends_with(first_address)
}

test "the shared emoji repeat after twelve pours" {
  set_time_limit(120s)
  tab = open_cake(:grand, 144)
  pour_words(tab, longest_game)
  expect shared(tab) == "★☆☆ 44 pours, par 7"
  expect (tab.copied() else "").lines()[2..8] == [
    "🔴🔴🟠🟦🔵",
    "🟣🟣🟥🟢🟥🟧",
    "🟧🔵🟩🟧🟤🟦🟨",
    "🟥🔵🟢🟪🟤🟩🟪🔴",
    "🔵🟢🟠🔴🟨🟦🔴🟣🟠",
    "🟠🟩🟣🟥🟧🟪🟨🟩🟤🟢",
  ]
}

type RefusingOutbox {}

RefusingOutbox is Outbox {
  fn copy_text(self, _text: Str) -> Outbox.copy_text { :refused }
  fn save_postcard(
    self,
    _file_name: Str,
    _title: Str,
    _cake: [Tile],
    _words: [Text],
  ) -> Outbox.save_postcard {
    :refused
  }
}

test "a failed copy or picture says so" with Outbox = RefusingOutbox {} {
  tab = open_first_cake()
  pour_words(tab, short_game)
  tab.click("Share")
  expect tab.is_visible("This browser wouldn't copy your result.")
  expect not tab.is_visible("Your result is copied, with a link to this cake.")
  tab.click("Picture")
  expect tab.is_visible("This browser couldn't make the picture.")
  expect tab.is_enabled("Share") and tab.is_enabled("Picture") and score(tab) == "5 5 5 0"
}

test "Picture downloads a PNG" {
  set_time_limit(120s)
  tab = open_first_cake()
  pour_words(tab, short_game)
  file = download_picture(tab)
  expect file.name == "glaze-classic-1.png" and file.body[1..4] == "PNG".bytes
  expect file.body.be32(16) == 1350
  expect not tab.is_visible("This browser couldn't make the picture.")
}

// Where some writing is in the picture, in pixels.
data Ink { left: Int, right: Int }

fn Ink.width(self) -> Int { @right - @left }
fn Ink.middle(self) -> Int { (@left + @right) / 2 }

// Looks along a line of writing for a color.
fn ink_of(picture: Picture, color: Str, y: Int) -> Ink? {
  wanted = parse_color(color)
  xs = List.filled_by(picture.width, x => x).filter(x => {
    List.filled_by(9, i => y - 2 * i).any(row => picture.color_at(x, row) == wanted)
  })

  Ink { left: try xs.first(), right: try xs.last() }
}

// The words are under the title, four to a line.
fn ink_of_word(picture: Picture, number: Size) -> Ink? {
  ink_of(picture, flavors.of_pour(number).lighter(14).css(), 1354 + 66 * (number / 4))
}

test "the picture has the cake as it's shown, a title, and each word in its color" {
  set_time_limit(120s)
  tab = open_cake(:classic, 1, window: (1280, 800))
  pour_words(tab, long_game)
  picture = png.read(download_picture(tab).body)
  scale = canvas_scale(tab)
  for tile in first_cake {
    // The two are drawn at different sizes, so a spot on the edge of a vein may differ.
    matches = spots_of(Dome.of(first_cake), tile).count(spot => {
      at = (spot + Point { x: 50.0, y: 40.0 }) * 1.5
      saved = picture.color_at(at.x.to_int_clamped(0, 1349), at.y.to_int_clamped(0, 1349))
      difference(saved, color_at(tab, spot * scale)) < 0.05
    })

    expect matches >= 4
  }

  expect picture.color_at(0, 0).alpha() == 255
  title = ink_of(picture, "#fff4e4", 1273) else panic("there's no title")
  expect title.width() > 600 and (title.middle() - 675).abs() < 10

  words = List.filled_by(6, number => ink_of_word(picture, number) else panic("a word is missing"))
  for number, middle in [225, 525, 825, 1125, 525, 825] {
    expect (words[number].middle() - middle).abs() < 10
  }

  // No test can read the letters, but ME is narrower than STEM, and that than DAHLIA and BORDER.
  expect words[0].width() < words[1].width() < min(words[2].width(), words[4].width())
}

test "the picture grows to hold every word of the longest game" {
  set_time_limit(120s)
  tab = open_cake(:grand, 144, window: (1280, 800))
  pour_words(tab, longest_game)
  picture = png.read(download_picture(tab).body)
  for number in 0..44 { expect ink_of_word(picture, number) is not none }
}

table hue_of(emoji: Str) -> Int {
  "🔴" or "🟥" => 0
  "🟤"         => 20
  "🟠" or "🟧" => 30
  "🟨"         => 50
  "🟢" or "🟩" => 120
  "🔵" or "🟦" => 210
  "🟣" or "🟪" => 280
  else         => panic("that isn't a colored circle or square")
}

// Emoji come in only six hues, and brown, so near means under a sixth of the way round.
test "each of the first twelve pours has its own emoji, which is near its color" {
  expect Set.of(swatches).size == 12
  for number, emoji in swatches {
    apart = ((hue_of(emoji) - flavors.of_pour(number).hue + 180).floor_mod(360) - 180).abs()
    expect (emoji, apart < 60) == (emoji, true)
  }
}
