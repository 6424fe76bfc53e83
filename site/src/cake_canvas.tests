// Plays whole games, and reads every tile back from the canvas at each pour.
import colors
import test_tabs { BrowserTab, css, wait }
import ./baker { Order, Tin }
import ./flavors
import ./game { Game }
import ./helpers {
  canvas, canvas_scale, color_at, difference, longest_game, open_cake, open_first_cake, parse_color,
  pour_words, spots_of, words_of,
}
import ./picture/dome { Dome }
import ./picture/point { Point }
import ./picture/sugar
import ./tiles { Tile }

with test_tabs

type Look = bare | marked | glazed(Int)

// A point of the canvas, and its color on the bare cake.
data Spot { at: Point, bare: colors.Color }

const green_of_shade = 22.0

// Returns the spots of each tile. The cake has to be bare.
fn survey(tab: BrowserTab, cake: [Tile]) -> List<List<Spot>> {
  (shape, scale) = (Dome.of(cake), canvas_scale(tab))
  cake.map(tile => {
    spots_of(shape, tile).map(at => Spot { at: at * scale, bare: color_at(tab, at * scale) })
  })
}

// How a color comes out at this spot, under some white gloss, and the shade that the sugar had.
fn Spot.lit(self, color: colors.Color, gloss: F64) -> colors.Color {
  sugar_color = parse_color(sugar.bare_color)
  light = (F64(@bare.green()) - green_of_shade) / (F64(sugar_color.green()) - green_of_shade)
  channels = [
    (color.red(), sugar_color.red(), @bare.red()),
    (color.green(), sugar_color.green(), @bare.green()),
    (color.blue(), sugar_color.blue(), @bare.blue()),
  ].map(((own, of_sugar, seen)) => {
    glossy = F64(own) + (255.0 - F64(own)) * gloss
    u8((F64(seen) + (glossy - F64(of_sugar)) * light).to_int_clamped(0, 255))
  })

  colors.rgb(channels[0], channels[1], channels[2])
}

// The nearest of the colors that could be here after this many pours.
fn Spot.look(self, seen: colors.Color, pours: Size) -> Look {
  var choices: List<(Look, colors.Color)> = [
    (:bare, @bare),
    (:marked, parse_color(flavors.of_pour(pours).pale().css())),
  ]
  for number in 0..=pours {
    glaze = parse_color(flavors.of_pour(number).css())
    for gloss in [0.0, 0.1, 0.2] { choices.push((:glazed(number), @lit(glaze, gloss))) }
  }

  (choices.min_by(((_, color)) => difference(color, seen)) else panic("there are choices")).0
}

// Returns the tiles that look wrong. Most of a tile's spots have to agree, but later pours leave
// trails and veins over older glaze, so only the newest pour's own color has to win the vote.
fn wrong_tiles(tab: BrowserTab, spots: [List<Spot>], played: Game, marked: [Tile]) -> List<Tile> {
  var wrong = List<Tile>()
  for i, tile in played.cake {
    looks = spots[i].map(spot => spot.look(color_at(tab, spot.at), played.pours.size))
    winner = looks.max_by(look => looks.count(other => other == look))
    is_right = match played.pours.find_where(pour => pour.fresh.has(tile)) {
      none => winner == if marked.has(tile) { Look.marked } else { :bare }
      some(number) if number == played.pours.size - 1 => winner == Look.glazed(number)
      some(number) => looks.has(:glazed(number)) and winner is some(:glazed(_))
    }

    if not is_right { wrong.push(tile) }
  }

  wrong
}

fn play_and_read_back(order: Order, words: [Text]) {
  tab = open_cake(order.tin, order.number, window: (1280, 800))
  var played = Game(baker.bake(order).cake())
  spots = survey(tab, played.cake)
  for word in words {
    tab.type("Word", word)
    expect wrong_tiles(tab, spots, played, played.preview(word).fresh) == []
    tab.press("enter")
    expect played.pour(word)
  }

  expect played.is_finished() and wrong_tiles(tab, spots, played, []) == []
}

test "the canvas shows each preview and each pour, in every size" {
  set_time_limit(120s)
  order = Order { tin: each(Tin.all), number: 2 }
  play_and_read_back(order, baker.bake(order).solution.words())
}

test "the canvas shows all 44 colors of the longest game" {
  set_time_limit(300s)
  words = words_of(longest_game)
  expect words.size == 44
  play_and_read_back(Order { tin: :grand, number: 144 }, words)
}

// Whether the glaze on top and the foot of the stand are in their places, with nothing round them.
fn is_drawn_whole(tab: BrowserTab, target: Str) -> Bool {
  scale = tab.bounding_box(target).width / dome.width
  is_painted = [(400.0, 130.0), (400.0, 710.0), (400.0, 40.0), (150.0, 710.0)].map(((x, y)) => {
    tab.color_at(target, x * scale, y * scale).a > 128
  })

  is_painted == [true, true, false, false]
}

// The stage's canvas is resized each time, and those in the dialogs are new.
test "every cake is drawn whole, on a phone of any width and sharpness" {
  set_time_limit(240s)
  ratio = each(1.0, 2.0, 3.0)
  tab = open_first_cake()
  pour_words(tab, "stem")
  for width in 312..=432 by 6 {
    tab.resize(width, 800, pixel_ratio: ratio)
    tab.click("No. 1")
    tab.click("My cakes")
    wait(100ms)
    expect is_drawn_whole(tab, canvas()) and is_drawn_whole(tab, css(".shelf canvas"))
    tab.press("escape")
    tab.click("How to play")
    wait(100ms)
    expect is_drawn_whole(tab, css(".help canvas"))
    tab.press("escape")
  }
}

// The width and height in the canvas's own pixels, of each one that matches.
fn pixels(tab: BrowserTab, targets: [Text]) -> Text {
  wait(100ms)
  targets
    .map(it => "{tab.attribute(it, "width") else ""}x{tab.attribute(it, "height") else ""}")
    .join(" ")
}

test "the cake gets sharper when only the pixel ratio changes" {
  tab = open_first_cake()
  tab.resize(1280, 800)
  expect pixels(tab, [canvas()]) == "748x711"
  tab.resize(1280, 800, pixel_ratio: 2.0)
  expect pixels(tab, [canvas()]) == "1496x1421" and is_drawn_whole(tab, canvas())
}

fn open_dialog(tab: BrowserTab, name: Str) {
  if name == "My cakes" { tab.click("No. 1") }
  tab.click(name)
}

test "after any changes of size and sharpness, every canvas has the pixels that a reload gives" {
  set_time_limit(240s)
  dialog = each("How to play", "My cakes")
  canvases: List<Text> = [canvas(), css("dialog canvas")]
  (tab, fresh) = (open_first_cake(), open_first_cake())
  pour_words(tab, "stem")
  open_dialog(tab, dialog)
  for (width, ratio) in [
    (1280, 2.0), (1280, 1.1), (1280, 3.0), (390, 3.0), (390, 0.75), (390, 1.0),
  ] {
    for either in [tab, fresh] { either.resize(width, 800, pixel_ratio: ratio) }
    fresh.reload()
    open_dialog(fresh, dialog)
    expect (width, ratio, pixels(tab, canvases)) == (width, ratio, pixels(fresh, canvases))
  }
}
