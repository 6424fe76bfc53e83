import test_tabs { BrowserTab, css, wait }
import ./helpers {
  canvas_scale, color_at, difference, first_cake, follow_hints, hint_line, open_first_cake,
  parse_color, picture, pour_words, pours, saved_cake, saved_text, start_over, store,
}
import ./picture/dome { Dome }
import ./picture/hinted
import ./picture/shapes

with test_tabs

// The rows and tiles, counted from 1, that have a ring in the canvas's pixels.
fn ringed(tab: BrowserTab) -> List<(Int, Int)> {
  wait(100ms)
  (shape, scale) = (Dome.of(first_cake), canvas_scale(tab))
  rings = first_cake.filter(tile => {
    spots = shapes.circle(shape.center(tile), hinted.ring_radius).chunks(10).map(arc => arc[0])
    spots.count(spot => {
      difference(color_at(tab, shape.project(spot) * scale), parse_color(hinted.ring_color)) < 0.05
    }) >= 3
  })

  rings.map(tile => (Int(tile.row) + 1, Int(tile.column) + 1))
}

test "a hint says how many Undos bring the fewest back" {
  set_time_limit(120s)
  (words, undos) = each(("me stem", "2 pours"), ("stem mad", "1 pour"))
  tab = open_first_cake()
  pour_words(tab, words)
  expect hint_line(tab) == "" and ringed(tab) == []
  tab.click("Hint")
  expect ringed(tab) == [(2, 5)]
  expect hint_line(tab)
    == "Try D_____. From here it can be done in 6 pours in all. Undo {undos} to do it in 5."
}

test "hints lead to the shortest finish, with words that aren't the baker's" {
  set_time_limit(120s)
  tab = open_first_cake()
  pour_words(tab, "template")
  tab.click("Hint")
  expect hint_line(tab) == "Try D_____. From here it can be done in 5 pours in all."
  follow_hints(tab)
  expect pours(tab) == "template +11, dahlia +8, border +4, lily +4, sealant +3"
  expect hint_line(tab) == "" and tab.is_disabled("Hint")
}

test "the rings tint no tile, and show along with the preview" {
  set_time_limit(120s)
  tab = open_first_cake()
  pour_words(tab, "template")
  tab.click("Hint")
  expect ringed(tab) == [(2, 5), (5, 3)] and not picture(tab).contains("*")
  expect tab.texts(css("#rows li"))[4] == "O, R, D hinted, E glazed, R, L, Y, Y"
  tab.type("Word", "dahlia")
  expect ringed(tab) == [(2, 5), (5, 3)]
  expect tab.texts(css("#rows li"))[4] == "O, R, D marked hinted, E glazed, R, L, Y, Y"
  tab.press("enter")
  expect ringed(tab) == [] and not tab.has_text(css("#rows"), "hinted")
}

test "a glazed tile is ringed too" {
  set_time_limit(120s)
  tab = open_first_cake()
  pour_words(tab, "stem dahlia plant border")
  tab.click("Hint")
  expect tab.texts(css("#rows li"))[2].starts_with("P glazed, L glazed hinted, A glazed, ")
  expect ringed(tab) == [(3, 2), (3, 5), (4, 7), (5, 6)]
}

test "letters that were given stay given, and their word comes first" {
  tab = open_first_cake()
  pour_words(tab, "template dahlia border lily")
  for _ in 0..2 { tab.click("Hint") }
  start_over(tab)
  line = "Try SE_____. From here it can be done in 5 pours in all."
  expect hint_line(tab) == line
  tab.reload()
  expect hint_line(tab) == line
}

test "saved letters show only while their word begins a shortest finish" {
  tab = open_first_cake()
  store(tab, saved_text([saved_cake(:classic, 1, words: "template", more: `"hints":{"stem":2}`)]))
  expect pours(tab) == "template +11" and hint_line(tab) == ""
  tab.click("Undo")
  expect hint_line(tab) == "Try ST__. From here it can be done in 5 pours in all."
}
