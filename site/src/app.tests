import test_tabs { open_tab, wait }
import ./helpers {
  canvas, canvas_scale, first_address, first_cake, open_cake, open_first_cake, picture, picture_now,
  position, pour_words, saved_cake, saved_text, short_game, store,
}

with test_tabs

test "the preview tints exactly the tiles that the pour then covers" {
  set_time_limit(120s)
  tab = open_tab(first_address)
  tab.type("Word", "stem")
  expect picture(tab) == "**** ***.. ...... ....... ........"
  tab.click("Pour")
  expect picture(tab) == "1111 111.. ...... ....... ........"
}

test "the preview leaves out the glazed tiles that a pour crosses" {
  set_time_limit(120s)
  tab = open_tab(first_address)
  pour_words(tab, "stem")
  tab.type("Word", "meal")
  expect picture(tab) == "1111 111*. .**.*. ....... ........"
  tab.click("Pour")
  expect picture(tab) == "1111 1112. .22.2. ....... ........"
}

test "a word that wouldn't count tints nothing" {
  set_time_limit(120s)
  tab = open_tab(first_address)
  for word in ["ste", "stew"] {
    tab.type("Word", word)
    expect picture(tab) == ".... ..... ...... ....... ........"
  }
}

test "each tile keeps the color of the pour that covered it" {
  set_time_limit(120s)
  tab = open_tab(first_address)
  pour_words(tab, short_game)
  expect picture(tab) == "1111 11122 333222 4333225 44444555"
}

test "a pour runs down the cake, and Undo can interrupt it" {
  set_time_limit(120s)
  tab = open_tab(first_address)
  pour_words(tab, "stem plant")
  wait(450ms)
  expect picture_now(tab) == "1111 111.. 22.... ....... ........"
  tab.click("Undo")
  tab.type("Word", "")
  expect picture_now(tab) == "1111 111.. ...... ....... ........"
}

test "a running pour settles when another tab saves, and goes on through a hint" {
  set_time_limit(120s)
  tab = open_tab(first_address)
  pour_words(tab, "stem plant")
  tab.click("Hint")
  wait(450ms)

  // The hint's rings, in the second row and the last, would be read as glaze.
  expect picture_now(tab).contains(" 22.... ....... ")
  store(tab, saved_text([saved_cake(:classic, 1, words: "stem plant")]))
  wait(20ms)
  expect picture_now(tab) == "1111 111.. 222... .222... ........"
}

test "with reduced motion, a pour lands at once" {
  set_time_limit(120s)
  tab = open_tab(first_address)
  tab.set_reduced_motion(true)
  pour_words(tab, "stem")
  expect picture_now(tab) == "1111 111.. ...... ....... ........"
}

test "the page survives random clicks and keys" {
  set_time_limit(120s)
  tab = open_first_cake()
  pour_words(tab, "stem dahlia")
  tab.run_random_steps(40)
}

// In any typeface, an I or a T has ink at its very middle, and an O or a D has none.
test "the tiles show their own letters" {
  tab = open_cake(:classic, 1, window: (1280, 800))
  scale = canvas_scale(tab)
  for tile in first_cake.filter(it => it.letter is 'i' | 't' | 'o' | 'd') {
    at = position(tile) * scale
    expect (tab.color_at(canvas(), at.x, at.y).r < 150) == (tile.letter is 'i' | 't')
  }
}

// A new canvas is 300 pixels wide too, so here it already has the right width, but not the height.
test "a cake that's 300 pixels wide is drawn whole" {
  set_time_limit(120s)
  tab = open_cake(:classic, 1, window: (273, 700))
  expect tab.bounding_box(canvas()).width.round() == 300.0
  pour_words(tab, "stem dahlia plant")
  expect picture(tab) == "1111 11122 333222 .33322. ........"
}
