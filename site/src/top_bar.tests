import test_tabs { css, open_blank_tab, open_tab, wait }
import ./helpers {
  first_address, open_first_cake, pour_words, pours, saved_cake, saved_text, score, short_game,
  start_over, store, stored,
}

with test_tabs

test "each size has its own cake, and its own pours" {
  tab = open_first_cake()
  pour_words(tab, "stem")
  tab.type("Word", "pl")
  tab.click("Grand")
  expect score(tab) == "0 7 45" and tab.value("Word") == ""
  expect tab.texts(css("h2")) == ["In the kitchen"]
  tab.click("Petite")
  expect score(tab) == "0 3 18"
  tab.back()
  tab.back()
  expect pours(tab) == "stem +7" and tab.texts(css("h2")) == ["In the garden"]
}

test "the menu goes to the next cake, a surprise and today's, in the same size" {
  tab = open_tab("/?tin=petite&cake=41")
  tab.click("No. 41")
  tab.click("Next cake")
  expect tab.address() == "/?tin=petite&cake=42"
  tab.click("No. 42")
  tab.click("Surprise me")
  expect tab.address().size == "/?tin=petite&cake=123456".size
  tab.click(css("#cakes"))
  tab.click("Today's cake")
  expect tab.is_visible("Today") and score(tab) == "0 3 18"
}

// The other tests of the baker run as native code, and these cakes are baked by the page's script.
test "a link gives the same cake in the browser" {
  set_time_limit(120s)
  order = Order { tin: each(Tin.all), number: each(39, 999_999) }
  tab = open_tab("/?tin={order.tin.name}&cake={order.number}")
  shown = tab.texts(css("#rows li")).join(", ")
  expect shown == baker.bake(order).solution.cake.map(tile => tile.capital()).join(", ")
}

test "an address that makes no sense gives today's classic cake" {
  tab = open_tab("/?tin=bucket&cake=0")
  expect tab.is_visible("Today") and score(tab) == "0 5 30"
}

test "pours outlast a reload, and two tabs share them" {
  set_time_limit(120s)
  tab = open_first_cake()
  pour_words(tab, "stem")
  tab.reload()
  other = open_first_cake()
  pour_words(other, "dahlia")
  wait(100ms)
  pour_words(tab, "plant")
  wait(100ms)
  expect pours(tab) == "stem +7, dahlia +7, plant +6" and pours(other) == pours(tab)
}

test "a tab that missed another's pours shows them, and doesn't write over them" {
  tab = open_first_cake()
  pour_words(tab, "stem")
  tab.type("Word", "plant")
  newer = saved_text([saved_cake(:classic, 1, words: "stem dahlia", best: short_game)])
  store(tab, newer, is_heard: false)
  button = each("Pour", "Undo", "Hint", "Start over")
  tab.click(button)
  if button == "Start over" { tab.click("Scrape it off") }
  expect score(tab) == "2 5 5 16" and stored(tab) == newer
  tab.click("Pour")
  expect pours(tab) == "stem +7, dahlia +7, plant +6" and score(tab) == "3 5 5 10"
}

test "Show best doesn't replace glaze that this tab hasn't seen" {
  tab = open_first_cake()
  pour_words(tab, short_game)
  start_over(tab)
  newer = stored(tab).replace(`"words":[]`, `"words":["me"]`)
  store(tab, newer, is_heard: false)
  tab.click("Show best")
  expect pours(tab) == "me +2" and stored(tab) == newer
}

test "saved words that break the rules are dropped" {
  tab = open_tab(first_address)
  store(tab, saved_text([saved_cake(:classic, 1, words: "order stem stm é")]))
  tab.reload()
  expect pours(tab) == "stem +7"
  tab.click("Undo")
  expect score(tab) == "0 5 30"
}

test "the game can be played when nothing can be saved" {
  tab = open_tab(first_address)
  tab.set_storage_full(true)
  pour_words(tab, "stem dahlia")
  expect pours(tab) == "stem +7, dahlia +7"
}

// A test's clock starts on 1 March 2027, which is day 60.
test "midnight doesn't take away the cake that's being played" {
  tab = open_tab("/")
  expect tab.texts(css("h2")) == ["Making music"]
  wait(24h)
  expect tab.texts(css("h2")) == ["Making music"]
  tab.click("No. 60")
  tab.click("Today's cake")
  expect tab.address() == "/?tin=classic&cake=61" and tab.texts(css("h2")) == ["In the garden"]
}

test "a tab that's left open overnight stops calling its cake today's, and Back returns to it" {
  tab = open_tab("/")
  tab.hide()
  wait(24h)
  tab.show()
  expect tab.texts(css("#cakes, h2")) == ["No. 60", "Making music"]
  tab.click("No. 60")
  tab.click("Today's cake")
  expect tab.texts(css("#cakes, h2")) == ["Today", "In the garden"]
  tab.back()
  expect tab.texts(css("#cakes, h2")) == ["No. 60", "Making music"]
}

// The clock starts at 09:00 UTC, when it's still the day before in Honolulu.
test "the day's cake follows the player's own calendar" {
  tab = open_blank_tab()
  tab.set_time_zone("Pacific/Honolulu")
  tab.visit("/")
  tab.click("Petite")
  expect tab.address() == "/?tin=petite&cake=59"
}

test "the help keeps the keys from the word, and leaves it as it was" {
  tab = open_tab(first_address)
  tab.type("Word", "st")
  tab.click("How to play")
  expect tab.is_visible("JAM splits in two, and covers five tiles.")
  tab.press("e")
  tab.click("Back to the cake")
  expect tab.count(css("dialog.help")) == 0 and tab.value("Word") == "st"
}

test "the help explains the fewest, the medal and the hints, and opens at its top" {
  tab = open_first_cake()
  tab.resize(800, 360)
  tab.click("How to play")
  expect tab.bounding_box(css(".help h2")).y > 0.0
  for words in ["the smallest number of pours", "to earn a medal", "rings the tiles"] {
    expect tab.has_text(css("dialog.help"), words)
  }
}

test "the page fits a small phone" {
  tab = open_tab("/?tin=grand&cake=123456")
  tab.resize(340, 700)
  expect not tab.overflows_horizontally(css("html"))
  button = tab.bounding_box("Pour")
  expect button.x + button.width <= 340.0 and button.y + button.height <= 700.0
}

test "the sound can be turned off, and stays off" {
  tab = open_first_cake()
  tab.click("No. 1")
  expect tab.attribute("Sound", "aria-checked") == "true"
  tab.click("Sound")
  tab.reload()
  tab.click("No. 1")
  expect tab.attribute("Sound", "aria-checked") == "false"
}
