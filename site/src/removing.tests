// Removes cakes from My cakes.
import test_tabs { BoundingBox, BrowserTab, css, wait }
import ./helpers {
  hint_line, long_game, open_cake, open_first_cake, open_shelf, par_game_on_34, pour_words,
  recipe_link, remove_cake, saved_cake, saved_text, score, shelved, short_game, start_over, store,
  stored, verdict,
}

with test_tabs

const finished = "Classic No. 34: ★★★ 5 pours"
const eighth = "Classic No. 8: 24 tiles to go"
const first = "Classic No. 1: 23 tiles to go"

// Leaves Classic 34 in play, with My cakes open.
fn three_cakes() -> BrowserTab {
  tab = open_first_cake()
  pour_words(tab, "stem")
  tab.visit("/?tin=classic&cake=8")
  pour_words(tab, "pier")
  tab.visit("/?tin=classic&cake=34")
  pour_words(tab, par_game_on_34)
  open_shelf(tab)
  tab
}

// What My cakes has, while it's open.
fn listed(tab: BrowserTab) -> List<Text> {
  (names, results) = (tab.texts(css(".shelf b")), tab.texts(css(".shelf small")))
  List.filled_by(names.size, i => "{names[i]}: {results[i]}")
}

fn has_focus_in_shelf(tab: BrowserTab) -> Bool { tab.count(css(".shelf:focus-within")) == 1 }

test "Cancel and Escape change nothing, and leave My cakes open" {
  set_time_limit(120s)
  tab = three_cakes()
  saved = stored(tab)
  for is_escape in [false, true] {
    tab.click("Remove Classic No. 8")
    expect tab.is_visible("Remove Classic No. 8 from My cakes?")
    if is_escape { tab.press("escape") } else { tab.click("Cancel") }
    expect not tab.is_visible("Remove it") and tab.is_focused("Remove Classic No. 8")
    expect listed(tab) == [finished, eighth, first] and tab.address().ends_with("cake=34")
    expect stored(tab) == saved
  }
}

test "a removed cake stays off the list and bare, until a pour puts it at the front" {
  set_time_limit(120s)
  tab = three_cakes()
  remove_cake(tab, "Classic No. 8")
  expect listed(tab) == [finished, first] and has_focus_in_shelf(tab)
  expect score(tab) == "5 5 5 0" and tab.address().ends_with("cake=34")
  tab.reload()
  open_shelf(tab)
  expect listed(tab) == [finished, first]
  tab.visit("/?tin=classic&cake=8")
  expect score(tab) == "0 5 30"
  pour_words(tab, "pier")
  open_shelf(tab)
  expect listed(tab) == [eighth, finished, first]
}

test "removing the cake in play makes it ready for another try" {
  set_time_limit(120s)
  tab = three_cakes()
  remove_cake(tab, "Classic No. 34")
  expect listed(tab) == [eighth, first] and has_focus_in_shelf(tab)
  tab.click("Close")
  expect verdict(tab) == "" and tab.value("Word") == "" and score(tab) == "0 5 30"
  expect not tab.is_visible("Show best") and tab.is_disabled("Undo")
}

test "the last cake leaves the empty message, and a longer finish then becomes its best" {
  set_time_limit(120s)
  tab = open_first_cake()
  pour_words(tab, long_game)
  open_shelf(tab)
  remove_cake(tab, "Classic No. 1")
  expect tab.is_visible("Pour a word on any cake, and it will be kept here.")
  expect listed(tab).is_empty() and has_focus_in_shelf(tab)
  tab.click("Close")
  pour_words(tab, "me stem mad dahlia plant border lily")
  expect score(tab) == "7 5 7 0" and shelved(tab) == ["★★☆ 7 pours"]
}

test "removing the cake in play empties its field, and another tab follows" {
  set_time_limit(120s)
  tab = open_first_cake()
  pour_words(tab, "stem")
  tab.type("Word", "dah")
  other = open_first_cake()
  expect score(other) == "1 5 23"
  open_shelf(tab)
  remove_cake(tab, "Classic No. 1")
  tab.click("Close")
  wait(100ms)
  expect tab.value("Word") == "" and score(tab) == "0 5 30" and score(other) == "0 5 30"
}

test "removing another cake leaves the word that's being typed" {
  set_time_limit(120s)
  tab = open_first_cake()
  pour_words(tab, "stem")
  tab.click("Petite")
  tab.type("Word", "wha")
  open_shelf(tab)
  remove_cake(tab, "Classic No. 1")
  expect listed(tab).is_empty()
  tab.click("Close")
  expect tab.value("Word") == "wha"
}

test "the next cake behind Show more moves up" {
  set_time_limit(120s)
  words = "whale grape sonata aster panda comet stove castle kimono bread seal pear sonata"
  tab = open_cake(:petite, 1)
  for i, word in words.words().list() {
    tab.visit("/?tin=petite&cake={i + 1}")
    pour_words(tab, word)
  }

  open_shelf(tab)
  before = [13, 12, 11, 10, 9, 8, 7, 6, 5, 4, 3, 2].map(number => "Petite No. {number}")
  expect tab.texts(css(".shelf b")) == before and tab.is_visible("Show more")
  remove_cake(tab, "Petite No. 7")
  after = [13, 12, 11, 10, 9, 8, 6, 5, 4, 3, 2, 1].map(number => "Petite No. {number}")
  expect tab.texts(css(".shelf b")) == after and not tab.is_visible("Show more")
}

test "a cake with a medal has no Remove" {
  set_time_limit(120s)
  tab = open_first_cake()
  pour_words(tab, short_game)
  tab.click("Petite")
  pour_words(tab, "whale")
  open_shelf(tab)
  expect tab.texts(css(".shelf li > :last-child")) == ["Remove", "Kept for its medal"]
  expect tab.is_visible("Remove Petite No. 1") and not tab.is_visible("Remove Classic No. 1")
}

test "removing a cake forgets no help, so it's no way to a medal" {
  set_time_limit(120s)
  (is_hinted, help) = each((true, " and 1 hint"), (false, ", after seeing the recipe"))
  tab = open_first_cake()
  if is_hinted { tab.click("Hint") }
  pour_words(tab, long_game)
  if not is_hinted { tab.click(recipe_link) }
  open_shelf(tab)
  remove_cake(tab, "Classic No. 1")
  tab.reload()
  expect hint_line(tab).starts_with("Try S___.") == is_hinted
  pour_words(tab, short_game)
  expect verdict(tab) == "★★★ Perfectly glazed! It took 5 pours{help}. No one can do it in fewer."
}

// A finger that misses by a little shouldn't land on anything else.
fn with_margin(box: BoundingBox) -> BoundingBox {
  BoundingBox { x: box.x - 7.0, y: box.y - 7.0, width: box.width + 14.0, height: box.height + 14.0 }
}

test "on a phone, each Remove is as large as a fingertip, clear of the links, and can be pressed" {
  set_time_limit(120s)
  (width, height) = each((390, 800), (800, 360))
  tab = three_cakes()
  tab.resize(width, height)
  wait(1s)
  (links, buttons) =
    (tab.bounding_boxes(css(".shelf a")), tab.bounding_boxes(css(".shelf li button")))
  expect links.size == 3 and buttons.size == 3
  for button in buttons {
    expect button.width >= 44.0 and button.height >= 44.0
    expect not links.any(link => link.overlaps(with_margin(button)))
  }

  expect not tab.overflows_horizontally(css("html"))
    and not tab.overflows_horizontally(css(".shelf"))
  for number in [1, 8, 34] { remove_cake(tab, "Classic No. {number}") }
  expect listed(tab).is_empty() and has_focus_in_shelf(tab)
}

test "pressing Enter twice on Remove isn't a yes" {
  set_time_limit(120s)
  tab = three_cakes()
  tab.press_in("Remove Classic No. 8", "enter")
  expect tab.is_focused("Cancel")
  tab.press("enter")
  expect listed(tab) == [finished, eighth, first]
}

test "a double click on Remove isn't a yes, even where the answer appears under it" {
  set_time_limit(120s)
  tab = three_cakes()
  tab.resize(390, 512)
  wait(1s)
  pressed = tab.bounding_box("Remove Classic No. 8")
  (x, y) = (pressed.x + pressed.width / 2.0, pressed.y + pressed.height / 2.0)
  tab.double_click("Remove Classic No. 8")
  wait(1s)
  expect tab.bounding_box("Remove it").overlaps(BoundingBox { x, y, width: 1.0, height: 1.0 })
  tab.click("Cancel")
  expect listed(tab) == [finished, eighth, first]
}

test "a tab that has missed pours on a cake only shows them, and can then remove it" {
  set_time_limit(120s)
  (missed, result) = each(
    (saved_cake(:classic, 1, words: "stem dahlia"), "16 tiles to go"),
    (saved_cake(:classic, 1, words: "stem", best: long_game), "★★☆ 6 pours"),
  )

  tab = open_first_cake()
  pour_words(tab, "stem")
  open_shelf(tab)
  store(tab, saved_text([missed]), is_heard: false)
  remove_cake(tab, "Classic No. 1")
  expect listed(tab) == ["Classic No. 1: {result}"] and has_focus_in_shelf(tab)
  remove_cake(tab, "Classic No. 1")
  expect listed(tab).is_empty()
}

test "a removal keeps the pours that its tab has missed on other cakes" {
  set_time_limit(120s)
  tab = three_cakes()
  saved = stored(tab).replace(`["stem"]`, `["stem","dahlia"]`)
  store(tab, saved, is_heard: false)
  remove_cake(tab, "Classic No. 8")
  tab.reload()
  open_shelf(tab)
  expect listed(tab) == [finished, "Classic No. 1: 16 tiles to go"]
}

test "if another tab removes the cake while this one asks, no other cake goes in its place" {
  set_time_limit(120s)
  (tab, other) = (three_cakes(), open_first_cake())
  tab.click("Remove Classic No. 8")
  open_shelf(other)
  remove_cake(other, "Classic No. 8")
  wait(100ms)
  tab.click(each("Remove it", "Cancel"))
  wait(100ms)
  expect listed(tab) == [finished, first] and listed(other) == [finished, first]
  expect has_focus_in_shelf(tab)
}

test "a medal that another tab earns while this one asks is kept" {
  set_time_limit(120s)
  (tab, other) = (open_first_cake(), open_first_cake())
  pour_words(tab, "stem")
  tab.type("Word", "dah")
  open_shelf(tab)
  tab.click("Remove Classic No. 1")
  pour_words(other, "dahlia plant border lily")
  start_over(other)
  wait(100ms)
  tab.click(each("Remove it", "Cancel"))
  expect listed(tab) == ["Classic No. 1: ★★★🥇 5 pours"] and has_focus_in_shelf(tab)
  tab.click("Close")
  expect tab.value("Word") == "dah"
}
