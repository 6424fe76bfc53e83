// Plays on while the browser's storage is full, and after there's room again.
import test_tabs { BrowserTab, css, open_tab, wait }
import ./helpers {
  first_address, not_saved, open_cake, open_first_cake, open_shelf, pour_words, pours, recipe_link,
  remove_cake, saved_cake, saved_text, score, set_aside, shelved, short_game, start_over, store,
  verdict,
}

with test_tabs

// Classic 1 has STEM, which is saved, and DAHLIA, which isn't. The storage is still full.
fn with_unsaved_pour() -> BrowserTab {
  tab = open_first_cake()
  pour_words(tab, "stem")
  tab.set_storage_full(true)
  pour_words(tab, "dahlia")
  expect tab.is_visible(not_saved)
  tab.click("Dismiss")
  wait(1s)
  expect not tab.is_visible(not_saved)
  tab
}

test "the game can be played when nothing can be saved" {
  tab = open_tab(first_address)
  tab.set_storage_full(true)
  pour_words(tab, "stem dahlia")
  expect pours(tab) == "stem +7, dahlia +7"
}

test "once there's room, a tab saves its work, and keeps what another has saved" {
  set_time_limit(120s)
  tab = with_unsaved_pour()
  tab.set_storage_full(false)
  pour_words(open_cake(:classic, 8), "pier")
  pour_words(tab, "plant border lily")
  expect not tab.is_visible(not_saved)
  tab.reload()
  expect shelved(tab) == ["★★★🥇 5 pours", "24 tiles to go"]
}

test "each failed save warns, and where two tabs changed one cake, the saved pours stand" {
  set_time_limit(120s)
  tab = with_unsaved_pour()
  pour_words(tab, "plant")
  expect tab.is_visible(not_saved)
  tab.set_storage_full(false)
  other = open_first_cake()
  expect pours(other) == "stem +7"
  pour_words(other, "mad")
  wait(100ms)
  expect pours(tab) == "stem +7, mad +3" and score(tab) == "2 5 20"
  pour_words(tab, "dahlia")
  tab.reload()
  expect pours(tab) == "stem +7, mad +3, dahlia +5" and score(tab) == "3 5 15"
}

test "a move or a removal that only shows missed pours still saves this tab's medal" {
  set_time_limit(120s)
  tab = with_unsaved_pour()
  pour_words(tab, "plant border lily")
  start_over(tab)
  tab.click("Petite")
  pour_words(tab, "whale")
  tab.set_storage_full(false)
  store(tab, saved_text([saved_cake(:petite, 1, words: "he")]), is_heard: false)
  if each(true, false) {
    tab.click("Undo")
  } else {
    open_shelf(tab)
    remove_cake(tab, "Petite No. 1")
  }

  tab.reload()
  expect pours(tab) == "he +3" and shelved(tab) == ["15 tiles to go", "★★★🥇 5 pours"]
}

test "a removal that wasn't saved says so, and is saved by the next move" {
  set_time_limit(120s)
  tab = with_unsaved_pour()
  open_shelf(tab)
  remove_cake(tab, "Classic No. 1")
  expect tab.is_visible(not_saved)
  tab.set_storage_full(false)
  pour_words(open_cake(:classic, 8), "pier")
  tab.click("Close")
  tab.click("Petite")
  pour_words(tab, "whale")
  tab.reload()
  expect shelved(tab) == ["10 tiles to go", "24 tiles to go"]
}

test "an unsaved finish outlasts another tab's removal, and Show best saves it" {
  set_time_limit(120s)
  tab = open_first_cake()
  pour_words(tab, "stem")
  other = open_first_cake()
  tab.set_storage_full(true)
  pour_words(tab, "dahlia plant border lily")
  tab.set_storage_full(false)
  open_shelf(other)
  remove_cake(other, "Classic No. 1")
  wait(100ms)
  expect score(tab) == "0 5 5 30" and shelved(tab) == ["★★★🥇 5 pours"]
  expect tab.is_visible(not_saved)
  tab.click("Show best")
  wait(1s)
  expect not tab.is_visible(not_saved)
  tab.reload()
  expect score(tab) == "5 5 5 0" and verdict(tab).starts_with("★★★🥇 ")
}

test "a move that changes nothing has nothing to save, and so no warning" {
  set_time_limit(120s)
  tab = open_first_cake()
  pour_words(tab, short_game)
  tab.click(recipe_link)
  tab.reload()
  tab.set_storage_full(true)
  tab.click(recipe_link)
  expect not tab.is_visible(not_saved)
  tab.click("Undo")
  expect tab.is_visible(not_saved)
}

test "unsaved work outlasts damage to the saved text, and the clearing of it" {
  set_time_limit(120s)
  tab = with_unsaved_pour()
  tab.set_storage_full(false)
  text = each(some(Text(`{"attempts":[7`)), none)
  store(tab, text, is_heard: each(true, false))
  pour_words(tab, "plant")
  tab.reload()
  expect pours(tab) == "stem +7, dahlia +7, plant +6" and set_aside(tab) == text
}

fn switch_sound(tab: BrowserTab) {
  tab.click(css("#cakes"))
  tab.click("Sound")
  tab.press("escape")
  wait(1s)
}

test "the Sound switch warns each time too, and warnings don't pile up" {
  set_time_limit(120s)
  tab = open_first_cake()
  tab.set_storage_full(true)
  switch_sound(tab)
  tab.click("OK")
  wait(1s)
  expect not tab.is_visible(not_saved)
  switch_sound(tab)
  expect tab.is_visible(not_saved)
  pour_words(tab, short_game)
  tab.set_storage_full(false)
  switch_sound(tab)
  expect tab.screen().split_text(not_saved).list().size == 2
}

test "the warning stays until both the cakes and the Sound switch have been saved" {
  set_time_limit(120s)
  tab = open_first_cake()
  tab.set_storage_full(true)
  switch_sound(tab)
  pour_words(tab, "stem")
  tab.set_storage_full(false)
  pour_words(tab, "dahlia")
  wait(1s)
  expect pours(open_first_cake()) == "stem +7, dahlia +7" and tab.is_visible(not_saved)
  switch_sound(tab)
  expect not tab.is_visible(not_saved)
}
