// Two tabs share what's saved, and one that was asleep may have missed the other's moves.
// session.tests has them make random moves.
import test_tabs { wait }
import ./helpers {
  open_first_cake, pour_words, pours, recipe_link, said, saved_cake, saved_text, score, short_game,
  start_over, store, stored,
}

with test_tabs

test "pours outlast a reload, and two tabs share them" {
  set_time_limit(120s)
  tab = open_first_cake()
  pour_words(tab, "stem")
  tab.reload()
  other = open_first_cake()
  pour_words(other, "dahlia")
  wait(100ms)
  pour_words(tab, "plant")
  wait(100ms)
  expect pours(tab) == "stem +7, dahlia +7, plant +6" and pours(other) == pours(tab)
}

test "a tab that missed another's pours shows them, and doesn't write over them" {
  tab = open_first_cake()
  pour_words(tab, "stem")
  tab.type("Word", "plant")
  newer = saved_text([saved_cake(:classic, 1, words: "stem dahlia", best: short_game)])
  store(tab, newer, is_heard: false)
  button = each("Pour", "Undo", "Hint", "Start over")
  tab.click(button)
  if button == "Start over" { tab.click("Scrape it off") }
  expect score(tab) == "2 5 5 16" and stored(tab) == newer
  tab.click("Pour")
  expect pours(tab) == "stem +7, dahlia +7, plant +6" and score(tab) == "3 5 5 10"
}

test "a missed best finish doesn't hold up a move, if the glaze is as this tab saw it" {
  tab = open_first_cake()
  pour_words(tab, "stem")
  newer = saved_text([saved_cake(:classic, 1, words: "stem", best: short_game)])
  store(tab, newer, is_heard: false)
  pour_words(tab, "dahlia")
  expect score(tab) == "2 5 5 16"
}

test "Show best doesn't replace glaze that this tab hasn't seen" {
  tab = open_first_cake()
  pour_words(tab, short_game)
  start_over(tab)
  newer = stored(tab).replace(`"words":[]`, `"words":["me"]`)
  store(tab, newer, is_heard: false)
  tab.click("Show best")
  expect pours(tab) == "me +2" and stored(tab) == newer
}

test "a recipe is remembered even by a tab that has missed another's moves" {
  tab = open_first_cake()
  pour_words(tab, short_game)
  newer = stored(tab).replace(`,"lily"],"best"`, `],"best"`)
  store(tab, newer, is_heard: false)
  tab.click(recipe_link)
  pour_words(tab, "lily")
  expect said(tab) == "It took 5 pours, after seeing the recipe. No one can do it in fewer."
}
