// What the page saves, and what it makes of whole text that it didn't write itself.
import test_tabs { css, open_tab }
import ./helpers {
  first_address, long_game, open_first_cake, open_shelf, pour_words, pours, recipe_link,
  replace_with_best, said, saved_cake, saved_text, score, short_game, start_over, store, stored,
  verdict,
}

with test_tabs

test "a pour and a hint are saved as just this text" {
  tab = open_first_cake()
  pour_words(tab, "stem")
  tab.click("Hint")
  expect stored(tab)
    == `{"attempts":[{"order":{"tin":"classic","number":1},"words":["stem"],"best":[],`
      + `"hints":{"dahlia":1},"has_seen_recipe":false,`
      + `"words_made_with":{"hints":0,"has_seen_recipe":false},`
      + `"best_made_with":{"hints":0,"has_seen_recipe":false}}]}`
}

test "saved words that break the rules are dropped" {
  tab = open_tab(first_address)
  store(tab, saved_text([saved_cake(:classic, 1, words: "order stem stm é")]))
  tab.reload()
  expect pours(tab) == "stem +7"
  tab.click("Undo")
  expect score(tab) == "0 5 30"
}

test "a finish that was saved without its help keeps its cake's saved hints, and has no mark" {
  tab = open_first_cake()
  cake = saved_cake(:classic, 1, words: long_game, best: long_game, more: `"hints":{"plant":2}`)
  store(tab, saved_text([cake]))
  tab.click(recipe_link)
  expect said(tab) == "It took 6 pours and 2 hints. Do it in 5 for three stars."
  expect not tab.is_visible("Show best")
  start_over(tab)
  tab.click("Hint")
  pour_words(tab, long_game)
  expect said(tab)
    == "It took 6 pours and 3 hints, after seeing the recipe. Do it in 5 for three stars."
  replace_with_best(tab)
  expect said(tab) == "It took 6 pours and 2 hints. Do it in 5 for three stars."
}

test "a finish that was saved with no best has its medal until Undo, but isn't the score's Best" {
  set_time_limit(120s)
  tab = open_first_cake(saved: saved_text([saved_cake(:classic, 1, words: short_game)]))
  expect verdict(tab).starts_with("★★★🥇 ")
  expect score(tab) == "5 5 0" and not tab.is_visible("Show best")
  open_shelf(tab)
  expect tab.texts(css(".shelf small, .shelf .kept")) == ["★★★🥇 5 pours", "Kept for its medal"]
  tab.click("Close")
  tab.click("Undo")
  expect not tab.is_visible("Show best")
  open_shelf(tab)
  expect tab.texts(css(".shelf small, .shelf .kept")) == ["4 tiles to go"]
  expect tab.is_visible("Remove Classic No. 1")
}
