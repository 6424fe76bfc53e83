import test_tabs { role }
import ./helpers {
  fewest_game_on_34, grand_game, long_game, open_cake, open_first_cake, open_shelf, par_game_on_34,
  pour_words, recipe_link, replace_with_best, saved_cake, saved_text, shared, shelved, short_game,
  start_over, store, verdict,
}

with test_tabs

const name = "Medal for the fewest pours with no help"
const unbeatable = "No one can do it in fewer."

test "a finish with a hint has no medal, and takes none from the best finish" {
  set_time_limit(120s)
  tab = open_first_cake()
  pour_words(tab, short_game)
  expect verdict(tab) == "★★★🥇 Perfectly glazed! It took 5 pours. {unbeatable}"
  expect tab.is_visible(role(:img, name))
  start_over(tab)
  tab.click("Hint")
  pour_words(tab, short_game)
  expect verdict(tab) == "★★★ Perfectly glazed! It took 5 pours and 1 hint. {unbeatable}"
  expect not tab.is_visible(role(:img, name)) and shared(tab) == "★★★ 5 pours and 1 hint, par 5"
  expect shelved(tab) == ["★★★🥇 5 pours"]
  replace_with_best(tab)
  expect verdict(tab) == "★★★🥇 Perfectly glazed! It took 5 pours. {unbeatable}"
}

test "neither a longer finish nor reading the fewest stands in the way of a medal" {
  set_time_limit(120s)
  tab = open_cake(:classic, 34)
  pour_words(tab, par_game_on_34)
  expect shelved(tab) == ["★★★ 5 pours"] and shared(tab) == "★★★ 5 pours, par 5"
  start_over(tab)
  pour_words(tab, fewest_game_on_34)
  start_over(tab)
  expect shelved(tab) == ["★★★🥇 3 pours"]
  open_shelf(tab)
  expect tab.is_visible(role(:img, name))
}

test "the recipe keeps a medal from later finishes, and leaves one that has been earned" {
  set_time_limit(120s)
  (first, best) = each((long_game, "★★★ 5 pours"), (short_game, "★★★🥇 5 pours"))
  tab = open_first_cake()
  pour_words(tab, first)
  before = verdict(tab)
  tab.click(recipe_link)
  expect verdict(tab) == before
  start_over(tab)
  pour_words(tab, short_game)
  expect verdict(tab).starts_with("★★★ Perfectly") and shelved(tab) == [best]
}

test "a saved finish earns a medal by its saved help, which a later hint doesn't change" {
  set_time_limit(120s)
  (help, prize) = each(
    (`"best_made_with":{"hints":0,"has_seen_recipe":false}`, "🥇"),
    (`"hints":{"stove":1},"best_made_with":{"hints":1,"has_seen_recipe":false}`, ""),
    (`"hints":{"stove":1},"has_seen_recipe":true,"best_made_with":{"hints":0}`, "🥇"),
    (`"has_seen_recipe":true,"best_made_with":{"hints":0,"has_seen_recipe":true}`, ""),
    (`"hints":{}`, "🥇"),
    (`"hints":{"stove":1}`, ""),
  )

  tab = open_cake(:grand, 1)
  store(tab, saved_text([saved_cake(:grand, 1, best: grand_game, more: help)]))
  expect shelved(tab) == ["★★★{prize} 6 pours"]
  tab.click("Hint")
  expect shelved(tab) == ["★★★{prize} 6 pours"]
}
