// A cake's best finish, and Show best.
import test_tabs { role }
import ./helpers {
  long_game, open_first_cake, pour_words, pours, recipe_link, replace_with_best, said, score,
  shared, short_game, start_over, verdict,
}

with test_tabs

test "the best finish is kept through a worse one, and gives way to a better one" {
  tab = open_first_cake()
  pour_words(tab, long_game)
  start_over(tab)
  expect score(tab) == "0 5 6 30"
  pour_words(tab, "me mad {short_game}")
  expect score(tab) == "7 5 6 0"
  start_over(tab)
  pour_words(tab, short_game)
  expect score(tab) == "5 5 5 0"
}

const long_pours = "me +2, stem +5, dahlia +7, plant +6, border +6, lily +4"

test "Show best puts the best finish back on a bare cake, without asking" {
  tab = open_first_cake()
  pour_words(tab, long_game)
  expect not tab.is_visible("Show best")
  start_over(tab)
  tab.type("Word", "st")
  tab.click("Show best")
  expect pours(tab) == long_pours and not tab.is_visible("Show best")
  expect tab.is_focused(role(:region, "Result")) and tab.is_enabled("Picture")
  tab.reload()
  expect pours(tab) == long_pours
  expect verdict(tab) == "★★☆ A fine marble! It took 6 pours. Do it in 5 for three stars."
  expect shared(tab) == "★★☆ 6 pours, par 5"
  tab.click("Undo")
  expect score(tab) == "5 5 6 4" and tab.is_visible("Show best")
}

test "an equal finish doesn't replace the best, and Show best asks before it replaces that one" {
  tab = open_first_cake()
  pour_words(tab, long_game)
  start_over(tab)
  pour_words(tab, "me stem plant dahlia border lily")
  tab.click("Show best")
  tab.click("Cancel")
  expect pours(tab) == "me +2, stem +5, plant +6, dahlia +8, border +5, lily +4"
  replace_with_best(tab)
  expect pours(tab) == long_pours and tab.is_focused(role(:region, "Result"))
}

test "a finish keeps the help that it was made with, and making it again counts all the help" {
  tab = open_first_cake()
  pour_words(tab, short_game)
  tab.click(recipe_link)
  start_over(tab)
  for _ in 0..2 { tab.click("Hint") }
  pour_words(tab, short_game)
  expect said(tab)
    == "It took 5 pours and 2 hints, after seeing the recipe. No one can do it in fewer."
  replace_with_best(tab)
  expect said(tab) == "It took 5 pours. No one can do it in fewer."
    and shared(tab) == "★★★🥇 5 pours, par 5"
  tab.click("Undo")
  pour_words(tab, "lily")
  expect said(tab)
    == "It took 5 pours and 2 hints, after seeing the recipe. No one can do it in fewer."
  expect shared(tab) == "★★★ 5 pours and 2 hints, par 5, after seeing the recipe"
}
