import test_tabs { BrowserTab, css, role }
import ./baker { Order }
import ./helpers {
  canvas, fewest_game_on_34, grand_game, long_game, open_cake, open_first_cake, par_game_on_34,
  pour_words, recipe_link, said, saved_cake, saved_text, score, shared, shelved, short_game,
  start_over, store, verdict,
}

with test_tabs

const shortest = "See the shortest way"

test "the baker's words earn three stars, and the next cake is bare" {
  tab = open_first_cake()
  pour_words(tab, short_game)
  expect verdict(tab) == "★★★🥇 Perfectly glazed! It took 5 pours. No one can do it in fewer."
  expect score(tab) == "5 5 5 0" and tab.is_disabled("Hint")
  expect tab.is_focused(role(:region, "Result")) and not tab.is_visible(shortest)
  tab.click("Next cake")
  expect tab.address() == "/?tin=classic&cake=2" and score(tab) == "0 5 30"
}

test "a longer way earns fewer stars, counts its hints, and can be compared with the recipe" {
  tab = open_first_cake()
  tab.click("Hint")
  tab.click("Hint")
  pour_words(tab, "me stem dahlia")
  tab.click("Hint")
  pour_words(tab, "plant border lily")
  expect verdict(tab)
    == "★★☆ A fine marble! It took 6 pours and 3 hints. Do it in 5 for three stars."
  tab.click(recipe_link)
  expect tab.texts(css("details li b")).join(" ").lower_ascii() == short_game
}

test "fewer pours than par beats the baker" {
  tab = open_cake(:grand, 1)
  pour_words(tab, grand_game)
  expect verdict(tab) == "★★★🥇 You beat the baker! It took 6 pours. No one can do it in fewer."
  expect score(tab) == "6 7 6 0" and tab.is_visible(role(:img, "3 of 3 stars"))
  expect shared(tab) == "★★★🥇 6 pours, par 7"
}

test "three stars come with the fewest, until it's reached" {
  tab = open_cake(:classic, 34)
  pour_words(tab, par_game_on_34)
  expect verdict(tab) == "★★★ Level with the baker! It took 5 pours. It can be done in 3."
  start_over(tab)
  pour_words(tab, "plate platter pestle toaster")
  expect verdict(tab) == "★★★ You beat the baker! It took 4 pours. It can be done in 3."
  start_over(tab)
  pour_words(tab, fewest_game_on_34)
  expect verdict(tab) == "★★★🥇 You beat the baker! It took 3 pours. No one can do it in fewer."
  expect shared(tab) == "★★★🥇 3 pours, par 5"
}

test "twice par earns one star, and says what would earn two" {
  tab = open_first_cake()
  pour_words(tab, "me mad ah stem dahlia plan plant red border lily")
  expect verdict(tab) == "★☆☆ Every tile covered! It took 10 pours. Do it in 9 for two stars."
}

test "opening the recipe marks the later finishes of that cake, and no others" {
  tab = open_first_cake()
  pour_words(tab, long_game)
  tab.click(recipe_link)
  tab.reload()
  expect said(tab) == "It took 6 pours. Do it in 5 for three stars."
  expect shared(tab) == "★★☆ 6 pours, par 5"
  start_over(tab)
  pour_words(tab, short_game)
  expect verdict(tab)
    == "★★★ Perfectly glazed! It took 5 pours, after seeing the recipe. No one can do it in fewer."
  expect shared(tab) == "★★★ 5 pours, par 5, after seeing the recipe"
  tab.visit("/?tin=classic&cake=8")
  pour_words(tab, "pier anchor whale island tide")
  expect said(tab) == "It took 5 pours. No one can do it in fewer."
}

test "an open recipe doesn't give away that of the next finished cake" {
  tab = open_cake(:grand, 1)
  pour_words(tab, grand_game)
  tab.click("Classic")
  pour_words(tab, short_game)
  tab.click(recipe_link)
  expect tab.texts(css("details li")).size == 5
  tab.click("Grand")
  expect tab.texts(css("details li")) == []
  tab.click("Undo")
  tab.click("Pour")
  expect said(tab) == "It took 6 pours. No one can do it in fewer."
}

fn listed(tab: BrowserTab) -> Text { tab.texts(css("details li")).join(", ").lower_ascii() }

test "opening the shortest way counts as seeing the recipe" {
  set_time_limit(120s)
  tab = open_cake(:classic, 34)
  pour_words(tab, par_game_on_34)
  tab.click(shortest)
  expect listed(tab) == "platter +12, pestle +11, toaster +7"
  start_over(tab)
  pour_words(tab, fewest_game_on_34)
  expect verdict(tab)
    == "★★★ You beat the baker! "
      + "It took 3 pours, after seeing the recipe. No one can do it in fewer."
  expect shelved(tab) == ["★★★ 3 pours"]
}

test "the shortest way ignores any letters that were given, and can repeat a word" {
  tab = open_cake(:grand, 1)
  hints = `"hints":{"platter":3,"tables":1}`
  store(tab, saved_text([saved_cake(:grand, 1, words: grand_game, more: hints)]))
  tab.click(shortest)
  expect listed(tab) == "blender +7, blender +6, timer +8, basin +8, stove +6, platter +10"
}

test "an open shortest way doesn't give away that of the next finished cake" {
  set_time_limit(120s)
  tab = open_cake(:grand, 34)
  pour_words(tab, baker.bake(Order { tin: :grand, number: 34 }).solution.words().join(" "))
  tab.click("Classic")
  pour_words(tab, fewest_game_on_34)
  tab.click(shortest)
  expect listed(tab) != ""
  tab.click("Grand")
  expect tab.is_visible(shortest) and listed(tab) == ""
  tab.click("Undo")
  tab.click("Pour")
  expect said(tab) == "It took 7 pours. It can be done in 6."
}

test "a finished cake takes no letters, and Undo opens it again" {
  tab = open_first_cake()
  pour_words(tab, short_game)
  tab.press("a")
  tab.click(canvas())
  expect score(tab) == "5 5 5 0"
  tab.click("Undo")
  expect score(tab) == "4 5 5 4" and tab.value("Word") == "lily" and tab.is_focused("Word")
}
