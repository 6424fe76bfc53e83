import test_tabs { BrowserTab, css, wait }
import ./helpers {
  first_address, long_game, open_first_cake, open_shelf, pour_words, pours, recipe_link, saved_cake,
  saved_text, start_over, store,
}

with test_tabs

test "an empty shelf says how to fill it" {
  tab = open_first_cake()
  tab.click("Hint")
  open_shelf(tab)
  expect tab.is_visible("Pour a word on any cake, and it will be kept here.")
}

test "the shelf has each cake at its best, newest first, and leads back to it" {
  set_time_limit(120s)
  tab = open_first_cake()
  pour_words(tab, long_game)
  start_over(tab)
  pour_words(tab, "stem")
  tab.click("Petite")
  pour_words(tab, "whale")
  open_shelf(tab)
  expect tab.texts(css(".shelf b")) == ["Petite No. 1", "Classic No. 1"]
  expect tab.texts(css(".shelf small")) == ["10 tiles to go", "★★☆ 6 pours"]
  tab.click(css(".shelf b", text: "Classic No. 1"))
  expect tab.count(css(".shelf")) == 0 and pours(tab) == "stem +7"
}

test "a long shelf is shown twelve cakes at a time" {
  set_time_limit(120s)
  tab = open_first_cake()
  store(tab, saved_text(List.filled_by(14, i => saved_cake(:petite, i + 1, words: "whale"))))
  open_shelf(tab)
  expect tab.count(css(".shelf li")) == 12
  tab.click("Show more")
  wait(1s)
  expect tab.count(css(".shelf li")) == 14 and not tab.is_visible("Show more")
}

fn first_on_shelf(tab: BrowserTab) -> Text {
  open_shelf(tab)
  name = tab.texts(css(".shelf b"))[0]
  tab.press("escape")
  name
}

test "a hint or the recipe moves a cake to the front each time, and a visit doesn't" {
  set_time_limit(120s)
  tab = open_first_cake()
  pour_words(tab, long_game)
  tab.visit("/?tin=classic&cake=8")
  pour_words(tab, "pier")
  tab.visit(first_address)
  expect first_on_shelf(tab) == "Classic No. 8"
  tab.click(recipe_link)
  expect first_on_shelf(tab) == "Classic No. 1"
  tab.visit("/?tin=classic&cake=8")
  tab.click("Hint")
  expect first_on_shelf(tab) == "Classic No. 8"
  tab.visit(first_address)
  tab.click(recipe_link)
  expect first_on_shelf(tab) == "Classic No. 1"
}
