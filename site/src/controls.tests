import test_tabs { css }
import ./helpers { long_game, open_first_cake, pour_words, pours, remark, score }

with test_tabs

test "a word is previewed, poured and counted" {
  tab = open_first_cake()
  expect score(tab) == "0 5 30" and pours(tab) == ""
  tab.type("Word", "stem")
  expect remark(tab) == "STEM will glaze 7 tiles." and score(tab) == "0 5 30"
  tab.click("Pour")
  expect score(tab) == "1 5 23" and tab.value("Word") == ""
  pour_words(tab, "ah")
  expect pours(tab) == "stem +7, ah +3" and score(tab) == "2 5 20"
}

test "a word that doesn't count is explained, and costs nothing" {
  tab = open_first_cake()
  pour_words(tab, "stem")
  for (word, reason) in [
    ("order", "There is no O within reach of the glaze."),
    ("meats", "The glaze stops at MEAT, with no S beside or below it."),
    ("mem", "MEM isn't in the word list."),
    ("met", "MET only runs over tiles that are already glazed."),
  ] {
    pour_words(tab, word)
    expect remark(tab) == reason and tab.value("Word") == word and score(tab) == "1 5 23"
  }
}

test "half a word is only a problem if no word starts that way" {
  tab = open_first_cake()
  tab.type("Word", "ste")
  expect remark(tab) == "Keep spelling…"
  tab.type("Word", "stm")
  expect remark(tab) == "No word in the list starts with STM."
}

test "capitals are welcome, and anything but a letter is dropped" {
  tab = open_first_cake()
  tab.type("Word", " S-t3Eém🍰")
  expect tab.value("Word") == "stem"
}

test "a second Enter pours nothing" {
  tab = open_first_cake()
  pour_words(tab, "stem")
  tab.press("enter")
  expect pours(tab) == "stem +7"
  expect remark(tab) == "Start in the top row, or on, beside or below any glaze."
}

test "Undo takes back the last pour, and returns its word" {
  tab = open_first_cake()
  expect tab.is_disabled("Undo")
  pour_words(tab, "stem dahlia")
  tab.click("Undo")
  expect pours(tab) == "stem +7" and score(tab) == "1 5 23" and tab.value("Word") == "dahlia"
}

test "each hint shows one more letter of its word" {
  tab = open_first_cake()
  expect tab.count(css(".hint b")) == 0
  tab.click("Hint")
  expect tab.texts(css(".hint b")) == ["S___"]
  for _ in 0..3 { tab.click("Hint") }
  expect tab.texts(css(".hint b")) == ["STEM"] and tab.is_disabled("Hint")
  pour_words(tab, "stem")
  expect tab.count(css(".hint b")) == 0
  tab.click("Hint")
  tab.click("Hint")
  tab.reload()
  expect tab.texts(css(".hint b")) == ["DA____"]
}

test "Start over asks first" {
  tab = open_first_cake()
  pour_words(tab, "stem dahlia")
  tab.click("Start over")
  tab.click("Cancel")
  expect score(tab) == "2 5 16"
  tab.click("Start over")
  tab.click("Scrape it off")
  expect score(tab) == "0 5 30" and tab.is_focused("Word")
}

test "Start over asks first on a finished cake too" {
  tab = open_first_cake()
  pour_words(tab, long_game)
  tab.click("Start over")
  expect score(tab) == "6 5 6 0"
  tab.click("Cancel")
  expect score(tab) == "6 5 6 0" and tab.is_enabled("Picture")
  tab.click("Start over")
  tab.click("Scrape it off")
  expect score(tab) == "0 5 6 30" and tab.is_focused("Word")
}

test "Start over never scrapes a cake other than the one that it asked about" {
  tab = open_first_cake()
  pour_words(tab, "stem")
  tab.click("Petite")
  pour_words(tab, "whale")
  tab.click("Start over")
  expect tab.is_visible("Scrape it off")
  tab.back()
  expect not tab.is_visible("Scrape it off") and pours(tab) == "stem +7"
}

test "the Pour button gives the focus back to the word" {
  tab = open_first_cake()
  tab.type("Word", "ste")
  tab.click("Pour")
  expect tab.is_focused("Word")
}

test "each listed pour has its glaze's color, and the field has the next one" {
  tab = open_first_cake()
  pour_words(tab, "stem dahlia")
  for (target, hue) in [
    (".pours li:first-child", 340),
    (".pours li:last-child", 34),
    ("form", 174),
  ] {
    expect (tab.attribute(css(target), "style") else "").contains("hsl({hue} ")
  }
}
