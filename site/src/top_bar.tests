import test_tabs { css, open_tab }
import ./helpers { first_address, open_cake, open_first_cake, pour_words, pours, score }

with test_tabs

test "each size has its own cake, and its own pours" {
  tab = open_first_cake()
  pour_words(tab, "stem")
  tab.type("Word", "pl")
  tab.click("Grand")
  expect score(tab) == "0 7 45" and tab.value("Word") == ""
  expect tab.texts(css("h2")) == ["In the kitchen"]
  tab.click("Petite")
  expect score(tab) == "0 3 18"
  tab.back()
  tab.back()
  expect pours(tab) == "stem +7" and tab.texts(css("h2")) == ["In the garden"]
}

test "the menu goes to the next cake, a surprise and today's, in the same size" {
  tab = open_tab("/?tin=petite&cake=41")
  tab.click("No. 41")
  tab.click("Next cake")
  expect tab.address() == "/?tin=petite&cake=42"
  tab.click("No. 42")
  tab.click("Surprise me")
  expect tab.address().size == "/?tin=petite&cake=123456".size
  tab.click(css("#cakes"))
  tab.click("Today's cake")
  expect tab.is_visible("Today") and score(tab) == "0 3 18"
}

test "the field keeps sixteen letters, and Next cake empties it, going from the last to the first" {
  tab = open_cake(:classic, 999_999)
  tab.paste("Word", "abcdefghijklmnopqrstuvwxyz")
  expect tab.value("Word") == "abcdefghijklmnop"
  tab.click("No. 999999")
  tab.click("Next cake")
  expect tab.address() == first_address and tab.value("Word") == ""
}

test "the sound can be turned off, and stays off" {
  tab = open_first_cake()
  tab.click("No. 1")
  expect tab.attribute("Sound", "aria-checked") == "true"
  tab.click("Sound")
  tab.reload()
  tab.click("No. 1")
  expect tab.attribute("Sound", "aria-checked") == "false"
}
