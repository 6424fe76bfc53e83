import test_tabs { css, open_tab }
import ./helpers { first_address, open_first_cake }

with test_tabs

test "the help keeps the keys from the word, and leaves it as it was" {
  tab = open_tab(first_address)
  tab.type("Word", "st")
  tab.click("How to play")
  expect tab.is_visible("JAM splits in two, and covers five tiles.")
  tab.press("e")
  tab.click("Back to the cake")
  expect tab.count(css("dialog.help")) == 0 and tab.value("Word") == "st"
}

test "the help explains the fewest, the medal and the hints, and opens at its top" {
  tab = open_first_cake()
  tab.resize(800, 360)
  tab.click("How to play")
  expect tab.bounding_box(css(".help h2")).y > 0.0
  for words in ["the smallest number of pours", "to earn a medal", "rings the tiles"] {
    expect tab.has_text(css("dialog.help"), words)
  }
}
