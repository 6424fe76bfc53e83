import test_tabs { BrowserTab, css, role }
import ./helpers { canvas, first_address, open_first_cake, pour_words, score }

with test_tabs

const bakers_words = "stem dahlia plant border lily"

fn verdict(tab: BrowserTab) -> Text { tab.texts(css(".stars, .verdict h3, .summary")).join(" ") }

test "the baker's words earn three stars, and the next cake is bare" {
  tab = open_first_cake()
  pour_words(tab, bakers_words)
  expect verdict(tab) == "★★★ Perfectly glazed! It took 5 pours."
  expect score(tab) == "5 5 5 0" and tab.is_disabled("Hint")
  expect tab.is_focused(role(:region, "Result"))
  tab.click("Next cake")
  expect tab.address() == "/?tin=classic&cake=2" and score(tab) == "0 5 30"
}

test "a longer way earns fewer stars, counts its hints, and can be compared with the recipe" {
  tab = open_first_cake()
  tab.click("Hint")
  tab.click("Hint")
  pour_words(tab, "me stem dahlia")
  tab.click("Hint")
  pour_words(tab, "plant border lily")
  expect verdict(tab)
    == "★★☆ A fine marble! It took 6 pours and 3 hints. Do it in 5 for three stars."
  tab.click("See the baker's recipe")
  expect tab.texts(css("details li b")).join(" ").lower_ascii() == bakers_words
}

test "the best finish is kept through a worse one, and gives way to a better one" {
  tab = open_first_cake()
  pour_words(tab, "me {bakers_words}")
  tab.click("Start over")
  expect score(tab) == "0 5 6 30"
  pour_words(tab, "me mad {bakers_words}")
  expect score(tab) == "7 5 6 0"
  tab.click("Start over")
  pour_words(tab, bakers_words)
  expect score(tab) == "5 5 5 0"
}

test "a finished cake takes no letters, and Undo opens it again" {
  tab = open_first_cake()
  pour_words(tab, bakers_words)
  tab.press("a")
  tab.click(canvas())
  expect score(tab) == "5 5 5 0"
  tab.click("Undo")
  expect score(tab) == "4 5 5 4" and tab.value("Word") == "lily" and tab.is_focused("Word")
}

test "Share copies the marbling and a link, and none of the words" {
  tab = open_first_cake()
  tab.click("Hint")
  pour_words(tab, bakers_words)
  tab.click("Share")
  lines = (tab.copied() else "").lines()
  expect lines[..7] == [
    "Pour a Word of Glaze: Classic No. 1",
    "★★★ 5 pours and 1 hint, par 5",
    "🔴🔴🔴🔴",
    "🔴🔴🔴🟠🟠",
    "🟢🟢🟢🟠🟠🟠",
    "🟣🟢🟢🟢🟠🟠🟩",
    "🟣🟣🟣🟣🟣🟩🟩🟩",
  ]
  expect lines.size == 8 and lines[7].starts_with("http") and lines[7].ends_with(first_address)
}

test "Picture downloads a PNG" {
  set_time_limit(120s)
  tab = open_first_cake()
  pour_words(tab, bakers_words)
  tab.click("Picture")

  // Chromium encodes it in real time, which the test's clock can't skip, so this keeps asking.
  while tab.downloads().is_empty() { tab.hover("Picture") }
  file = tab.downloads()[0]
  expect file.name == "glaze-classic-1.png" and file.body[1..4] == "PNG".bytes
  expect file.body.be32(16) == 1350
}
