import test_tabs { BrowserTab, css, role }
import ./baker { Order }
import ./helpers {
  canvas, download_picture, fewest_game_on_34, first_address, grand_game, long_game, open_cake,
  open_first_cake, par_game_on_34, pour_words, pours, replace_with_best, saved_cake, saved_text,
  score, shared, shelved, short_game, start_over, store, stored, verdict,
}
import ./sharing { Outbox }
import ./tiles { Tile }

with test_tabs

fn said(tab: BrowserTab) -> Text { tab.texts(css(".summary")).join("") }

const recipe = "See the baker's recipe"
const shortest = "See the shortest way"

test "the baker's words earn three stars, and the next cake is bare" {
  tab = open_first_cake()
  pour_words(tab, short_game)
  expect verdict(tab) == "★★★🥇 Perfectly glazed! It took 5 pours. No one can do it in fewer."
  expect score(tab) == "5 5 5 0" and tab.is_disabled("Hint")
  expect tab.is_focused(role(:region, "Result")) and not tab.is_visible(shortest)
  tab.click("Next cake")
  expect tab.address() == "/?tin=classic&cake=2" and score(tab) == "0 5 30"
}

test "a longer way earns fewer stars, counts its hints, and can be compared with the recipe" {
  tab = open_first_cake()
  tab.click("Hint")
  tab.click("Hint")
  pour_words(tab, "me stem dahlia")
  tab.click("Hint")
  pour_words(tab, "plant border lily")
  expect verdict(tab)
    == "★★☆ A fine marble! It took 6 pours and 3 hints. Do it in 5 for three stars."
  tab.click(recipe)
  expect tab.texts(css("details li b")).join(" ").lower_ascii() == short_game
}

test "fewer pours than par beats the baker" {
  tab = open_cake(:grand, 1)
  pour_words(tab, grand_game)
  expect verdict(tab) == "★★★🥇 You beat the baker! It took 6 pours. No one can do it in fewer."
  expect score(tab) == "6 7 6 0" and tab.is_visible(role(:img, "3 of 3 stars"))
  expect shared(tab) == "★★★🥇 6 pours, par 7"
}

test "three stars come with the fewest, until it's reached" {
  tab = open_cake(:classic, 34)
  pour_words(tab, par_game_on_34)
  expect verdict(tab) == "★★★ Level with the baker! It took 5 pours. It can be done in 3."
  start_over(tab)
  pour_words(tab, "plate platter pestle toaster")
  expect verdict(tab) == "★★★ You beat the baker! It took 4 pours. It can be done in 3."
  start_over(tab)
  pour_words(tab, fewest_game_on_34)
  expect verdict(tab) == "★★★🥇 You beat the baker! It took 3 pours. No one can do it in fewer."
  expect shared(tab) == "★★★🥇 3 pours, par 5"
}

test "twice par earns one star, and says what would earn two" {
  tab = open_first_cake()
  pour_words(tab, "me mad ah stem dahlia plan plant red border lily")
  expect verdict(tab) == "★☆☆ Every tile covered! It took 10 pours. Do it in 9 for two stars."
}

test "the best finish is kept through a worse one, and gives way to a better one" {
  tab = open_first_cake()
  pour_words(tab, long_game)
  start_over(tab)
  expect score(tab) == "0 5 6 30"
  pour_words(tab, "me mad {short_game}")
  expect score(tab) == "7 5 6 0"
  start_over(tab)
  pour_words(tab, short_game)
  expect score(tab) == "5 5 5 0"
}

const long_pours = "me +2, stem +5, dahlia +7, plant +6, border +6, lily +4"

test "Show best puts the best finish back on a bare cake, without asking" {
  tab = open_first_cake()
  pour_words(tab, long_game)
  expect not tab.is_visible("Show best")
  start_over(tab)
  tab.type("Word", "st")
  tab.click("Show best")
  expect pours(tab) == long_pours and not tab.is_visible("Show best")
  expect tab.is_focused(role(:region, "Result")) and tab.is_enabled("Picture")
  tab.reload()
  expect pours(tab) == long_pours
  expect verdict(tab) == "★★☆ A fine marble! It took 6 pours. Do it in 5 for three stars."
  expect shared(tab) == "★★☆ 6 pours, par 5"
  tab.click("Undo")
  expect score(tab) == "5 5 6 4" and tab.is_visible("Show best")
}

test "an equal finish doesn't replace the best, and Show best asks before it replaces that one" {
  tab = open_first_cake()
  pour_words(tab, long_game)
  start_over(tab)
  pour_words(tab, "me stem plant dahlia border lily")
  tab.click("Show best")
  tab.click("Cancel")
  expect pours(tab) == "me +2, stem +5, plant +6, dahlia +8, border +5, lily +4"
  replace_with_best(tab)
  expect pours(tab) == long_pours and tab.is_focused(role(:region, "Result"))
}

test "opening the recipe marks the later finishes of that cake, and no others" {
  tab = open_first_cake()
  pour_words(tab, long_game)
  tab.click(recipe)
  tab.reload()
  expect said(tab) == "It took 6 pours. Do it in 5 for three stars."
  expect shared(tab) == "★★☆ 6 pours, par 5"
  start_over(tab)
  pour_words(tab, short_game)
  expect verdict(tab)
    == "★★★ Perfectly glazed! It took 5 pours, after seeing the recipe. No one can do it in fewer."
  expect shared(tab) == "★★★ 5 pours, par 5, after seeing the recipe"
  tab.visit("/?tin=classic&cake=8")
  pour_words(tab, "pier anchor whale island tide")
  expect said(tab) == "It took 5 pours. No one can do it in fewer."
}

test "a finish keeps the help that it was made with, and making it again counts all the help" {
  tab = open_first_cake()
  pour_words(tab, short_game)
  tab.click(recipe)
  start_over(tab)
  for _ in 0..2 { tab.click("Hint") }
  pour_words(tab, short_game)
  expect said(tab)
    == "It took 5 pours and 2 hints, after seeing the recipe. No one can do it in fewer."
  replace_with_best(tab)
  expect said(tab) == "It took 5 pours. No one can do it in fewer."
    and shared(tab) == "★★★🥇 5 pours, par 5"
  tab.click("Undo")
  pour_words(tab, "lily")
  expect said(tab)
    == "It took 5 pours and 2 hints, after seeing the recipe. No one can do it in fewer."
  expect shared(tab) == "★★★ 5 pours and 2 hints, par 5, after seeing the recipe"
}

test "a finish that was saved without its help keeps its cake's saved hints, and has no mark" {
  tab = open_first_cake()
  cake = saved_cake(:classic, 1, words: long_game, best: long_game, more: `"hints":{"plant":2}`)
  store(tab, saved_text([cake]))
  tab.click(recipe)
  expect said(tab) == "It took 6 pours and 2 hints. Do it in 5 for three stars."
  expect not tab.is_visible("Show best")
  start_over(tab)
  tab.click("Hint")
  pour_words(tab, long_game)
  expect said(tab)
    == "It took 6 pours and 3 hints, after seeing the recipe. Do it in 5 for three stars."
  replace_with_best(tab)
  expect said(tab) == "It took 6 pours and 2 hints. Do it in 5 for three stars."
}

test "an open recipe doesn't give away that of the next finished cake" {
  tab = open_cake(:grand, 1)
  pour_words(tab, grand_game)
  tab.click("Classic")
  pour_words(tab, short_game)
  tab.click(recipe)
  expect tab.texts(css("details li")).size == 5
  tab.click("Grand")
  expect tab.texts(css("details li")) == []
  tab.click("Undo")
  tab.click("Pour")
  expect said(tab) == "It took 6 pours. No one can do it in fewer."
}

fn listed(tab: BrowserTab) -> Text { tab.texts(css("details li")).join(", ").lower_ascii() }

test "opening the shortest way counts as seeing the recipe" {
  set_time_limit(120s)
  tab = open_cake(:classic, 34)
  pour_words(tab, par_game_on_34)
  tab.click(shortest)
  expect listed(tab) == "platter +12, pestle +11, toaster +7"
  start_over(tab)
  pour_words(tab, fewest_game_on_34)
  expect verdict(tab)
    == "★★★ You beat the baker! "
      + "It took 3 pours, after seeing the recipe. No one can do it in fewer."
  expect shelved(tab) == ["★★★ 3 pours"]
}

test "the shortest way ignores any letters that were given, and can repeat a word" {
  tab = open_cake(:grand, 1)
  hints = `"hints":{"platter":3,"tables":1}`
  store(tab, saved_text([saved_cake(:grand, 1, words: grand_game, more: hints)]))
  tab.click(shortest)
  expect listed(tab) == "blender +7, blender +6, timer +8, basin +8, stove +6, platter +10"
}

test "an open shortest way doesn't give away that of the next finished cake" {
  set_time_limit(120s)
  tab = open_cake(:grand, 34)
  pour_words(tab, baker.bake(Order { tin: :grand, number: 34 }).solution.words().join(" "))
  tab.click("Classic")
  pour_words(tab, fewest_game_on_34)
  tab.click(shortest)
  expect listed(tab) != ""
  tab.click("Grand")
  expect tab.is_visible(shortest) and listed(tab) == ""
  tab.click("Undo")
  tab.click("Pour")
  expect said(tab) == "It took 7 pours. It can be done in 6."
}

test "a recipe is remembered even by a tab that has missed another's moves" {
  tab = open_first_cake()
  pour_words(tab, short_game)
  newer = stored(tab).replace(`,"lily"],"best"`, `],"best"`)
  store(tab, newer, is_heard: false)
  tab.click(recipe)
  pour_words(tab, "lily")
  expect said(tab) == "It took 5 pours, after seeing the recipe. No one can do it in fewer."
}

test "a finished cake takes no letters, and Undo opens it again" {
  tab = open_first_cake()
  pour_words(tab, short_game)
  tab.press("a")
  tab.click(canvas())
  expect score(tab) == "5 5 5 0"
  tab.click("Undo")
  expect score(tab) == "4 5 5 4" and tab.value("Word") == "lily" and tab.is_focused("Word")
}

test "Share copies the marbling and a link, and none of the words" {
  tab = open_first_cake()
  tab.click("Hint")
  pour_words(tab, short_game)
  tab.click("Share")
  expect tab.is_visible("Your result is copied, with a link to this cake.")
  lines = (tab.copied() else "").lines()
  expect lines[..7] == [
    "Pour a Word of Glaze: Classic No. 1",
    "★★★ 5 pours and 1 hint, par 5",
    "🔴🔴🔴🔴",
    "🔴🔴🔴🟠🟠",
    "🟢🟢🟢🟠🟠🟠",
    "🟣🟢🟢🟢🟠🟠🟩",
    "🟣🟣🟣🟣🟣🟩🟩🟩",
  ]
  expect lines.size == 8 and lines[7].starts_with("http") and lines[7].ends_with(first_address)
}

type RefusingOutbox {}

RefusingOutbox is Outbox {
  fn copy_text(self, _text: Str) -> Outbox.copy_text { :refused }
  fn save_postcard(
    self,
    _file_name: Str,
    _title: Str,
    _cake: [Tile],
    _words: [Text],
  ) -> Outbox.save_postcard {
    :refused
  }
}

test "a failed copy or picture says so" with Outbox = RefusingOutbox {} {
  tab = open_first_cake()
  pour_words(tab, short_game)
  tab.click("Share")
  expect tab.is_visible("This browser wouldn't copy your result.")
  expect not tab.is_visible("Your result is copied, with a link to this cake.")
  tab.click("Picture")
  expect tab.is_visible("This browser couldn't make the picture.")
  expect tab.is_enabled("Share") and tab.is_enabled("Picture") and score(tab) == "5 5 5 0"
}

test "Picture downloads a PNG" {
  set_time_limit(120s)
  tab = open_first_cake()
  pour_words(tab, short_game)
  file = download_picture(tab)
  expect file.name == "glaze-classic-1.png" and file.body[1..4] == "PNG".bytes
  expect file.body.be32(16) == 1350
  expect not tab.is_visible("This browser couldn't make the picture.")
}
