// Loads the page with saved text that has been damaged.
import test_tabs { BrowserTab, css, wait }
import ./helpers {
  first_address, open_first_cake, open_shelf, pour_words, pours, remove_cake, saved_cake,
  saved_text, score, set_aside, shelved, short_game, store, stored,
}

with test_tabs

const message = "Some saved cakes couldn't be read."

test "a damaged cake doesn't hide another, and its text is set aside at the next move" {
  tab = open_first_cake()
  pour_words(tab, "stem")
  tab.visit("/?tin=classic&cake=8")
  pour_words(tab, "pier")
  expect not tab.is_visible(message)
  damaged = stored(tab).replace(`["pier"]`, "7")
  store(tab, damaged, is_heard: false)
  tab.visit(first_address)
  expect pours(tab) == "stem +7" and tab.is_visible(message)
  expect stored(tab) == damaged
  pour_words(tab, "dahlia")
  tab.reload()
  expect pours(tab) == "stem +7, dahlia +7" and not tab.is_visible(message)
  expect set_aside(tab) == damaged
}

test "the page says so when no cake can be read" {
  set_time_limit(120s)
  damaged = each("", "cake", "[]", `{"attempts":7}`, `{"attempts":[7]}`, `{"attempts":[{"ord`)
  tab = open_first_cake(saved: damaged)
  expect score(tab) == "0 5 30" and tab.is_visible(message)
  pour_words(tab, "stem")
  expect pours(tab) == "stem +7" and set_aside(tab) == damaged
}

const classic = saved_cake(:classic, 1, words: "stem", more: `"hints":{"dahlia":2}`)
const petite = saved_cake(:petite, 1, words: "whale")
const grand = saved_cake(:grand, 1, words: "blender")

// Some of these are still JSON, and some break the whole text.
const damaged_cakes = [
  "null",
  grand.replace(`"grand"`, `"huge"`),
  grand.replace(`1}`, `0}`),
  grand.replace(`]}`, `],"hints":{"stove":256}}`),
  grand.replace(`"blender"`, `"blender`),
  grand.replace(`]}`, `]`),
  grand.replace(`1}`, `1}}]}`),
]

fn expect_both_cakes(tab: BrowserTab, classic_pours: Str) {
  expect pours(tab) == classic_pours
  tab.click("Petite")
  expect pours(tab) == "whale +8"
  tab.click("Classic")
}

test "the other cakes are kept, however a cake is damaged and wherever it is" {
  set_time_limit(120s)
  var cakes: List<Text> = [classic, petite]
  cakes.insert(each(0..=2), each(damaged_cakes))
  tab = open_first_cake(saved: saved_text(cakes))
  expect tab.is_visible(message)
  expect_both_cakes(tab, "stem +7")
  expect tab.texts(css(".hint b")) == ["DA____"]
  pour_words(tab, "dahlia")
  tab.reload()
  expect_both_cakes(tab, "stem +7, dahlia +7")
  expect not tab.is_visible(message) and set_aside(tab) == saved_text(cakes)
}

test "an open tab keeps the other cakes and says so, whether or not it hears of the damage" {
  tab = open_first_cake(saved: saved_text([classic]))
  damaged = saved_text([classic, "7", petite])
  store(tab, damaged, is_heard: each(true, false))
  pour_words(tab, "dahlia")
  expect tab.is_visible(message) and set_aside(tab) == damaged
  tab.reload()
  expect_both_cakes(tab, "stem +7, dahlia +7")
}

test "an open tab keeps a cake that it had read, but takes the newer text of any other" {
  tab = open_first_cake(saved: saved_text([classic, petite]))
  damaged = saved_text([classic.replace(`"stem"`, `"stem","dahlia"`), "7"])
  store(tab, damaged, is_heard: false)
  pour_words(tab, "plant")
  expect pours(tab) == "stem +7, dahlia +7" and stored(tab) == damaged
  tab.click("Pour")
  expect tab.screen().split_text(message).list().size == 2
  tab.reload()
  expect_both_cakes(tab, "stem +7, dahlia +7, plant +6")
}

test "two tabs that open damaged text keep each other's moves" {
  damaged = saved_text([classic, "7", petite])
  (tab, other) = (open_first_cake(saved: damaged), open_first_cake())
  pour_words(tab, "dahlia")
  wait(100ms)
  pour_words(other, "plant")
  wait(100ms)
  for either in [tab, other] { expect_both_cakes(either, "stem +7, dahlia +7, plant +6") }
  expect set_aside(tab) == damaged
}

test "while there's no room to set damaged text aside, it stays, and the game goes on" {
  damaged = saved_text([classic, "7", petite])
  tab = open_first_cake(saved: damaged)
  tab.set_storage_full(true)
  pour_words(tab, "dahlia plant")
  expect pours(tab) == "stem +7, dahlia +7, plant +6" and stored(tab) == damaged
  tab.set_storage_full(false)
  pour_words(tab, "border")
  tab.reload()
  expect_both_cakes(tab, "stem +7, dahlia +7, plant +6, border +6")
  expect set_aside(tab) == damaged
}

test "the cakes are kept when the damage is in the text around them" {
  whole = saved_text([classic, petite])
  damaged = each(whole[1..], whole[..whole.size - 2], whole.replace("attempts", "attemptz"))
  tab = open_first_cake(saved: damaged)
  expect tab.is_visible(message)
  expect_both_cakes(tab, "stem +7")
}

test "a field whose name is damaged is skipped, with no message and nothing set aside" {
  whole = saved_text([saved_cake(:classic, 1, words: "stem", best: short_game)])
  tab = open_first_cake(saved: whole.replace("best", "bxst"))
  expect pours(tab) == "stem +7" and score(tab) == "1 5 23" and not tab.is_visible(message)
  pour_words(tab, "dahlia")
  expect score(tab) == "2 5 16" and set_aside(tab) is none
}

test "a cake can be removed from an earlier build's save or a damaged one, and the others are kept" {
  set_time_limit(120s)
  cakes = each([classic, grand, petite][..], [classic, "7", grand, petite][..])
  tab = open_first_cake(saved: saved_text(cakes))
  open_shelf(tab)
  remove_cake(tab, "Grand No. 1")
  tab.reload()
  expect shelved(tab) == ["10 tiles to go", "23 tiles to go"] and not tab.is_visible(message)
}

test "a tab that missed a removal doesn't bring the cake back when it meets damaged text" {
  set_time_limit(120s)
  tab = open_first_cake(saved: saved_text([classic, petite]))
  open_shelf(tab)
  remove_cake(tab, "Petite No. 1")
  damaged = stored(tab).replace(`["stem"]`, "7")
  other = open_first_cake(saved: saved_text([classic, petite]))
  store(other, damaged, is_heard: false)
  pour_words(other, "dahlia")
  other.reload()
  expect shelved(other) == ["16 tiles to go"]
}

// Pours on Classic 1 and on Classic 8, and then loads text in which the 8 has become a 1.
fn with_two_first_cakes(words: Str, is_eighth_earlier: Bool) -> (BrowserTab, Text) {
  var games = [(1, words), (8, "pier")]
  if is_eighth_earlier { games.reverse() }
  tab = open_first_cake()
  for (number, game) in games {
    tab.visit("/?tin=classic&cake={number}")
    pour_words(tab, game)
  }

  damaged = stored(tab).replace(`"number":8`, `"number":1`)
  store(tab, damaged, is_heard: false)
  tab.visit(first_address)
  (tab, damaged)
}

test "a cake keeps its medal when damage gives another cake its number" {
  set_time_limit(120s)
  (tab, damaged) = with_two_first_cakes(short_game, false)
  expect tab.is_visible(message)
  expect score(tab) == "5 5 5 0" and shelved(tab) == ["★★★🥇 5 pours"]
  tab.click("Undo")
  tab.reload()
  expect score(tab) == "4 5 5 4" and shelved(tab) == ["★★★🥇 5 pours"]
  expect set_aside(tab) == damaged and not tab.is_visible(message)
}

test "of two unfinished cakes with one number, the one that glazes more is kept" {
  set_time_limit(120s)
  (tab, _) = with_two_first_cakes("stem", each(false, true))
  expect tab.is_visible(message) and shelved(tab) == ["23 tiles to go"]
}
