import test_tabs { BrowserTab, css }
import ./helpers { hint_line, open_first_cake, pour_words, pours, start_over }

with test_tabs

// Takes every letter of each hint, and pours its word, until the cake is finished.
fn follow_hints(tab: BrowserTab) {
  while tab.count(css(".verdict")) == 0 {
    while tab.is_enabled("Hint") { tab.click("Hint") }
    pour_words(tab, tab.texts(css(".hint b"))[0])
  }
}

test "a hint says how many Undos bring the fewest back" {
  (words, undos) = each(("me stem", "2 pours"), ("stem mad", "1 pour"))
  tab = open_first_cake()
  pour_words(tab, words)
  expect hint_line(tab) == ""
  tab.click("Hint")
  expect hint_line(tab)
    == "Try D_____. From here it can be done in 6 pours in all. Undo {undos} to do it in 5."
}

test "hints lead to the shortest finish, with words that aren't the baker's" {
  set_time_limit(120s)
  tab = open_first_cake()
  pour_words(tab, "template")
  tab.click("Hint")
  expect hint_line(tab) == "Try D_____. From here it can be done in 5 pours in all."
  follow_hints(tab)
  expect pours(tab) == "template +11, dahlia +8, border +4, lily +4, sealant +3"
  expect hint_line(tab) == "" and tab.is_disabled("Hint")
}

test "letters that were given stay given, and their word comes first" {
  tab = open_first_cake()
  pour_words(tab, "template dahlia border lily")
  for _ in 0..2 { tab.click("Hint") }
  start_over(tab)
  line = "Try SE_____. From here it can be done in 5 pours in all."
  expect hint_line(tab) == line
  tab.reload()
  expect hint_line(tab) == line
}

test "an older save's letters show only while their word begins a shortest finish" {
  tab = open_first_cake()
  attempt = `{"order":{"tin":"classic","number":1},"words":["template"],"hints":{"stem":2}}`
  tab.store(:local, "glaze", "\{\"attempts\":[{attempt}]}")
  expect pours(tab) == "template +11" and hint_line(tab) == ""
  tab.click("Undo")
  expect hint_line(tab) == "Try ST__. From here it can be done in 5 pours in all."
}
