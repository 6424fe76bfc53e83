// Loads the page with saved text that has been damaged.
import test_tabs { BrowserTab, open_blank_tab }
import ./helpers { first_address, open_first_cake, pour_words, pours, score }

with test_tabs

const message = "Some saved cakes couldn't be read."

fn open_with(saved: Str) -> BrowserTab {
  tab = open_blank_tab()
  tab.set_reduced_motion(true)
  tab.store(:local, "glaze", saved)
  tab.visit(first_address)
  tab
}

test "a damaged cake doesn't hide another, and its text is set aside at the next move" {
  tab = open_first_cake()
  pour_words(tab, "stem")
  tab.visit("/?tin=classic&cake=8")
  pour_words(tab, "pier")
  expect not tab.is_visible(message)
  damaged = (tab.stored(:local, "glaze") else "").replace(`["pier"]`, "7")
  tab.store(:local, "glaze", damaged, is_heard: false)
  tab.visit(first_address)
  expect pours(tab) == "stem +7" and tab.is_visible(message)
  expect tab.stored(:local, "glaze") == damaged
  pour_words(tab, "dahlia")
  tab.reload()
  expect pours(tab) == "stem +7, dahlia +7" and not tab.is_visible(message)
  expect tab.stored(:local, "glaze.unread") == damaged
}

test "the page says so when no cake can be read" {
  damaged = each("", "cake", "[]", `{"attempts":7}`, `{"attempts":[7]}`, `{"attempts":[{"ord`)
  tab = open_with(damaged)
  expect score(tab) == "0 5 30" and tab.is_visible(message)
  pour_words(tab, "stem")
  expect pours(tab) == "stem +7" and tab.stored(:local, "glaze.unread") == damaged
}
