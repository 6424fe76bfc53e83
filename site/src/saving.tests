// Plays on while the browser's storage is full, and after there's room again.
import test_tabs { BrowserTab, wait }
import ./helpers { not_saved, open_cake, open_first_cake, pour_words, pours, score, shelved }

with test_tabs

// Classic 1 has STEM, which is saved, and DAHLIA, which isn't. The storage is still full.
fn with_unsaved_pour() -> BrowserTab {
  tab = open_first_cake()
  pour_words(tab, "stem")
  tab.set_storage_full(true)
  pour_words(tab, "dahlia")
  expect tab.is_visible(not_saved)
  tab.click("Dismiss")
  wait(1s)
  expect not tab.is_visible(not_saved)
  tab
}

test "once there's room, a tab saves its work, and keeps what another has saved" {
  set_time_limit(120s)
  tab = with_unsaved_pour()
  tab.set_storage_full(false)
  pour_words(open_cake("classic", 8), "pier")
  pour_words(tab, "plant border lily")
  expect not tab.is_visible(not_saved)
  tab.reload()
  expect shelved(tab) == ["★★★🥇 5 pours", "24 tiles to go"]
}

test "each failed save warns, and where two tabs changed one cake, the saved pours stand" {
  set_time_limit(120s)
  tab = with_unsaved_pour()
  pour_words(tab, "plant")
  expect tab.is_visible(not_saved)
  tab.set_storage_full(false)
  other = open_first_cake()
  expect pours(other) == "stem +7"
  pour_words(other, "mad")
  wait(100ms)
  expect pours(tab) == "stem +7, mad +3" and score(tab) == "2 5 20"
  pour_words(tab, "dahlia")
  tab.reload()
  expect pours(tab) == "stem +7, mad +3, dahlia +5" and score(tab) == "3 5 15"
}
