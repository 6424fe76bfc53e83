import test_tabs { BrowserTab, css, open_tab }
import ./helpers {
  canvas, canvas_scale, first_address, first_cake, open_cake, open_first_cake, position, pour_words,
  pours, remark,
}

with test_tabs

fn on_screen(tab: BrowserTab, row: Int, column: Int) -> Point {
  tile = first_cake.first_where(it => it.row == row and it.column == column) else panic("no tile")
  position(tile) * canvas_scale(tab)
}

fn move_to(tab: BrowserTab, row: Int, column: Int) {
  at = on_screen(tab, row, column)
  tab.point_at(canvas(), at.x, at.y)
}

fn click_tiles(tab: BrowserTab, places: [(Int, Int)]) {
  for (row, column) in places {
    move_to(tab, row, column)
    tab.pointer_down()
    tab.pointer_up()
  }
}

test "clicking tiles spells a word, and Enter pours it" {
  tab = open_tab(first_address)
  click_tiles(tab, [(0, 0), (0, 1), (1, 1), (1, 2)])
  expect tab.value("Word") == "stem"
  tab.press("enter")
  expect pours(tab) == "stem +7"
}

test "a tile that the word can't go on to begins a new word" {
  tab = open_tab(first_address)
  click_tiles(tab, [(0, 0), (0, 1), (0, 3)])
  expect tab.value("Word") == "m"
  click_tiles(tab, [(4, 0)])
  expect remark(tab) == "There is no O within reach of the glaze."
}

test "a drag spells a word, never climbs, and ends when the button is let go" {
  tab = open_tab(first_address)
  move_to(tab, 0, 3)
  tab.pointer_down()
  for (row, column) in [(1, 3), (1, 3), (0, 2), (1, 3), (1, 4)] { move_to(tab, row, column) }
  expect tab.value("Word") == "mad"
  tab.pointer_up()
  move_to(tab, 2, 5)
  expect tab.value("Word") == "mad"
}

test "a finger spells without bringing up the keyboard, and can be interrupted" {
  tab = open_cake(:classic, 1, has_touch_screen: true)
  (m, a) = (on_screen(tab, 0, 3), on_screen(tab, 1, 3))
  tab.finger_down(canvas(), m.x, m.y)
  tab.finger_move(canvas(), a.x, a.y)
  tab.cancel_touch()
  move_to(tab, 1, 4)
  expect tab.value("Word") == "ma"
  tab.tap("Erase a letter")
  expect tab.value("Word") == "m" and not tab.is_focused("Word")
}

test "letters go into the word wherever the focus is, and Escape clears it" {
  tab = open_tab(first_address)
  expect tab.is_focused("Word")
  tab.focus("Pour")
  for key in ["s", "t"] { tab.press(key) }
  expect tab.value("Word") == "st"
  tab.press("escape")
  expect tab.value("Word") == ""
}

test "the browser's own shortcuts, and clicks beside the tiles, spell nothing" {
  tab = open_tab(first_address)
  click_tiles(tab, [(0, 0)])
  tab.focus("Pour")
  for keys in ["ctrl+c", "meta+c", "alt+c", "7"] { tab.press(keys) }
  tab.right_click(canvas())
  tab.point_at(canvas(), 5.0, 5.0)
  tab.pointer_down()
  tab.pointer_up()
  expect tab.value("Word") == "s"
}

test "a screen reader is given the rows, with the glaze and the preview" {
  tab = open_tab(first_address)
  pour_words(tab, "me")
  tab.type("Word", "mad")
  rows = tab.texts(css("#rows li"))
  expect rows[..2] == ["S, T, E glazed, M glazed", "M, E, M marked, A marked, D marked"]
  expect rows.size == 5 and rows[4] == "O, R, D, E, R, L, Y, Y"
}

test "a screen reader isn't told that a refused word marks any tile" {
  tab = open_tab(first_address)
  tab.type("Word", "stew")
  expect tab.texts(css("#rows li"))[0] == "S outlined, T outlined, E outlined, M"
}

// The places of the tiles that a screen reader describes with this word.
fn described_as(tab: BrowserTab, state: Str) -> List<Int> {
  tiles = tab.texts(css("#rows li")).join(", ").split_text(", ").list().map(tile => Text(tile))
  List.filled_by(tiles.size, at => at).filter(at => tiles[at].ends_with(state))
}

// Among these are half words, words that stall or cover nothing new, and words that count.
test "the tiles that a screen reader calls marked are just those that Enter then glazes" {
  set_time_limit(120s)
  tab = open_first_cake()
  for word in "stew meats met dahlias plant border".words() {
    for size in 1..=word.size {
      tab.type("Word", word[..size])
      (marked, glazed) = (described_as(tab, "marked"), described_as(tab, "glazed"))
      tab.press("enter")
      expect described_as(tab, "glazed") == (glazed + marked).sorted()
    }
  }

  expect described_as(tab, "glazed").size > 20
}
