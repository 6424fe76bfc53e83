// Plays random moves in two tabs, and compares both with a model that keeps a stack of whole games.
import random
import test_tabs { BrowserTab, css, wait }
import ./game { Game }
import ./helpers { first_cake, open_first_cake, pour_words, pours, score }

with test_tabs

// The first five cover the cake, and the last three never count.
const offered = [
  "stem", "dahlia", "plant", "border", "lily", "me", "mad", "meal", "red", "mem", "stew", "zoo",
]

// `best` is the stack as it was at the best finish.
data Model { games: List<Game>, best: List<Game>? = none }

fn Model.now(self) -> Game { @games[@games.size - 1] }

fn Model.pour(edit self, word: Str) {
  var next = @now()
  if not next.pour(word) { return }
  @games.push(next)
  if next.is_finished() and (@best is none or @games.size < (@best?.size else 0)) { @best = @games }
}

fn Model.offers_best(self) -> Bool { @best is some(best) and best != @games }

fn Model.expect_shown(self, tab: BrowserTab) {
  now = @now()
  record = if @best is some(best) { " {best.size - 1}" } else { "" }
  expect score(tab) == "{now.pours.size} 5{record} {30 - now.glazed.size}"
  expect pours(tab) == now.pours.map(pour => "{pour.word} +{pour.fresh.size}").join(", ")
  expect tab.count(css(".verdict")) == Int(now.glazed.size == 30)
  expect tab.is_visible("Show best") == @offers_best()
}

test "two tabs agree with a model through pours, Undo, hints, Start over, Show best and reloads" {
  set_time_limit(240s)
  var rng = random.new(each(1, 2)), model = Model { games: [Game(first_cake)] }
  tabs = [open_first_cake(), open_first_cake()]
  for _ in 0..70 {
    tab = tabs[rng.below(2)]
    (is_bare, is_finished) = (model.games.size == 1, model.now().is_finished())
    match rng.below(12) {
      0 if not is_bare => {
        tab.click("Undo")
        _ = model.games.pop()
      }
      1 => if tab.is_enabled("Hint") { tab.click("Hint") }
      2 => tab.reload()
      3 if model.offers_best() => {
        tab.click("Show best")
        if not is_bare { tab.click("Replace it") }
        model.games = model.best else panic("it was offered")
      }
      _ if is_finished => {
        tab.click("Start over")
        tab.click("Scrape it off")
        model.games.truncate(1)
      }
      else => {
        word = offered[rng.below(if rng.chance(0.6) { 5 } else { offered.size })]
        pour_words(tab, word)
        model.pour(word)
      }
    }

    wait(100ms)
    for either in tabs { model.expect_shown(either) }
  }

  expect model.best is not none
}
