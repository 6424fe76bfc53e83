// Plays random moves in two tabs, and compares both with a model that keeps a stack of whole games.
import random
import test_tabs { BrowserTab, css, wait }
import ./game { Game }
import ./helpers {
  first_cake, open_first_cake, open_shelf, pour_words, pours, recipe_link, remove_cake, said, score,
  short_game, verdict, words_of,
}

with test_tabs

// The first five cover the cake, and the last three never count.
const offered = words_of("{short_game} me mad meal red mem stew zoo")

const fewest = 5

// What's on the cake. Once that's finished, `said` is how its verdict begins.
data Stack { games: List<Game>, said: Text = "", has_medal: Bool = false }

data Model { shown: Stack, best: Stack? = none, hints: Int = 0, has_seen_recipe: Bool = false }

fn Model.now(self) -> Game { @shown.games[@shown.games.size - 1] }

fn Model.pour(edit self, word: Str) {
  var next = @now()
  if not next.pour(word) { return }
  @shown.games.push(next)
  if not next.is_finished() { return }
  hints = if @hints == 0 { "" } else { " and {@hints.with_noun("hint", "hints")}" }
  mark = if @has_seen_recipe { ", after seeing the recipe" } else { "" }
  @shown.said = "It took {next.pours.size} pours{hints}{mark}"
  @shown.has_medal = next.pours.size == fewest and @hints == 0 and not @has_seen_recipe
  if @best is some(best) and best.games.size <= @shown.games.size { return }
  @best = @shown
}

fn Model.offers_best(self) -> Bool { @best is some(best) and best != @shown }

fn Model.offers_removal(self) -> Bool {
  if @best is some(best) { not best.has_medal } else { @shown.games.size > 1 }
}

fn Model.expect_shown(self, tab: BrowserTab) {
  now = @now()
  record = if @best is some(best) { " {best.games.size - 1}" } else { "" }
  expect score(tab) == "{now.pours.size} 5{record} {30 - now.glazed.size}"
  expect pours(tab) == now.pours.map(pour => "{pour.word} +{pour.fresh.size}").join(", ")
  expect tab.count(css(".verdict")) == Int(now.glazed.size == 30)
  beginning = if now.is_finished() { @shown.said } else { "" }
  expect said(tab).cut('.').0 == beginning
  expect verdict(tab).contains("🥇") == (now.is_finished() and @shown.has_medal)
  expect verdict(tab).ends_with("in fewer.") == (now.is_finished() and now.pours.size == fewest)
  expect tab.is_visible("Show best") == @offers_best()
}

test "two tabs agree with a model through every kind of move, removals and reloads" {
  set_time_limit(240s)
  (seed, may_remove) = each((1, false), (2, false), (3, true))
  var rng = random.new(seed), model = Model { shown: Stack { games: [Game(first_cake)] } }
  var has_removed_best = false
  tabs = [open_first_cake(), open_first_cake()]
  for _ in 0..70 {
    tab = tabs[rng.below(2)]
    (is_bare, is_finished) = (model.shown.games.size == 1, model.now().is_finished())
    match rng.below(12) {
      0 if not is_bare => {
        tab.click("Undo")
        _ = model.shown.games.pop()
      }
      1 => if tab.is_enabled("Hint") {
        tab.click("Hint")
        model.hints += 1
      }
      2 => tab.reload()
      3 if model.offers_best() => {
        tab.click("Show best")
        if not is_bare { tab.click("Replace it") }
        model.shown = model.best else panic("it was offered")
      }
      9 if may_remove and model.offers_removal() => {
        open_shelf(tab)
        remove_cake(tab, "Classic No. 1")
        tab.click("Close")
        model.shown.games.truncate(1)
        if model.best is not none { has_removed_best = true }
        model.best = none
      }
      4..=8 if is_finished => {
        tab.click(recipe_link)
        model.has_seen_recipe = true
      }
      _ if is_finished => {
        helpers.start_over(tab)
        model.shown.games.truncate(1)
      }
      else => {
        word = offered[rng.below(if rng.chance(0.6) { 5 } else { offered.size })]
        pour_words(tab, word)
        model.pour(word)
      }
    }

    wait(100ms)
    for either in tabs { model.expect_shown(either) }
  }

  expect if may_remove { has_removed_best } else { model.best is not none }
}
