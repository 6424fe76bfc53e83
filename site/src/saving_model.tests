// Two tabs make random moves on two cakes, while the storage fills and empties. What's saved, what
// each tab shows and its warning are compared with a model of the rules in README.md.
import json
import random
import test_tabs { BrowserTab, wait }
import ./baker { Order, Tin }
import ./helpers { not_saved, open_first_cake, pour_words, pours, recipe_link, start_over }
import ./medal
import ./moves { Move }
import ./notebook { Attempt, Notebook }
import ./puzzle { Puzzle }

with test_tabs

// `waste` is a word that costs the medal.
data Cake { order: Order, solved: Puzzle, waste: Text }

fn Cake.new(tin: Tin, waste: Str) -> Cake {
  order = Order { tin, number: 1 }
  Cake { order, solved: Puzzle.named(order), waste }
}

// The notes on each cake: those that are saved, and those that each tab has.
data Model { cakes: List<Cake>, saved: List<Attempt>, tabs: List<List<Attempt>>, clashes: Int = 0 }

fn Model.play(edit self, tab: Int, at: Int, move: Move, has_room: Bool) {
  cake = @cakes[at]
  var notebook = Notebook { attempts: [@tabs[tab][at]] }
  notebook.play(cake.order, cake.solved.cake(), move)
  @tabs[tab][at] = notebook.attempt(cake.order)
  if not has_room { return }
  for i in 0..@cakes.size {
    (before, now, others) = (@saved[i], @tabs[tab][i], @tabs[1 - tab][i])
    if now == before { continue }
    if others != before { @clashes += 1 }
    @tabs[1 - tab][i] = if others == before { now } else { both(@cakes[i].solved, now, others) }
    @saved[i] = now
  }
}

fn both(solved: Puzzle, saved: Attempt, unsaved: Attempt) -> Attempt {
  finishes = [saved, unsaved].filter(it => not it.best.is_empty())
  better = finishes.first_where(it => medal.is_held(solved, it))
    else finishes.min_by(it => it.best.size)
    else saved

  var hints = saved.hints
  for word, letters in unsaved.hints {
    if letters > (hints.get(word) else 0) { hints[word] = letters }
  }

  Attempt {
    ..saved,
    hints,
    has_seen_recipe: saved.has_seen_recipe or unsaved.has_seen_recipe,
    words_made_with: saved.help(),
    best: better.best,
    best_made_with: better.best_help(),
  }
}

// Makes a move in the tab, and returns it.
fn make_move(tab: BrowserTab, cake: Cake, notes: Attempt, edit rng: random.Rng) -> Move {
  played = notes.game(cake.solved.cake())
  hint = cake.solved.hint(played, notes.hints) else {
    if rng.chance(0.3) {
      tab.click(recipe_link)
      return :see_recipe
    }

    start_over(tab)
    return :start_over
  }

  if rng.chance(0.1) and not hint.is_complete() {
    tab.click("Hint")
    return :hint(hint.word)
  }

  word = if played.pours.is_empty() and rng.chance(0.4) { cake.waste } else { hint.word }
  pour_words(tab, word)
  :pour(word)
}

test "each move is saved with all of its tab's unsaved work, or the page says that it wasn't" {
  set_time_limit(240s)
  var rng = random.new(each(1, 2))
  cakes: List<Cake> = [Cake(:classic, "me"), Cake(:petite, "he")]
  bare = cakes.map(cake => Attempt { order: cake.order })
  var model = Model { cakes, saved: bare, tabs: [bare, bare] }
  tabs = [open_first_cake(), open_first_cake()]
  for _ in 0..16 {
    (who, at, has_room) = (rng.below(2), Int(rng.chance(0.7)), rng.chance(0.5))
    (tab, cake) = (tabs[who], cakes[at])
    for either in tabs {
      either.set_storage_full(not has_room)
      either.click(cake.order.tin.label)
    }

    for _ in 0..=rng.below(4) {
      if tab.is_visible(not_saved) and rng.chance(0.5) { tab.click("Dismiss") }
      move = make_move(tab, cake, model.tabs[who][at], edit rng)
      model.play(who, at, move, has_room)
      wait(1s)
      stored = json.decode<Notebook>(tab.stored(:local, "glaze") else "\{}")
      expect cakes.map(it => stored.attempt(it.order)) == model.saved
      is_saved = model.tabs[who] == model.saved
      if has_room or not is_saved { expect tab.is_visible(not_saved) == not is_saved }
    }

    for i, either in tabs {
      shown = model.tabs[i][at].game(cake.solved.cake()).pours
      expect pours(either) == shown.map(pour => "{pour.word} +{pour.fresh.size}").join(", ")
    }
  }

  expect model.clashes > 0
}
