// The cake that's being played, and the word that's being entered.
import ./address
import ./advice
import ./baker { Order }
import ./flowing
import ./moves { Move }
import ./puzzle { Puzzle }
import ./rating { Outcome }
import ./saving
import ./sound
import ./tiles { Tile }

pub live attempt = saving.kept.attempt(address.order)

pub live recipe = baker.bake(address.order)
pub live cake: List<Tile> = @recipe.cake()
pub live solved = Puzzle.of(@recipe)
pub live played = @attempt.game(@cake)
pub live best = @attempt.noted_best(@cake)

// Only a finished cake has a use for this, and it takes a search.
pub live outcome = Outcome.of(@solved, @played, @attempt.help())

pub live can_show_best =
  @best is some(game) and (game != @played or @attempt.best_help() != @attempt.help())

pub var entry = ""
var was_tried = false
pub live preview = @played.preview(@entry)
pub live remark = advice.about(@preview, @was_tried)

live explored = @solved.explored_from(@played)
live next_hint = @explored.hint(@played, @attempt.hints)

// The hint, once its word has a letter given. A player who has taken none never waits for a search.
pub live hint = if not @attempt.hints.is_empty() and @next_hint is some(next) and next.shown > 0 {
  some(next)
} else {
  none
}

// Where the first letter of its word would enter.
pub live hinted: List<Tile> = if @hint is some(next) {
  @played.preview(next.word).waves[0]
} else {
  []
}

pub live undos_needed = @explored.undos_needed(@played)

task leave_the_last_cake {
  restart on address.order

  flowing.settle()
  enter("")
}

pub fn enter(typed: Str) {
  @entry = advice.letters_of(typed)
  @was_tried = false
}

// A tile that the word can't go on to begins a new word.
pub fn tap(tile: Tile) {
  if @played.is_finished() { return }
  so_far = if @preview.can_enter(tile) { @entry } else { "" }
  enter("{so_far}{tile.capital()}")
}

pub fn erase_letter() { enter(@entry[..max(@entry.size - 1, 0)]) }

pub fn pour() {
  if not catch_up() { return }
  if @preview.refusal() is not none {
    @was_tried = true
    return
  }

  flowing.start(@preview)
  sound.play_pour(@preview, flowing.seconds_per_letter, @preview.fresh.size == @played.bare_count())
  play(:pour(@entry))
  enter("")
}

// Puts the word back in the field, so that it can be changed or poured again.
pub fn undo() {
  if not catch_up() { return }
  flowing.settle()
  last = @played.words().last() else return
  play(:undo)
  enter(last)
}

pub fn start_over() {
  if not catch_up() { return }
  flowing.settle()
  play(:start_over)
  enter("")
}

pub fn show_best() {
  if not catch_up() { return }
  flowing.settle()
  play(:show_best)
  enter("")
}

pub fn is_bare() -> Bool { @played.pours.is_empty() }

pub fn take_hint() {
  if not catch_up() { return }
  if @next_hint is some(next) and not next.is_complete() { play(:hint(next.word)) }
}

// The player has seen it, so this counts even if another tab has changed the glaze.
pub fn see_recipe() {
  saving.read_again()
  play(:see_recipe)
}

// As with any move, a tab that has missed pours on this cake only shows them.
pub fn remove(order: Order) {
  seen = saving.kept.attempt(order)
  saving.read_again()
  now = saving.kept.attempt(order)
  if now.words != seen.words or now.best != seen.best { return saving.save_unsaved() }

  its_puzzle = Puzzle.named(order)
  saving.change(order, it => it.remove(order, its_puzzle))
  if order == address.order and not @attempt.is_started() {
    flowing.settle()
    enter("")
  }
}

// Returns false if another tab turns out to have changed the glaze, so that nobody moves on a cake
// that they haven't seen. The move then goes no further than saving earlier work.
fn catch_up() -> Bool {
  seen = @attempt.words
  saving.read_again()
  if @attempt.words == seen { return true }
  saving.save_unsaved()
  false
}

fn play(move: Move) {
  (order, tiles) = (address.order, @cake)
  saving.change(order, it => it.play(order, tiles, move))
}
