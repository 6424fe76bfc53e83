// The cake that's being played, the word that's being entered, and what the player asks for.
import storage
import ./address
import ./advice
import ./baker { Order }
import ./flowing
import ./moves { Move }
import ./notebook { Attempt }
import ./puzzle { Puzzle }
import ./rating { Outcome }
import ./saving
import ./sound
import ./stored
import ./tiles { Tile }

pub live attempt = saving.notes.attempt(address.order)

pub live recipe = baker.bake(address.order)
pub live cake: List<Tile> = @recipe.cake()
pub live solved = Puzzle.of(@recipe)
pub live played = @attempt.game(@cake)
pub live best = @attempt.noted_best(@cake)

// Only a finished cake has a use for this, and it takes a search.
pub live outcome = Outcome.of(@solved, @played, @attempt.help())

pub live can_show_best =
  @best is some(game) and (game != @played or @attempt.best_help() != @attempt.help())

pub var entry = ""
var was_tried = false
pub live preview = @played.preview(@entry)
pub live remark = advice.about(@preview, @was_tried)

live explored = @solved.explored_from(@played)
live next_hint = @explored.hint(@played, @attempt.hints)

// The hint, once its word has a letter given. A player who has taken none never waits for a search.
pub live hint = if not @attempt.hints.is_empty() and @next_hint is some(next) and next.shown > 0 {
  some(next)
} else {
  none
}

// Where the first letter of its word would enter.
pub live hinted: List<Tile> = if @hint is some(next) {
  @played.preview(next.word).waves[0]
} else {
  []
}

pub live undos_needed = @explored.undos_needed(@played)

task leave_the_last_cake {
  restart on address.order

  reset_stage("")
}

pub fn enter(typed: Str) {
  @entry = advice.letters_of(typed)
  @was_tried = false
}

// A tile that the word can't go on to begins a new word.
pub fn tap(tile: Tile) {
  if @played.is_finished() { return }
  so_far = if @preview.can_enter(tile) { @entry } else { "" }
  enter("{so_far}{tile.capital()}")
}

pub fn erase_letter() { enter(@entry[..max(@entry.size - 1, 0)]) }

pub fn is_bare() -> Bool { @played.pours.is_empty() }

// All that a player can ask for that changes the notes.
pub type Request = pour | undo | start_over | show_best | hint | see_recipe | remove(Order)

pub fn carry_out(request: Request) {
  if not catch_up(request) { return }
  match request {
    :pour => pour()
    // The word goes back in the field, so that it can be changed or poured again.
    :undo => if @played.words().last() is some(word) { replace_glaze(:undo, word) }
    :start_over => replace_glaze(:start_over, "")
    :show_best => replace_glaze(:show_best, "")
    :hint => if @next_hint is some(next) and not next.is_complete() { play(:hint(next.word)) }
    :see_recipe => play(:see_recipe)
    :remove(order) => remove(order)
  }
}

// A tab that was asleep can miss what another one saved, so this looks first. It returns false if
// the request has to wait until the player has seen that, and then only earlier work is saved.
fn catch_up(request: Request) -> Bool {
  order = if request is :remove(named) { named } else { address.order }
  seen = saving.notes.attempt(order)
  follow_other_tabs()
  if not has_to_wait(request, seen, saving.notes.attempt(order)) { return true }
  saving.save_unsaved()
  false
}

// Nobody moves on glaze that they haven't seen, or removes a best finish that they haven't.
fn has_to_wait(request: Request, seen: Attempt, now: Attempt) -> Bool {
  match request {
    // The recipe has been opened already, so it counts whatever has changed.
    :see_recipe => false
    :remove(_) => now.words != seen.words or now.best != seen.best
    :pour | :undo | :start_over | :show_best | :hint => now.words != seen.words
  }
}

live other_tabs = storage.watch(stored.key, on.outside_change: follow_other_tabs())

// The pour that's running may no longer be the newest.
fn follow_other_tabs() {
  if saving.read_again() { flowing.settle() }
}

fn pour() {
  if @preview.refusal() is not none {
    @was_tried = true
    return
  }

  flowing.start(@preview)
  sound.play_pour(@preview, flowing.seconds_per_letter, @preview.fresh.size == @played.bare_count())
  play(:pour(@entry))
  enter("")
}

fn replace_glaze(move: Move, word: Str) {
  play(move)
  reset_stage(word)
}

fn play(move: Move) { saving.play(address.order, @cake, move) }

fn remove(order: Order) {
  saving.remove(order)
  if order == address.order and not @attempt.is_started() { reset_stage("") }
}

// When the glaze on show is replaced, its running pour and the word that was being entered go too.
fn reset_stage(word: Str) {
  flowing.settle()
  enter(word)
}
