// The cake that's being played, and the word that's being entered.
import storage
import ./address
import ./advice { Hint }
import ./baker
import ./flowing
import ./game
import ./notebook { Attempt, Notebook }
import ./recipe { Recipe }
import ./sound
import ./tiles { Tile }

pub live saved = storage.slot("glaze", Notebook {}, on.outside_change: flowing.settle())
pub live attempt = @saved.value.attempt(address.order)

pub live recipe = baker.bake(address.order)
pub live played = game.replay(@recipe.solution.cake, @attempt.words)

pub live best = Recipe.of(@recipe.solution.cake, @attempt.best)?.solution

pub var entry = ""
var was_tried = false
pub live preview = @played.preview(@entry)
pub live remark = advice.about(@preview, @was_tried)

pub live hint = @recipe.next_word(@played.glazed)
  .map(word => { Hint { word, shown: @attempt.hints.get(word) else 0 } })

task leave_the_last_cake {
  restart on address.order

  flowing.settle()
  enter("")
}

pub fn enter(typed: Str) {
  @entry = advice.letters_of(typed)
  @was_tried = false
}

// A tile that the word can't go on to begins a new word.
pub fn tap(tile: Tile) {
  if @played.is_finished() { return }
  so_far = if @preview.can_enter(tile) { @entry } else { "" }
  enter("{so_far}{tile.capital()}")
}

pub fn erase_letter() { enter(@entry[..max(@entry.size - 1, 0)]) }

pub fn pour() {
  if @preview.refusal() is not none {
    @was_tried = true
    return
  }

  flowing.start(@preview)
  sound.play_pour(@preview, flowing.seconds_per_letter, @preview.fresh.size == @played.bare_count())
  save(Attempt { ..@attempt, words: @played.words() + [@entry] })
  if @played.is_finished() and @played.pours.size <= (@best?.pours.size else @played.pours.size) {
    save(Attempt { ..@attempt, best: @played.words() })
  }

  enter("")
}

// Puts the word back in the field, so that it can be changed or poured again.
pub fn undo() {
  flowing.settle()
  var words = @played.words()
  last = words.pop() else return
  save(Attempt { ..@attempt, words })
  enter(last)
}

// The hints are kept, since the player has seen them.
pub fn start_over() {
  flowing.settle()
  save(Attempt { ..@attempt, words: [] })
  enter("")
}

pub fn take_hint() {
  next = @hint else return
  if next.is_complete() { return }
  var hints = @attempt.hints
  hints[next.word] = u8(next.shown + 1)
  save(Attempt { ..@attempt, hints })
}

fn save(attempt: Attempt) { @saved.change(it => it.record(attempt)) }
