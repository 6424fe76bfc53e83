// The cake that's being played, and the word that's being entered.
import ./advice
import ./baker { Order }
import ./flowing
import ./game
import ./tiles { Tile }

pub live order = Order { tin: :classic, number: 1 }
pub live recipe = baker.bake(@order)

var words: List<Text> = []
pub live played = game.replay(@recipe.solution.cake, @words)

pub var entry = ""
var was_tried = false
pub live preview = @played.preview(@entry)
pub live remark = advice.about(@preview, @was_tried)

pub fn enter(typed: Str) {
  @entry = advice.letters_of(typed)
  @was_tried = false
}

// A tile that the word can't go on to begins a new word.
pub fn tap(tile: Tile) {
  so_far = if @preview.can_enter(tile) { @entry } else { "" }
  enter("{so_far}{tile.capital()}")
}

pub fn erase_letter() { enter(@entry[..max(@entry.size - 1, 0)]) }

pub fn pour() {
  if @preview.refusal() is not none {
    @was_tried = true
    return
  }

  flowing.start(@preview)
  @words.push(@entry)
  enter("")
}

// Puts the word back in the field, so that it can be changed or poured again.
pub fn undo() {
  flowing.settle()
  if @words.pop() is some(word) { enter(word) }
}
