// A word that begins a shortest finish, which the player is given one letter at a time.

pub data Hint {
  word: Text,
  // How many of its letters have been given.
  shown: Size,
  // The pours that the cake can be done in, counting those that have been made.
  pours_in_all: Size,
}

pub fn Hint.is_complete(self) -> Bool { @shown >= @word.size }

pub fn Hint.text(self) -> Text {
  @word.first_bytes(@shown).upper_ascii().pad_end(@word.size, fill: '_')
}
