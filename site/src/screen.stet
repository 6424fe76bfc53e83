// Keeps offensive words off the cakes. A cake that spells one is replaced, so adding a word here
// changes what some links and saved games refer to.
import ./tiles { Tile }

const offensive = [
  "bitch", "chink", "cock", "coon", "cunt", "dyke", "fag", "fuck", "gook", "homo", "kike", "nazi",
  "nigg", "paki", "penis", "porn", "rape", "retard", "shit", "slut", "twat", "whore", "wop",
]

// Whether no row has one of those words, read left to right, even inside a longer word.
pub fn passes(cake: [Tile]) -> Bool {
  tiles.to_rows(cake).all(row => {
    letters = row.map(tile => tile.letter)
    not offensive.any(word => letters.contains(word))
  })
}
