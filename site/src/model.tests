// A slow, plain solver to compare with. It pours every word by the game's own rules, and skips none.
import ./dictionary
import ./flow
import ./game { Game }
import ./tiles { Tile }

// The words that some stream could spell, were the whole cake glazed.
pub fn words_on(cake: [Tile]) -> List<Text> {
  letters = cake.map(tile => tile.letter)
  dictionary.all_where(word => {
    word.bytes.all(letter => letters.has(letter))
      and flow.spread(cake, cake, word).all(wave => not wave.is_empty())
  })
}

// The fewest pours that finish this game, or none if nothing does.
pub fn pours_left(played: Game, words: [Text]) -> Int? {
  var games: List<Game> = [played], seen = Set<List<Bool>>(), pours = 0
  while not games.is_empty() {
    if games.any(it => it.is_finished()) { return pours }
    var next_games = List<Game>()
    for before in games {
      for word in words {
        pour = before.preview(word)
        if pour.refusal() is not none { continue }
        glaze = before.cake.map(tile => before.glazed.has(tile) or pour.fresh.has(tile))
        if not seen.has(glaze) { next_games.push(after(before, word)) }
        seen.add(glaze)
      }
    }

    games = next_games
    pours += 1
  }

  none
}

pub fn after(played: Game, word: Str) -> Game {
  var next = copy played
  expect next.pour(word)
  next
}
