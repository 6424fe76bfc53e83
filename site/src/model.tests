// A slow, plain solver to compare with. It pours every word by the game's own rules.
import ./dictionary
import ./flow
import ./game { Game }
import ./tiles { Tile }

// The words that some stream could spell, were the whole cake glazed.
pub fn words_on(cake: [Tile]) -> List<Text> {
  letters = cake.map(tile => tile.letter)
  dictionary.all_where(word => {
    word.bytes.all(letter => letters.has(letter))
      and flow.spread(cake, cake, word).all(wave => not wave.is_empty())
  })
}

// The fewest pours that finish this game, or none if nothing does.
pub fn pours_left(played: Game, words: [Text]) -> Int? {
  var games: List<Game> = [played], seen = Set<List<Bool>>(), pours = 0
  while not games.is_empty() {
    if games.any(it => it.is_finished()) { return pours }
    var next_games = List<Game>()
    for before in games {
      for word in words {
        pour = before.preview(word)
        if pour.refusal() is not none { continue }
        glaze = before.cake.map(tile => before.glazed.has(tile) or pour.fresh.has(tile))
        if not seen.has(glaze) { next_games.push(after(before, word)) }
        seen.add(glaze)
      }
    }

    games = next_games
    pours += 1
  }

  none
}

pub fn after(played: Game, word: Str) -> Game {
  var next = copy played
  expect next.pour(word)
  next
}

// The hint's word, by the rule in README.md.
pub fn hint_word(played: Game, words: [Text], bakers: [Text], given: Map<Text, u8>) -> Text? {
  left = try pours_left(played, words)
  var best = words.filter(word => {
    played.preview(word).refusal() is none and pours_left(after(played, word), words) == left - 1
  })

  best = with_most(best, word => given.get(word) else 0)
  if bakers.first_where(word => best.has(word)) is some(word) { return word }
  with_most(best, word => played.preview(word).fresh.size).min()
}

fn with_most(words: [Text], count: fn(Str) -> Int) -> List<Text> {
  most = words.map(word => count(word)).max()
  words.filter(word => count(word) == most)
}

pub fn undos_needed(played: Game, words: [Text]) -> Int {
  fewest = pours_left(Game(played.cake), words) else panic("the cake can be covered")
  var kept = played.words()
  while pours_left(game.replay(played.cake, kept), words) != fewest - kept.size { _ = kept.pop() }
  played.pours.size - kept.size
}
