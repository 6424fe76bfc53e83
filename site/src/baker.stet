// Invents cakes. The baker starts with blank tiles, and letters them by pouring words over them.
// That's only a proposal: `Recipe.of` then plays the words by the real rules, and has the last say.
import random { Rng }
import ./dictionary
import ./flow { Wave }
import ./game
import ./recipe { Recipe }
import ./screen
import ./themes { Theme }
import ./tiles { Tile }

const blank = u8('.')
const trials_per_word = 50
const batch_size = 5

pub table Tin | label: Str | top_row: Size | rows: Size | par: Size {
  petite      | "Petite"   | 3             | 4          | 3
  classic     | "Classic"  | 4             | 5          | 5
  grand       | "Grand"    | 5             | 6          | 7
}

pub type CakeNumber = Int where 1 <= it <= 999_999

// Names a cake. The same order always gives the same cake, on any device.
pub data Order { tin: Tin, number: CakeNumber }

pub fn Order.name(self) -> Text { "{@tin.label} No. {@number}" }

// The themes take turns, and the three tins of one number each get their own.
pub fn Order.theme(self) -> Theme { Theme.all[(@number + 3 * Int(@tin)) % Theme.all.size] }

// Bakes a small batch, and serves the cake that hides the most words for the player to find. The
// screen comes after the baking, so that a cake which fails it has no effect on the others.
pub fn bake(order: Order) -> Recipe {
  claim result.par() == order.tin.par
  claim screen.passes(result.cake())

  var rng = random.stream(order.number, Int(order.tin))
  loop {
    decent = bake_batch(order, edit rng).filter(recipe => screen.passes(recipe.cake()))
    if decent.max_by(it => word_count(it.cake(), it.cake(), "")) is some(best) { return best }
  }
}

fn bake_batch(order: Order, edit rng: Rng) -> List<Recipe> {
  claim every recipe in result { recipe.par() == order.tin.par }

  var batch = List<Recipe>()
  words = order.theme().words()
  while batch.size < batch_size {
    if try_baking(order.tin, words, edit rng) is some(recipe) { batch.push(recipe) }
  }

  batch
}

// Counts the words that begin with `prefix`, and go on from a tile in reach.
fn word_count(cake: [Tile], in_reach: [Tile], prefix: Str) -> Int {
  var count = if dictionary.has(prefix) { 1 } else { 0 }
  for letter in Set.of(in_reach.map(tile => tile.letter)) {
    longer = "{prefix}{Char(letter)}"
    if not dictionary.has_prefix(longer) { continue }
    wave = in_reach.filter(tile => tile.letter == letter)
    count += word_count(cake, downstream(cake, wave), longer)
  }

  count
}

fn downstream(cake: [Tile], wave: [Tile]) -> List<Tile> {
  cake.filter(tile => wave.any(wet => wet.runs_into(tile)))
}

fn try_baking(tin: Tin, choices: [Text], edit rng: Rng) -> Recipe? {
  var cake = blank_cake(tin), words = List<Text>()
  for words_left in reverse 1..=tin.par {
    share = cake.count(tile => tile.letter == blank).ceil_div(words_left)
    unused = choices.filter(word => not words.has(word))
    best = try best_trial(cake, unused, share, edit rng)
    cake = best.cake
    words.push(best.word)
  }

  fill_gaps(edit cake, words)
  recipe = try Recipe.of(cake, words)
  if recipe.par() == tin.par { recipe } else { none }
}

fn blank_cake(tin: Tin) -> List<Tile> {
  var cake = List<Tile>()
  for row in 0..tin.rows {
    for column in 0..tin.top_row + row { cake.push(Tile { row, column, letter: blank }) }
  }

  cake
}

// One way to lay a word on the cake.
data Trial { word: Text, cake: List<Tile>, score: Int }

// Tries some words, to find one that letters about `share` of the blank tiles.
fn best_trial(cake: [Tile], choices: [Text], share: Int, edit rng: Rng) -> Trial? {
  lettered = cake.filter(tile => tile.letter != blank)
  starts = cake.filter(tile => tile.is_fed_by(lettered))
  var trials = List<Trial>()
  for _ in 0..trials_per_word {
    word = try rng.choice(choices)
    if lay_word(cake, starts, word, share, edit rng) is some(trial) { trials.push(trial) }
  }

  trials.max_by(trial => trial.score)
}

// Letters blank tiles so that the word can be poured. Returns none if it runs out of room.
fn lay_word(cake: [Tile], starts: [Tile], word: Str, share: Int, edit rng: Rng) -> Trial? {
  var lettered: List<Tile> = cake, in_reach: List<Tile> = starts, wave = Wave(), laid = 0
  for step, letter in word.bytes {
    wave = in_reach.filter(tile => tile.letter == letter)
    needed = if wave.is_empty() { 1 } else { 0 }
    wanted = max(needed, (share - laid + rng.below(3)) / (word.size - step))
    for tile in pick_blanks(in_reach, if step == 0 { needed } else { wanted }, edit rng) {
      set_letter(edit lettered, tile, letter)
      wave.push(tile)
      laid += 1
    }

    if wave.is_empty() { return none }
    in_reach = downstream(lettered, wave)
  }

  // A good word is long, ends in several streams, and takes its share of the cake. It doesn't
  // strand blank tiles, or put a letter next to its twin, which leaves the player fewer words.
  merits = word.size + 3 * min(wave.size, 3)
  faults = 3 * (laid - share).abs() + 2 * stranded_count(lettered) + 2 * twin_count(lettered)
  Trial { word, cake: lettered, score: merits - faults }
}

// Mostly picks the higher tiles, since glaze can't come back for them.
fn pick_blanks(in_reach: [Tile], count: Int, edit rng: Rng) -> List<Tile> {
  var ranked = List<(Int, Tile)>()
  for tile in in_reach {
    if tile.letter == blank { ranked.push((tile.row * 2 + rng.below(5), tile)) }
  }

  ranked.sort_by(((rank, _)) => rank)
  ranked.truncate(min(count, ranked.size))
  ranked.map(((_, tile)) => tile)
}

fn stranded_count(cake: [Tile]) -> Int {
  blanks = cake.filter(tile => tile.letter == blank)
  blanks.count(tile => not blanks.any(other => tile.runs_into(other) or other.runs_into(tile)))
}

fn twin_count(cake: [Tile]) -> Int {
  lettered = cake.filter(tile => tile.letter != blank)
  lettered.sum(
    tile => lettered.count(other => other.letter == tile.letter and tile.runs_into(other))
  )
}

// Gives each leftover tile a letter that makes it a side stream of some word.
fn fill_gaps(edit cake: List<Tile>, words: [Text]) {
  for gap in cake.filter(tile => tile.letter == blank) {
    if side_stream_letter(cake, words, gap) is some(letter) { set_letter(edit cake, gap, letter) }
  }
}

fn side_stream_letter(cake: [Tile], words: [Text], gap: Tile) -> u8? {
  for pour in game.replay(cake, words).pours {
    for step in reverse 1..pour.word.size {
      if pour.waves[step - 1].any(wet => wet.runs_into(gap)) { return pour.word[step] }
    }
  }

  none
}

fn set_letter(edit cake: [Tile], at: Tile, letter: u8) {
  for edit tile in cake {
    if tile.row == at.row and tile.column == at.column { tile.letter = letter }
  }
}
