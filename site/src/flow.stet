// How glaze spreads over a cake, one letter at a time.
import ./tiles { Tile, are_neighbors }

// The tiles that glaze enters on one letter of a word.
pub type Wave = List<Tile>

// Returns a wave for each letter of the word. Once every stream has stalled, the rest are empty.
pub fn spread(cake: [Tile], glazed: [Tile], word: [u8]) -> List<Wave> {
  claim is_flow(cake, glazed, word, result)
  claim every step, wave in result {
    wave == cake.filter(tile => reaches(cake, glazed, word, step, tile))
  }

  var waves = List<Wave>()
  for step, letter in word {
    invariant waves.size == step

    // Each wave so far holds just the tiles that the glaze reaches on its letter.
    invariant every done in 0..step { is_wave(cake, glazed, word, done, waves[done]) }

    wave = if step == 0 {
      cake.filter(tile => tile.letter == letter and tile.is_fed_by(glazed))
    } else {
      cake.filter(tile => tile.letter == letter and waves[step - 1].any(wet => wet.runs_into(tile)))
    }

    prove every tile: Tile { wave.has(tile) == reaches(cake, glazed, word, step, tile) } by {
      if step > 0 {
        follows_wave(cake, glazed, word, step, waves[step - 1], tile)
      }
    }

    waves.push(wave)
  }

  waves
}

pub spec fn is_flow(cake: [Tile], glazed: [Tile], word: [u8], waves: [Wave]) -> Bool {
  waves.size == word.size
    and every step in 0..word.size { is_wave(cake, glazed, word, step, waves[step]) }
}

pub spec fn is_wave(cake: [Tile], glazed: [Tile], word: [u8], step: Int, wave: [Tile]) -> Bool {
  every tile: Tile { wave.has(tile) == reaches(cake, glazed, word, step, tile) }
}

// Whether glaze enters this tile on the letter at `step`.
pub spec fn reaches(cake: [Tile], glazed: [Tile], word: [u8], step: Int, tile: Tile) -> Bool {
  if step < 0 or step >= word.size or not cake.has(tile) or tile.letter != word[step] {
    return false
  }

  if step == 0 {
    return tile.row == 0 or any wet in glazed { wet.runs_into(tile) }
  }

  any wet in cake {
    wet.runs_into(tile) and reaches(cake, glazed, word, step - 1, wet)
  }
}

// The rule as the brief puts it. A stream starts next to the glaze, spells the start of the word
// with one neighboring tile for each letter, and never climbs.
pub spec fn is_stream(cake: [Tile], glazed: [Tile], word: [u8], path: [Tile]) -> Bool {
  1 <= path.size <= word.size
    and (path[0].row == 0
      or any wet in glazed { are_neighbors(wet, path[0]) and wet.row <= path[0].row })
    and every i in 0..path.size { cake.has(path[i]) and path[i].letter == word[i] }
    and every i in 1..path.size {
      are_neighbors(path[i - 1], path[i]) and path[i - 1].row <= path[i].row
    }
}

// Glaze runs down every stream.
pub proof fn every_stream_is_followed(cake: [Tile], glazed: [Tile], word: [u8], path: [Tile]) {
  require is_stream(cake, glazed, word, path)
  claim every step in 0..path.size { reaches(cake, glazed, word, step, path[step]) }
}

// Glaze goes nowhere else: each tile that it enters is at the end of a stream.
pub proof fn only_streams_are_followed(
  cake: [Tile],
  glazed: [Tile],
  word: [u8],
  step: Int,
  tile: Tile,
) {
  require reaches(cake, glazed, word, step, tile)

  spec path = stream_to(cake, glazed, word, step, tile)
  claim is_stream(cake, glazed, word, path) and path.size == step + 1 and path[step] == tile

  if step > 0 and feeder(cake, glazed, word, step, tile) is some(wet) {
    only_streams_are_followed(cake, glazed, word, step - 1, wet)
  }
}

// Traces the glaze on a tile back to where it started.
spec fn stream_to(cake: [Tile], glazed: [Tile], word: [u8], step: Int, tile: Tile) -> [Tile] {
  if step <= 0 { return [tile] }
  wet = feeder(cake, glazed, word, step, tile) else return [tile]
  stream_to(cake, glazed, word, step - 1, wet) + [tile]
}

spec fn feeder(cake: [Tile], glazed: [Tile], word: [u8], step: Int, tile: Tile) -> Tile? {
  cake.first_where(wet => wet.runs_into(tile) and reaches(cake, glazed, word, step - 1, wet))
}

proof fn follows_wave(
  cake: [Tile],
  glazed: [Tile],
  word: [u8],
  step: Int,
  previous: [Tile],
  tile: Tile,
) {
  require 0 < step < word.size and is_wave(cake, glazed, word, step - 1, previous)
  claim reaches(cake, glazed, word, step, tile)
    == (cake.has(tile) and tile.letter == word[step] and previous.any(wet => wet.runs_into(tile)))
}

// More glaze on the cake never stops a stream.
pub proof fn more_glaze_only_helps(
  cake: [Tile],
  less: [Tile],
  more: [Tile],
  word: [u8],
  step: Int,
  tile: Tile,
) {
  require every wet in less { more.has(wet) }
  require reaches(cake, less, word, step, tile)
  claim reaches(cake, more, word, step, tile)

  if step > 0 and feeder(cake, less, word, step, tile) is some(wet) {
    more_glaze_only_helps(cake, less, more, word, step - 1, wet)
  }
}

// Where the glaze has got to doesn't depend on the letters that are still to come.
pub proof fn later_letters_change_nothing(
  cake: [Tile],
  glazed: [Tile],
  word: [u8],
  longer: [u8],
  step: Int,
) {
  require 0 <= step < word.size <= longer.size and longer[..word.size] == word
  claim every tile in cake {
    reaches(cake, glazed, word, step, tile) == reaches(cake, glazed, longer, step, tile)
  }

  if step > 0 {
    later_letters_change_nothing(cake, glazed, word, longer, step - 1)
  }
}
