// Proves that a pour on masks is a pour by the game's own rules. None of it is ever run.
import ./dictionary
import ./finishing { glaze_after, is_covered }
import ./flow { reaches }
import ./game { counts, covers }
import ./mask {
  Mask, downstream, flow_of, has_places, holds, is_mask_of, is_within, lies_on, spells, top_row,
  wave_at, wet_by,
}
import ./search { after }
import ./tiles { Tile }

// Whether some stream spells all of the word.
pub spec fn is_spelled(cake: [Tile], glazed: [Tile], word: [u8]) -> Bool {
  any tile in cake { reaches(cake, glazed, word, word.size - 1, tile) }
}

// A word that flows is either poured, or covers nothing new.
pub proof fn pours_agree(cake: [Tile], glazed: [Tile], glaze: Mask, word: Str, spelling: [Mask]) {
  require has_places(cake) and is_mask_of(cake, glaze, glazed)
  require spells(cake, spelling, word) and dictionary.has(word)
  claim is_mask_of(cake, after(glaze, spelling), glaze_after(cake, glazed, word))

  flows_agree(cake, glazed, glaze, word, spelling)
  joined_by_tiles(cake, glaze, flow_of(glaze, spelling))
}

pub proof fn flows_agree(cake: [Tile], glazed: [Tile], glaze: Mask, word: [u8], spelling: [Mask]) {
  require has_places(cake) and is_mask_of(cake, glaze, glazed) and spells(cake, spelling, word)
  claim lies_on(cake, flow_of(glaze, spelling))
  claim (flow_of(glaze, spelling) != 0) == is_spelled(cake, glazed, word)
  claim every tile in cake {
    holds(flow_of(glaze, spelling), tile)
      == (is_spelled(cake, glazed, word)
        and any step in 0..word.size { reaches(cake, glazed, word, step, tile) })
  }

  waves_agree(cake, glazed, glaze, word, spelling, word.size - 1)
  wet_tiles_agree(cake, glazed, glaze, word, spelling, word.size)
  within_by_tiles(cake, wave_at(glaze, spelling, word.size - 1), 0)
}

proof fn wet_tiles_agree(
  cake: [Tile],
  glazed: [Tile],
  glaze: Mask,
  word: [u8],
  spelling: [Mask],
  letters: Int,
) {
  require has_places(cake) and is_mask_of(cake, glaze, glazed) and spells(cake, spelling, word)
  require 0 <= letters <= word.size
  claim lies_on(cake, wet_by(glaze, spelling, letters))
  claim every tile in cake {
    holds(wet_by(glaze, spelling, letters), tile)
      == any step in 0..letters { reaches(cake, glazed, word, step, tile) }
  }

  if letters > 0 {
    wet_tiles_agree(cake, glazed, glaze, word, spelling, letters - 1)
    waves_agree(cake, glazed, glaze, word, spelling, letters - 1)
  }
}

proof fn waves_agree(
  cake: [Tile],
  glazed: [Tile],
  glaze: Mask,
  word: [u8],
  spelling: [Mask],
  step: Int,
) {
  require has_places(cake) and is_mask_of(cake, glaze, glazed) and spells(cake, spelling, word)
  require step < word.size
  claim lies_on(cake, wave_at(glaze, spelling, step))
  claim every tile in cake {
    holds(wave_at(glaze, spelling, step), tile) == reaches(cake, glazed, word, step, tile)
  }

  if step == 0 {
    downstream_by_tiles(cake, glaze)
    top_row_by_tiles(cake, downstream(glaze))
    shared_by_tiles(cake, spelling[0], top_row | downstream(glaze))
  } else if step > 0 {
    waves_agree(cake, glazed, glaze, word, spelling, step - 1)
    downstream_by_tiles(cake, wave_at(glaze, spelling, step - 1))
    shared_by_tiles(cake, spelling[step], downstream(wave_at(glaze, spelling, step - 1)))
  }
}

pub proof fn finishes_agree(cake: [Tile], whole: Mask, glazed: [Tile], glaze: Mask) {
  require has_places(cake) and is_mask_of(cake, whole, cake) and is_mask_of(cake, glaze, glazed)
  claim is_within(whole, glaze) == is_covered(cake, glazed)
}

proof fn downstream_by_tiles(cake: [Tile], wet: Mask) {
  require has_places(cake) and lies_on(cake, wet)
  claim every tile in cake {
    holds(downstream(wet), tile) == any from in cake { holds(wet, from) and from.runs_into(tile) }
  }
}

proof fn top_row_by_tiles(cake: [Tile], others: Mask) {
  require has_places(cake)
  claim every tile in cake {
    holds(top_row | others, tile) == (tile.row == 0 or holds(others, tile))
  }
}

proof fn joined_by_tiles(cake: [Tile], a: Mask, b: Mask) {
  require lies_on(cake, a) and lies_on(cake, b)
  claim lies_on(cake, a | b)
  claim every tile in cake { holds(a | b, tile) == (holds(a, tile) or holds(b, tile)) }
}

proof fn shared_by_tiles(cake: [Tile], a: Mask, b: Mask) {
  require lies_on(cake, a)
  claim lies_on(cake, a & b)
  claim every tile in cake { holds(a & b, tile) == (holds(a, tile) and holds(b, tile)) }
}

pub proof fn within_by_tiles(cake: [Tile], part: Mask, whole: Mask) {
  require lies_on(cake, part)
  claim is_within(part, whole) == every tile in cake {
    if holds(part, tile) { holds(whole, tile) }
  }
}
