// What it means for a cake to take some number of pours, by the game's own rules.
// None of it is ever run.
import ./game { counts, covers, glaze_of }
import ./recipe { is_covering }
import ./tiles { Tile }

// Whether the shortest finish from this glaze has just this many pours.
pub spec fn takes(cake: [Tile], glazed: [Tile], pours: Int) -> Bool {
  pours >= 0
    and can_finish(cake, glazed, pours)
    and every fewer in 0..pours { not can_finish(cake, glazed, fewer) }
}

// Whether any built-in words finish the cake, in this many pours or fewer.
pub spec fn can_finish(cake: [Tile], glazed: [Tile], pours: Int) -> Bool {
  is_covered(cake, glazed)
    or (pours > 0
      and any word: Text { can_finish(cake, glaze_after(cake, glazed, word), pours - 1) })
}

pub spec fn is_covered(cake: [Tile], glazed: [Tile]) -> Bool {
  every tile in cake { glazed.has(tile) }
}

pub spec fn glaze_after(cake: [Tile], glazed: [Tile], word: Str) -> [Tile] {
  if not counts(cake, glazed, word) { return glazed }
  glazed + cake.filter(tile => covers(cake, glazed, word, tile))
}

// Any words that cover the cake show that it can be finished from the glaze after the first few.
pub proof fn a_covering_is_a_finish(cake: [Tile], words: [Text], poured: Int) {
  require is_covering(cake, words) and 0 <= poured <= words.size
  claim can_finish(cake, glaze_of(cake, words[..poured]), words.size - poured)
  decreases words.size - poured

  if poured < words.size { a_covering_is_a_finish(cake, words, poured + 1) }
}
