// Sets of tiles as the bits of one number, which makes a pour quick enough for a search.
import ./tiles { Tile }

// Each row has ten bits. Only the last row may use its tenth, so no row runs into the next.
pub type Mask = u64

// For each letter of a word, the tiles that have it.
pub type Spelling = List<Mask>

const top_row: Mask = 0x3ff

// Whether each tile has a bit of its own. That's so for a cake up to the size of a Grand.
pub fn fits(cake: [Tile]) -> Bool {
  cake.all(tile => tile.row < 6 and tile.column < 5 + tile.row)
    and cake.all(a => cake.all(b => a.row != b.row or a.column != b.column or a == b))
}

pub fn of(tiles: [Tile]) -> Mask {
  var mask: Mask = 0
  for tile in tiles { mask |= u64(1) <<% (10 * tile.row + tile.column) }
  mask
}

pub fn spelling(cake: [Tile], word: [u8]) -> Spelling {
  word.map(letter => of(cake.filter(tile => tile.letter == letter)))
}

pub fn is_within(part: Mask, whole: Mask) -> Bool { part & ~whole == 0 }

// The places that are beside or below any of these.
fn downstream(wet: Mask) -> Mask { (wet <<% 1) | (wet >> 1) | (wet <<% 10) | (wet <<% 11) }

// The tiles that a word runs over, or none of them if no stream finishes it.
pub fn flow(glaze: Mask, word: [Mask]) -> Mask {
  var in_reach = top_row | downstream(glaze), wet: Mask = 0
  for tiles in word {
    wave = tiles & in_reach
    if wave == 0 { return 0 }
    wet |= wave
    in_reach = downstream(wave)
  }

  wet
}

// All that a word could run over, whatever the glaze.
pub fn widest_flow(word: [Mask]) -> Mask { flow(Mask.max_value(), word) }

// Leaves out each mask that's within another, and puts the largest first.
pub fn widest(masks: [Mask]) -> List<Mask> {
  var kept = List<Mask>()
  for mask in masks.sorted_by(it => -it.count_ones()) {
    if not kept.any(other => is_within(mask, other)) { kept.push(mask) }
  }

  kept
}
