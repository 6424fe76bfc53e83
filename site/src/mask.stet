// Sets of tiles as the bits of one number, which makes a pour quick enough for a search.
import ./tiles { Tile }

// Each row has ten bits. Only the last row may use its tenth, so no row runs into the next.
pub type Mask = u64

// For each letter of a word, the tiles that have it.
pub type Spelling = List<Mask>

pub const everywhere = Mask.max_value()
pub const top_row: Mask = 0x3ff

// Whether each tile has a bit of its own. That's so for a cake up to the size of a Grand.
pub fn fits(cake: [Tile]) -> Bool {
  claim result == has_places(cake)

  cake.all(tile => tile.row < 6 and tile.column < 5 + tile.row)
    and cake.all(a => cake.all(b => a.row != b.row or a.column != b.column or a == b))
}

// The mask of some of the cake's tiles.
pub fn of(cake: [Tile], tiles: [Tile]) -> Mask {
  proved require has_places(cake) and every tile in tiles { cake.has(tile) }
  claim is_mask_of(cake, result, tiles)

  var mask: Mask = 0
  for tile in tiles { mask |= u64(1) <<% (10 * tile.row + tile.column) }
  mask
}

pub fn spelling(cake: [Tile], word: [u8]) -> Spelling {
  proved require has_places(cake)
  claim spells(cake, result, word)

  word.map(letter => of(cake, cake.filter(tile => tile.letter == letter)))
}

pub fn is_within(part: Mask, whole: Mask) -> Bool { part & ~whole == 0 }

// The places that are beside or below any of these.
pub fn downstream(wet: Mask) -> Mask { (wet <<% 1) | (wet >> 1) | (wet <<% 10) | (wet <<% 11) }

// The tiles that a word runs over, or none of them if no stream finishes it.
pub fn flow(glaze: Mask, word: [Mask]) -> Mask {
  claim result == flow_of(glaze, word)

  var in_reach = top_row | downstream(glaze), wet: Mask = 0
  for step, tiles in word {
    invariant wet == wet_by(glaze, word, step)
    invariant in_reach
      == if step == 0 {
        top_row | downstream(glaze)
      } else {
        downstream(wave_at(glaze, word, step - 1))
      }

    invariant step == 0 or wave_at(glaze, word, step - 1) != 0

    wave = tiles & in_reach
    if wave == 0 {
      proof a_stall_lasts(glaze, word, step, word.size - 1)
      return 0
    }

    wet |= wave
    in_reach = downstream(wave)
  }

  wet
}

// All that a word could run over, whatever the glaze.
pub fn widest_flow(word: [Mask]) -> Mask { flow(everywhere, word) }

// Leaves out each mask that's within another, and puts the largest first.
pub fn widest(masks: [Mask]) -> List<Mask> {
  claim every mask in masks {
    any wider in result { is_within(mask, wider) }
  }

  claim every mask in result { masks.has(mask) }

  var kept = List<Mask>()
  for mask in masks.sorted_by(it => -it.count_ones()) {
    if not kept.any(other => is_within(mask, other)) { kept.push(mask) }
  }

  kept
}

pub spec fn place_of(tile: Tile) -> Int { 10 * tile.row + tile.column }
pub spec fn holds(mask: Mask, tile: Tile) -> Bool { has_bit(mask, place_of(tile)) }

pub spec fn has_places(cake: [Tile]) -> Bool {
  every tile in cake { tile.row < 6 and tile.column < 5 + tile.row } and every a in cake {
    every b in cake {
      if place_of(a) == place_of(b) { a == b }
    }
  }
}

// Whether each of its bits is some tile's.
pub spec fn lies_on(cake: [Tile], mask: Mask) -> Bool {
  every at in 0..64 {
    if has_bit(mask, at) {
      any tile in cake { place_of(tile) == at }
    }
  }
}

pub spec fn is_mask_of(cake: [Tile], mask: Mask, tiles: [Tile]) -> Bool {
  lies_on(cake, mask)
    and every tile in tiles { cake.has(tile) }
    and every tile in cake { holds(mask, tile) == tiles.has(tile) }
}

pub spec fn spells(cake: [Tile], masks: [Mask], word: [u8]) -> Bool {
  masks.size == word.size and every step in 0..word.size {
    lies_on(cake, masks[step])
      and every tile in cake { holds(masks[step], tile) == (tile.letter == word[step]) }
  }
}

pub spec fn flow_of(glaze: Mask, word: [Mask]) -> Mask {
  if wave_at(glaze, word, word.size - 1) == 0 { 0 } else { wet_by(glaze, word, word.size) }
}

// The tiles that glaze enters on the letter at `step`.
pub spec fn wave_at(glaze: Mask, word: [Mask], step: Int) -> Mask {
  if step < 0 or step >= word.size { return 0 }
  if step == 0 { return word[0] & (top_row | downstream(glaze)) }
  word[step] & downstream(wave_at(glaze, word, step - 1))
}

// The tiles that it enters on this many of the letters.
pub spec fn wet_by(glaze: Mask, word: [Mask], letters: Int) -> Mask {
  if letters <= 0 { return 0 }
  wet_by(glaze, word, letters - 1) | wave_at(glaze, word, letters - 1)
}

proof fn a_stall_lasts(glaze: Mask, word: [Mask], step: Int, later: Int) {
  require 0 <= step <= later and wave_at(glaze, word, step) == 0
  claim wave_at(glaze, word, later) == 0

  if later > step { a_stall_lasts(glaze, word, step, later - 1) }
}

pub proof fn more_glaze_flows_wider(less: Mask, more: Mask, word: [Mask]) {
  require is_within(less, more)
  claim is_within(flow_of(less, word), flow_of(more, word))

  more_glaze_wets_more(less, more, word, word.size)
}

proof fn more_glaze_wets_more(less: Mask, more: Mask, word: [Mask], letters: Int) {
  require is_within(less, more)
  claim is_within(wave_at(less, word, letters - 1), wave_at(more, word, letters - 1))
  claim is_within(wet_by(less, word, letters), wet_by(more, word, letters))

  if letters > 0 {
    more_glaze_wets_more(less, more, word, letters - 1)
    more_runs_further(less, more)
    if letters <= word.size {
      both_stay_within(
        word[letters - 1],
        downstream(wave_at(less, word, letters - 2)),
        downstream(wave_at(more, word, letters - 2)),
      )
    }
  }
}

proof fn more_runs_further(less: Mask, more: Mask) {
  require is_within(less, more)
  claim is_within(downstream(less), downstream(more))

  within_by_bits(less, more)
}

proof fn both_stay_within(tiles: Mask, less: Mask, more: Mask) {
  require is_within(less, more)
  claim is_within(tiles & less, tiles & more) and is_within(tiles | less, tiles | more)
}

proof fn within_by_bits(part: Mask, whole: Mask) {
  claim is_within(part, whole) == every at in 0..64 {
    if has_bit(part, at) { has_bit(whole, at) }
  }
}
