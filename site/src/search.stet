// Finds out whether a cake can be finished in some number of pours, by trying all that might do it.
import ./cover { Cover }
import ./mask { Mask, Spelling, is_within }

pub type Search {
  pub readonly cake: Mask,
  pub readonly words: List<Spelling>,
  cover: Cover,
  // Each glaze that has been tried in vain, with the number of pours that wasn't enough.
  too_few: Map<Mask, Int>,
}

pub fn Search.new(cake: Mask, take words: List<Spelling>) -> Search {
  cover = Cover.of(words.map(word => mask.widest_flow(word)))
  Search { cake, words, cover, too_few: Map() }
}

pub fn Search.can_finish(edit self, glaze: Mask, pours: Int) -> Bool {
  if is_within(@cake, glaze) { return true }
  if pours <= (@too_few.get(glaze) else 0) { return false }
  if @cover.allows(@cake & ~glaze, pours) {
    for next in next_glazes(@words, glaze) {
      if @can_finish(next, pours - 1) { return true }
    }
  }

  @too_few[glaze] = pours
  false
}

// More glaze never hurts, so a pour needn't be tried if another covers all that it does.
fn next_glazes(words: [Spelling], glaze: Mask) -> List<Mask> {
  var glazes = List<Mask>()
  for word in words {
    next = glaze | mask.flow(glaze, word)
    if next != glaze { glazes.push(next) }
  }

  mask.widest(glazes)
}

// Returns none if the cake takes more than `limit` pours.
pub fn Search.fewest(edit self, glaze: Mask, limit: Size) -> Size? {
  for pours in 0..limit + 1 {
    if @can_finish(glaze, pours) { return pours }
  }

  none
}
