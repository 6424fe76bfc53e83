// Finds out whether a cake can be finished in some number of pours, by trying all that might do it.
import ./cover { Cover, can_cover, less_is_easier }
import ./mask { Mask, Spelling, everywhere, flow_of, is_within, more_glaze_flows_wider }

pub type Search {
  pub readonly cake: Mask,
  pub readonly words: List<Spelling>,
  cover: Cover,
  // Each glaze that has been tried in vain, with the number of pours that wasn't enough.
  too_few: Map<Mask, Int>,
}
  claim every word in @words { @cover.flows.has(flow_of(everywhere, word)) }
  claim every glaze, pours in @too_few { not finishes(@cake, @words, glaze, pours) }

pub fn Search.new(cake: Mask, take words: List<Spelling>) -> Search {
  claim result.cake == cake and result.words == old words

  cover = Cover.of(words.map(word => mask.widest_flow(word)))
  Search { cake, words, cover, too_few: Map() }
}

pub fn Search.can_finish(edit self, glaze: Mask, pours: Int) -> Bool {
  claim @cake == old @cake and @words == old @words
  claim result == finishes(@cake, @words, glaze, pours)

  if is_within(@cake, glaze) { return true }
  if pours <= 0 { return false }
  if @too_few.get(glaze) is some(tried) and pours <= tried {
    proof more_only_helps(@cake, @words, glaze, glaze, pours, tried)
    return false
  }

  proof a_finish_is_a_cover(@cake, @words, @cover.flows, glaze, pours)
  if @cover.allows(@cake & ~glaze, pours) {
    glazes = next_glazes(@words, glaze)
    proof the_widest_will_do(@cake, @words, glaze, glazes, pours)
    for at, next in glazes {
      invariant every tried in glazes[..at] { not finishes(@cake, @words, tried, pours - 1) }

      if @can_finish(next, pours - 1) { return true }
    }
  }

  @too_few[glaze] = pours
  false
}

// More glaze never hurts, so a pour needn't be tried if another covers all that it does.
fn next_glazes(words: [Spelling], glaze: Mask) -> List<Mask> {
  claim are_next_glazes(words, glaze, result)

  var glazes = List<Mask>()
  for at, word in words {
    invariant every done in words[..at] {
      after(glaze, done) == glaze or glazes.has(after(glaze, done))
    }

    invariant every next in glazes {
      any other in words { next == after(glaze, other) }
    }

    next = glaze | mask.flow(glaze, word)
    if next != glaze { glazes.push(next) }
  }

  mask.widest(glazes)
}

// Returns none if the cake takes more than `limit` pours.
pub fn Search.fewest(edit self, glaze: Mask, limit: Size) -> Size? {
  claim @cake == old @cake and @words == old @words
  claim (result is none) == not finishes(@cake, @words, glaze, limit)
  claim if result is some(pours) {
    pours <= limit
      and finishes(@cake, @words, glaze, pours)
      and (pours == 0 or not finishes(@cake, @words, glaze, pours - 1))
  }

  for pours in 0..limit + 1 {
    if @can_finish(glaze, pours) {
      proof more_only_helps(@cake, @words, glaze, glaze, pours, limit)
      return pours
    }
  }

  none
}

// Whether some of the words finish the cake, in this many pours or fewer.
pub spec fn finishes(cake: Mask, words: [Spelling], glaze: Mask, pours: Int) -> Bool {
  is_within(cake, glaze)
    or (pours > 0 and any word in words { finishes(cake, words, after(glaze, word), pours - 1) })
}

pub spec fn after(glaze: Mask, word: [Mask]) -> Mask { glaze | flow_of(glaze, word) }

// Each is the glaze after some word, and no word covers more than all of them do.
spec fn are_next_glazes(words: [Spelling], glaze: Mask, glazes: [Mask]) -> Bool {
  every next in glazes {
    any word in words { next == after(glaze, word) }
  }
    and every word in words {
      after(glaze, word) == glaze or any next in glazes { is_within(after(glaze, word), next) }
    }
}

// Neither more glaze nor more pours can make a cake harder to finish.
pub proof fn more_only_helps(
  cake: Mask,
  words: [Spelling],
  glaze: Mask,
  more_glaze: Mask,
  pours: Int,
  more_pours: Int,
) {
  require is_within(glaze, more_glaze) and pours <= more_pours
  claim if finishes(cake, words, glaze, pours) { finishes(cake, words, more_glaze, more_pours) }

  if pours > 0
      and words.first_where(it => finishes(cake, words, after(glaze, it), pours - 1))
        is some(word) {
    more_glaze_flows_wider(glaze, more_glaze, word)
    more_only_helps(
      cake,
      words,
      after(glaze, word),
      after(more_glaze, word),
      pours - 1,
      more_pours - 1,
    )
  }
}

proof fn a_finish_is_a_cover(
  cake: Mask,
  words: [Spelling],
  flows: [Mask],
  glaze: Mask,
  pours: Int,
) {
  require every word in words { flows.has(flow_of(everywhere, word)) }
  claim if finishes(cake, words, glaze, pours) { can_cover(flows, cake & ~glaze, pours) }

  if pours > 0
      and words.first_where(it => finishes(cake, words, after(glaze, it), pours - 1))
        is some(word) {
    a_finish_is_a_cover(cake, words, flows, after(glaze, word), pours - 1)
    more_glaze_flows_wider(glaze, everywhere, word)
    less_is_easier(
      flows,
      cake & ~after(glaze, word),
      (cake & ~glaze) & ~flow_of(everywhere, word),
      pours - 1,
    )
  }
}

proof fn the_widest_will_do(
  cake: Mask,
  words: [Spelling],
  glaze: Mask,
  glazes: [Mask],
  pours: Int,
) {
  require not is_within(cake, glaze) and pours > 0 and are_next_glazes(words, glaze, glazes)
  claim finishes(cake, words, glaze, pours)
    == any next in glazes { finishes(cake, words, next, pours - 1) }

  if words.first_where(it => finishes(cake, words, after(glaze, it), pours - 1)) is some(word) {
    if after(glaze, word) == glaze {
      the_widest_will_do(cake, words, glaze, glazes, pours - 1)
      if glazes.first_where(it => finishes(cake, words, it, pours - 2)) is some(next) {
        more_only_helps(cake, words, next, next, pours - 2, pours - 1)
      }
    } else if glazes.first_where(it => is_within(after(glaze, word), it)) is some(next) {
      more_only_helps(cake, words, after(glaze, word), next, pours - 1, pours - 1)
    }
  }
}
